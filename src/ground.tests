import random
import ./small_maps { SmallMap, SmallPlot, cells, nearest_fit }

test "the search agrees with trying every cell" (size: SmallMap, homes: List<SmallPlot>) {
  var ground = Ground(size.map()), built_on = Set<(Int, Int)>()
  for base, home in homes {
    found = ground.nearest_free(home.plot())
    expect found == nearest_fit(size.map(), built_on, home.plot())
    if found is some(plot) {
      ground.occupy(base, plot)
      built_on.extend(cells(plot))
    }
  }
}

// At the most, this takes a small plot's side to 255 cells.
type Scale = Int where 2 <= it <= 51

fn enlarged(plot: Plot, scale: Int) -> Plot {
  Plot { x, y, width, height } = plot
  Plot { x: x * scale, y: y * scale, width: width * scale, height: height * scale }
}

test "the search gives the same answers at any scale" (
  size: SmallMap,
  homes: List<SmallPlot>,
  scale: Scale,
) {
  var ground = Ground(MapSize { width: size.width * scale, height: size.height * scale })
  var built_on = Set<(Int, Int)>()
  for base, home in homes {
    expected = nearest_fit(size.map(), built_on, home.plot())
    expect ground.nearest_free(enlarged(home.plot(), scale))
      == expected.map(plot => enlarged(plot, scale))
    if expected is some(plot) {
      ground.occupy(base, enlarged(plot, scale))
      built_on.extend(cells(plot))
    }
  }
}

type Step = clear(SmallPlot) | add(SmallPlot)

test "ground that a base leaves is free at once, at any scale" (
  size: SmallMap,
  steps: List<Step>,
  scale: Scale?,
) {
  times = scale else 1
  var ground = Ground(MapSize { width: size.width * times, height: size.height * times })
  var standing = Map<Int, Plot>()
  for number, step in steps {
    match step {
      :clear(area) => if area.plot().is_on(size.map()) {
        in_the_way = Set.of(standing.keys().filter(base => standing[base].overlaps(area.plot())))
        expect Set.of(ground.bases_on(enlarged(area.plot(), times))) == in_the_way
        expect Set.of(ground.clear(enlarged(area.plot(), times))) == in_the_way
        standing.retain((base, _) => not in_the_way.has(base))
      }
      :add(home) => {
        built_on = Set.of(standing.values().flat_map(cells))
        expected = nearest_fit(size.map(), built_on, home.plot())
        expect ground.nearest_free(enlarged(home.plot(), times))
          == expected.map(plot => enlarged(plot, times))
        if expected is some(plot) {
          ground.occupy(number, enlarged(plot, times))
          standing[number] = plot
        }
      }
    }
  }
}

// There are enough bases here to cut the map into many tiles, and they come in order of size, so
// that what each search remembers is bettered by the next.
test "what earlier searches found never misleads a later one" (seed: Int) {
  map = MapSize { width: 24, height: 18 }
  var rng = random.new(seed), ground = Ground(map), standing = Map<Int, Plot>()
  for base in 0..140 {
    (x, y, longest) = (rng.below(24), rng.below(18), if base < 70 { 1 } else { 8 - base % 8 })
    home = Plot { x, y, width: longest, height: rng.between(max(longest - 3, 1), longest) }
    expected = nearest_fit(map, Set.of(standing.values().flat_map(cells)), home)
    expect ground.nearest_free(home) == expected
    plot = expected else if base % 5 == 0 and home.is_on(map) { home } else { continue }
    for gone in ground.clear(plot) { _ = standing.swap_remove(gone) }
    ground.occupy(base, plot)
    standing[base] = plot
  }
}

test "a line of bases across the largest map isn't followed to its end" {
  set_time_limit(120s)
  var ground = Ground(MapSize { width: 65_536, height: 65_536 })
  for y in 0..65_536 { ground.occupy(y, Plot { x: 32_768, y, width: 1, height: 1 }) }
  for (width, height) in [(2, 2), (3, 1)] {
    home = Plot { x: 32_767, y: 65_000, width, height }
    expect ground.nearest_free(home) == Plot { ..home, x: 32_768 - width }
  }
}

test "a tie goes north, then west, east and south" {
  var ground = Ground(MapSize { width: 9, height: 9 })
  home = Plot { x: 3, y: 3, width: 3, height: 3 }
  for base, (x, y) in [(3, 3), (3, 0), (0, 3), (6, 3), (3, 6), (0, 0), (6, 0), (0, 6), (6, 6)] {
    expect ground.nearest_free(home) == Plot { ..home, x, y }
    ground.occupy(base, Plot { ..home, x, y })
  }

  expect ground.nearest_free(home) is none
}

test "the largest base comes back from the corner of the largest map" {
  var ground = Ground(MapSize { width: 65_536, height: 65_536 })
  home = Plot { x: 65_535, y: 65_535, width: 256, height: 256 }
  expect ground.nearest_free(home) == Plot { ..home, x: 65_280, y: 65_280 }
}
