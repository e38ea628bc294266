import ./small_maps { SmallMap, SmallPlot, cells, nearest_fit }

test "the search agrees with trying every cell" (size: SmallMap, homes: List<SmallPlot>) {
  var ground = Ground(size.map()), built_on = Set<(Int, Int)>()
  for home in homes {
    found = ground.nearest_free(home.plot())
    expect found == nearest_fit(size.map(), built_on, home.plot())
    if found is some(plot) {
      ground.occupy(plot)
      built_on.extend(cells(plot))
    }
  }
}

// At the most, this takes a small plot's side to 255 cells.
type Scale = Int where 2 <= it <= 51

fn enlarged(plot: Plot, scale: Scale) -> Plot {
  Plot { x, y, width, height } = plot
  Plot { x: x * scale, y: y * scale, width: width * scale, height: height * scale }
}

test "the search gives the same answers at any scale" (
  size: SmallMap,
  homes: List<SmallPlot>,
  scale: Scale,
) {
  var ground = Ground(MapSize { width: size.width * scale, height: size.height * scale })
  var built_on = Set<(Int, Int)>()
  for home in homes {
    expected = nearest_fit(size.map(), built_on, home.plot())
    expect ground.nearest_free(enlarged(home.plot(), scale))
      == expected.map(plot => enlarged(plot, scale))
    if expected is some(plot) {
      ground.occupy(enlarged(plot, scale))
      built_on.extend(cells(plot))
    }
  }
}

test "a tie goes north, then west, east and south" {
  var ground = Ground(MapSize { width: 9, height: 9 })
  home = Plot { x: 3, y: 3, width: 3, height: 3 }
  for (x, y) in [(3, 3), (3, 0), (0, 3), (6, 3), (3, 6), (0, 0), (6, 0), (0, 6), (6, 6)] {
    expect ground.nearest_free(home) == Plot { ..home, x, y }
    ground.occupy(Plot { ..home, x, y })
  }

  expect ground.nearest_free(home) is none
}

test "the largest base comes back from the corner of the largest map" {
  ground = Ground(MapSize { width: 65_536, height: 65_536 })
  home = Plot { x: 65_535, y: 65_535, width: 256, height: 256 }
  expect ground.nearest_free(home) == Plot { ..home, x: 65_280, y: 65_280 }
}
