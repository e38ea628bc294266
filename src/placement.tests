import random
import ./grid { Coordinate }
import ./small_maps { Claimant, SmallMap, SmallPlot, cells, fits, nearest_fit, settled_plots }

fn site(id: Int, home: Plot, hour: Int?, is_resident: Bool = false) -> Site {
  last_active_at = hour.map(hours => Moment.epoch() + 1h * hours)
  Site { standing: Standing { last_active_at, is_resident, id }, clan_id: id, home }
}

// These examples are on a strip that's one cell high.
fn strip(x: Coordinate, width: grid.BaseSide = 4) -> Plot { Plot { x, y: 0, width, height: 1 } }

fn columns(width: grid.MapSide, sites: [Site]) -> List<Int?> {
  placements = settle(MapSize { width, height: 1 }, sites)
  placements
    .sorted_by(each => each.site.standing.id)
    .map(each => each.plot.map(plot => Int(plot.x)))
}

test "the more recently active clan keeps the ground, even against a resident" {
  expect columns(20, [site(1, strip(0), 1, is_resident: true), site(2, strip(1), 2)]) == [5, 1]
}

test "the resident keeps the ground in a tie" {
  expect columns(20, [site(1, strip(0), 1), site(2, strip(1), 1, is_resident: true)]) == [5, 1]
}

test "a base that finds free ground displaces nobody, though its clan is the more active" {
  sites = [site(1, strip(0), 3), site(2, strip(3), 2), site(3, strip(6), 1)]
  expect columns(20, sites) == [0, 10, 6]
}

test "a base that's off the map comes back onto it" {
  expect columns(10, [site(1, strip(50), 1)]) == [6]
}

test "the least recently active clan goes without when the map is full" {
  expect columns(9, [site(1, strip(0), none), site(2, strip(0), 1), site(3, strip(0), 2)])
    == [none, 4, 0]
}

test "abandoned huts make way for a large base, on a map that's 5% built on" {
  var rng = random.new(each(0..10)), huts = List<Plot>()
  while huts.size < 500 {
    hut = Plot { x: rng.below(991), y: rng.below(991), width: 10, height: 10 }
    if not huts.any(other => other.overlaps(hut)) { huts.push(hut) }
  }

  fort = site(500, Plot { x: 2000, y: 2000, width: 150, height: 150 }, 1)
  sites = List.filled_by(500, id => site(id, huts[id], none, is_resident: true)) + [fort]
  placements = settle(MapSize { width: 1000, height: 1000 }, sites)
  held = placements[0].plot else panic("the fort was dismantled")
  for Placement { site: hut, plot } in placements[1..] {
    expect plot is not none and (plot == hut.home) == not held.overlaps(hut.home)
  }
}

test "ground that a base leaves is free at once, even where one behind it would have come home" {
  sites = [site(1, strip(20, 6), 4), site(2, strip(3, 9), 2), site(3, strip(3, 3), 1)]
  expect columns(12, sites) == [6, none, 3]
  expect columns(12, sites + [site(4, strip(20, 2), 3)]) == [6, none, 1, 4]
}

test "a base isn't dismantled for an equal that then leaves, to the gain of a less active one" {
  sites = [
    site(1, strip(20, 6), 4),
    site(2, strip(5, 7), 3),                     // This makes way for the first,
    site(3, strip(7, 3), 2, is_resident: true),  // and this finds no room in its turn.
    site(4, strip(4, 2), 2, is_resident: true),  // Then this comes home,
    site(5, strip(0, 5), 2),                     // and displaces this, which was in the way.
    site(6, strip(30, 4), 1),
  ]
  expect columns(12, sites) == [6, none, 1, 4, none, none]
}

type Hour = Int where 0 <= it <= 3

// Returns the sites in the order that they're settled in.
fn in_order(drawn: [(SmallPlot, Hour?, Bool)]) -> List<Site> {
  var queue = List<(Int, Int, Int)>()
  for id, (_, hour, is_resident) in drawn {
    queue.push((-(hour else -1), if is_resident { 0 } else { 1 }, id))
  }

  queue.sorted().map(((_, _, id)) => site(id, drawn[id].0.plot(), drawn[id].1, drawn[id].2))
}

fn expect_agreement(map: MapSize, drawn: [(SmallPlot, Hour?, Bool)]) {
  sites = in_order(drawn)
  plots = settled_plots(map, sites.map(each => Claimant {
    home: each.home,
    activity: drawn[each.standing.id].1 else -1,
  }))

  expect settle(map, sites.sorted_by(each => each.standing.id))
    == List.filled_by(sites.size, at => Placement { site: sites[at], plot: plots[at] })
}

test "placements agree with a model that works cell by cell" (
  size: SmallMap,
  drawn: List<(SmallPlot, Hour?, Bool)>,
) {
  expect_agreement(size.map(), drawn)
}

test "placements agree with that model on crowded strips, where most bases make way" (seed: u64) {
  var rng = random.new(seed)
  for _ in 0..20 {
    drawn: List<(SmallPlot, Hour?, Bool)> = List.filled_by(8, _ => {
      home = SmallPlot { x: rng.below(14), y: 0, width: 1 + rng.below(5), height: 1 }
      (home, Hour.of(rng.below(4) - 1), rng.below(2) == 0)
    })

    expect_agreement(MapSize { width: 8 + rng.below(6), height: 1 }, drawn)
  }
}

test "as long as there's free ground for every base, none that could stay is moved" (
  size: SmallMap,
  drawn: List<(SmallPlot, Hour?, Bool)>,
) {
  var sites = List<Site>()
  for added in in_order(drawn) {
    sites.push(added)
    var built_on = Set<(Int, Int)>(), plots = Map<Int, Plot>()
    for may_move in [false, true] {
      for at, each in sites {
        if plots.has(at) or not (may_move or fits(size.map(), built_on, each.home)) { continue }
        plots[at] = nearest_fit(size.map(), built_on, each.home) else return
        built_on.extend(cells(plots[at]))
      }
    }

    expect settle(size.map(), sites)
      == List.filled_by(sites.size, at => Placement { site: sites[at], plot: plots[at] })
  }
}
