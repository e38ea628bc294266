import random
import ./grid { Coordinate }
import ./small_maps { SmallMap, SmallPlot, cells, fits, nearest_fit }

fn site(id: Int, home: Plot, hour: Int?, is_resident: Bool = false) -> Site {
  last_active_at = hour.map(hours => Moment.epoch() + 1h * hours)
  Site { standing: Standing { last_active_at, is_resident, id }, clan_id: id, home }
}

// These examples are on a strip that's one cell high, and each base is four cells wide.
fn strip(x: Coordinate) -> Plot { Plot { x, y: 0, width: 4, height: 1 } }

fn columns(width: grid.MapSide, sites: [Site]) -> List<Int?> {
  placements = settle(MapSize { width, height: 1 }, sites)
  placements
    .sorted_by(each => each.site.standing.id)
    .map(each => each.plot.map(plot => Int(plot.x)))
}

test "the more recently active clan keeps the ground, even against a resident" {
  expect columns(20, [site(1, strip(0), 1, is_resident: true), site(2, strip(1), 2)]) == [5, 1]
}

test "the resident keeps the ground in a tie" {
  expect columns(20, [site(1, strip(0), 1), site(2, strip(1), 1, is_resident: true)]) == [5, 1]
}

test "a base that has to move displaces nobody, though its clan is the more active" {
  sites = [site(1, strip(0), 3), site(2, strip(3), 2), site(3, strip(6), 1)]
  expect columns(20, sites) == [0, 10, 6]
}

test "a base that's off the map comes back onto it" {
  expect columns(10, [site(1, strip(50), 1)]) == [6]
}

test "the least recently active clan goes without when the map is full" {
  expect columns(9, [site(1, strip(0), none), site(2, strip(0), 1), site(3, strip(0), 2)])
    == [none, 4, 0]
}

test "abandoned huts make way for a large base, on a map that's 5% built on" {
  var rng = random.new(each(0..10)), huts = List<Plot>()
  while huts.size < 500 {
    hut = Plot { x: rng.below(991), y: rng.below(991), width: 10, height: 10 }
    if not huts.any(other => other.overlaps(hut)) { huts.push(hut) }
  }

  fort = site(500, Plot { x: 2000, y: 2000, width: 150, height: 150 }, 1)
  sites = List.filled_by(500, id => site(id, huts[id], none, is_resident: true)) + [fort]
  placements = settle(MapSize { width: 1000, height: 1000 }, sites)
  held = placements[0].plot else panic("the fort was dismantled")
  for Placement { site: hut, plot } in placements[1..] {
    expect plot is not none and (plot == hut.home) == not held.overlaps(hut.home)
  }
}

type Hour = Int where 0 <= it <= 3

test "placements agree with a model that works cell by cell" (
  size: SmallMap,
  drawn: List<(SmallPlot, Hour?, Bool)>,
) {
  var sites = List<Site>(), queue = List<(Int, Int, Int)>()
  for id, (home, hour, is_resident) in drawn {
    sites.push(site(id, home.plot(), hour, is_resident))
    queue.push((-(hour else -1), if is_resident { 0 } else { 1 }, id))
  }

  queue.sort()
  var built_on = Set<(Int, Int)>(), expected = Map<Int, Plot>()
  for may_move in [false, true] {
    for (_, _, id) in queue {
      home = sites[id].home
      if expected.has(id) or not (may_move or fits(size.map(), built_on, home)) { continue }
      plot = nearest_fit(size.map(), built_on, home) else continue
      expected[id] = plot
      built_on.extend(cells(plot))
    }
  }

  expect settle(size.map(), sites)
    == queue.map(((_, _, id)) => Placement { site: sites[id], plot: expected.get(id) })
}
