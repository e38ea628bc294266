// A map's free ground, and the search for the nearest place that a base fits. Each row is kept as
// its runs of free cells, so the cost goes with the number of bases and not with the map's area.
import ./grid { MapSize, Plot, max_map_side }

type Edge = Int where 0 <= it <= max_map_side

// The free cells of a row from `start` up to, but not including, `end`.
data Run { start: Edge, end: Edge }

spec fn Run.is_clear_of(self, y: Int, plot: Plot) -> Bool {
  y < plot.y or plot.end_y() <= y or @end <= plot.x or plot.end_x() <= @start
}

spec fn has_room_for(runs: [Run], plot: Plot) -> Bool {
  any run in runs { run.start <= plot.x and plot.end_x() <= run.end }
}

// Each row's runs are in order, from west to east.
pub type Ground { pub readonly map: MapSize, pub readonly taken: List<Plot>, rows: List<List<Run>> }
  claim @rows.size == @map.height
  claim every y, runs in @rows {
    every run in runs {
      run.end <= @map.width and every plot in @taken { run.is_clear_of(y, plot) }
    }
  }

pub fn Ground.new(map: MapSize) -> Ground {
  whole_row: List<Run> = [Run { start: 0, end: map.width }]
  Ground { map, taken: [], rows: List.filled(map.height, whole_row) }
}

pub fn Ground.is_free(self, plot: Plot) -> Bool {
  plot.is_on(@map) and not @taken.any(other => other.overlaps(plot))
}

pub fn Ground.occupy(edit self, plot: Plot) {
  require plot.is_on(@map)
  claim @taken == old @taken + [plot] and @map == old @map

  for y in plot.y..plot.end_y() { @rows[y] = runs_beside(@rows[y], plot) }

  @taken.push(plot)
}

// Returns what's left of a row's runs once the plot stands on it.
fn runs_beside(runs: [Run], plot: Plot) -> List<Run> {
  claim every piece in result {
    (piece.end <= plot.x or plot.end_x() <= piece.start)
      and any run in runs { run.start <= piece.start and piece.end <= run.end }
  }

  var left = List<Run>()
  for run in runs {
    if run.start < plot.x { left.push(Run { ..run, end: min(run.end, plot.x) }) }
    if plot.end_x() < run.end {
      left.push(Run { ..run, start: max(run.start, plot.end_x()) })
    }
  }

  left
}

type Direction = west | east

// Returns the free plot of the same size that's nearest to `home` in a straight line, or none if
// the map has no room for one. A tie goes to the north, and then to the west.
pub fn Ground.nearest_free(self, home: Plot) -> Plot? {
  claim if result is some(plot) { @is_free(plot) and plot.has_size_of(home) }

  if home.width > @map.width or home.height > @map.height { return none }

  // If home is off the map, the search starts from the nearest plot that's on it.
  last_y = @map.height - home.height
  start = Plot { ..home, x: min(home.x, @map.width - home.width), y: min(home.y, last_y) }

  var best: Plot? = none
  for step in 0..=2 * max(start.y, last_y - start.y) {
    invariant if best is some(plot) { @is_free(plot) and plot.has_size_of(home) }

    y = start.y + zigzag(step)
    if best is some(plot) and (y - start.y).pow(2) > squared_distance(plot, home) { break }
    if y < 0 or y > last_y { continue }
    for direction in Direction.all {
      found = @slide(Plot { ..start, y }, direction, plot => is_nearer(plot, best, home))
      if found is not none { best = found }
    }
  }

  best
}

// Counts 0, -1, 1, -2, 2 and so on. Near rows come first, since a plot there rules out the far
// ones.
fn zigzag(step: Size) -> Int {
  if step % 2 == 0 { step / 2 } else { -(step + 1) / 2 }
}

fn is_nearer(plot: Plot, best: Plot?, home: Plot) -> Bool {
  other = best else return true
  (squared_distance(plot, home), plot.y, plot.x) < (squared_distance(other, home), other.y, other.x)
}

fn squared_distance(a: Plot, b: Plot) -> Int { (a.x - b.x).pow(2) + (a.y - b.y).pow(2) }

// Slides a plot along its rows until it's free in all of them. Returns none if it first reaches the
// map's edge, or stops being near enough.
fn Ground.slide(
  self,
  start: Plot,
  direction: Direction,
  is_near_enough: fn(Plot) -> Bool,
) -> Plot? {
  claim if result is some(found) { @is_free(found) and found.has_size_of(start) }

  var plot = start, y = start.y
  while is_near_enough(plot) {
    invariant every row in plot.y..y { row < @rows.size and has_room_for(@rows[row], plot) }

    if y == plot.end_y() { return plot }
    next = try slide_in_row(@rows[y], plot, direction)

    // If it had to move, the rows above have to be checked again.
    y = if next == plot { y + 1 } else { plot.y }
    plot = next
  }

  none
}

// Slides a plot as little as it takes to fit in one of a row's runs.
fn slide_in_row(runs: [Run], plot: Plot, direction: Direction) -> Plot? {
  claim if result is some(slid) {
    slid == Plot { ..plot, x: slid.x } and has_room_for(runs, slid)
  }

  match direction {
    :west => {
      ahead = runs[..runs.partition_point(run => run.start <= plot.x)]
      gap = try ahead.last_where(run => run.start <= min(plot.x, run.end - plot.width))
      Plot { ..plot, x: min(plot.x, gap.end - plot.width) }
    }
    :east => {
      ahead = runs[runs.partition_point(run => run.end < plot.end_x())..]
      gap = try ahead.first_where(run => max(plot.x, run.start) + plot.width <= run.end)
      Plot { ..plot, x: max(plot.x, gap.start) }
    }
  }
}
