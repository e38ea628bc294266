// A map's free ground, and the search for the nearest place that a base fits. Each row is kept as
// its runs of free cells, so the cost goes with the number of bases and not with the map's area.
import ./grid { MapSize, Plot, max_map_side }

type Edge = Int where 0 <= it <= max_map_side

// The free cells of a row from `start` up to, but not including, `end`.
data Run { start: Edge, end: Edge }

spec fn Run.is_clear_of(self, y: Int, plot: Plot) -> Bool {
  y < plot.y or plot.end_y() <= y or @end <= plot.x or plot.end_x() <= @start
}

spec fn has_room_for(runs: [Run], plot: Plot) -> Bool {
  any run in runs { run.start <= plot.x and plot.end_x() <= run.end }
}

spec fn go_west_to_east(runs: [Run]) -> Bool {
  every i, run in runs {
    run.start <= run.end and every j in 0..i { runs[j].end <= run.start }
  }
}

spec fn is_clear_in_row(plot: Plot, y: Int, taken: [Plot]) -> Bool {
  every other in taken {
    y < other.y or other.end_y() <= y or plot.end_x() <= other.x or other.end_x() <= plot.x
  }
}

pub type Ground { pub readonly map: MapSize, pub readonly taken: List<Plot>, rows: List<List<Run>> }
  claim @rows.size == @map.height
  claim every y, runs in @rows {
    every run in runs {
      run.end <= @map.width and every plot in @taken { run.is_clear_of(y, plot) }
    }
  }
  claim every runs in @rows { go_west_to_east(runs) }

  // No free ground is missing from the runs, or split between two of them.
  claim every y, runs in @rows {
    every plot: Plot {
      if plot.end_x() <= @map.width and is_clear_in_row(plot, y, @taken) {
        has_room_for(runs, plot)
      }
    }
  }

pub fn Ground.new(map: MapSize) -> Ground {
  whole_row: List<Run> = [Run { start: 0, end: map.width }]
  Ground { map, taken: [], rows: List.filled(map.height, whole_row) }
}

pub fn Ground.is_free(self, plot: Plot) -> Bool {
  plot.is_on(@map) and not @taken.any(other => other.overlaps(plot))
}

// Whether the base that stands on `home` could move to `plot`.
pub spec fn Ground.could_hold(self, home: Plot, plot: Plot) -> Bool {
  @is_free(plot) and plot.has_size_of(home)
}

pub fn Ground.occupy(edit self, plot: Plot) {
  require plot.is_on(@map)
  claim @taken == old @taken + [plot] and @map == old @map

  for y in plot.y..plot.end_y() { @rows[y] = runs_beside(@rows[y], plot) }

  @taken.push(plot)
}

spec fn keeps_room_beside(plot: Plot, before: [Run], after: [Run]) -> Bool {
  every other: Plot {
    if has_room_for(before, other) and (other.end_x() <= plot.x or plot.end_x() <= other.x) {
      has_room_for(after, other)
    }
  }
}

// Returns what's left of a row's runs once the plot stands on it.
fn runs_beside(runs: [Run], plot: Plot) -> List<Run> {
  proved require go_west_to_east(runs)
  claim go_west_to_east(result)
  claim keeps_room_beside(plot, runs, result)
  claim every piece in result {
    (piece.end <= plot.x or plot.end_x() <= piece.start)
      and any run in runs { run.start <= piece.start and piece.end <= run.end }
  }

  var left = List<Run>()
  for run in runs {
    if run.start < plot.x { left.push(Run { ..run, end: min(run.end, plot.x) }) }
    if plot.end_x() < run.end {
      left.push(Run { ..run, start: max(run.start, plot.end_x()) })
    }
  }

  left
}

type Direction = west | east

// Whether sliding `from` in this direction, by any distance or none, can bring it to `to`.
spec fn Direction.leads(self, from: Plot, to: Plot) -> Bool {
  to.y == from.y
    and to.has_size_of(from)
    and if self is :west { to.x <= from.x } else { to.x >= from.x }
}

// Whether `found` is a plot, and is no farther from `home` than `other` in a straight line.
pub spec fn is_as_near(found: Plot?, other: Plot, home: Plot) -> Bool {
  found is some(plot)
    and square(plot.x - home.x) + square(plot.y - home.y)
      <= square(other.x - home.x) + square(other.y - home.y)
}

spec fn square(n: Int) -> Int {
  opaque
  n * n
}

proof fn farther_is_larger(near: Int, far: Int) {
  claim if -far <= near <= far or far <= near <= -far { 0 <= square(near) <= square(far) }
}

// Returns the free plot of the same size that's nearest to `home` in a straight line, or none if
// the map has no room for one. A tie goes to the north, and then to the west.
pub fn Ground.nearest_free(self, home: Plot) -> Plot? {
  claim if result is some(plot) { @could_hold(home, plot) }
  claim every other: Plot {
    if @could_hold(home, other) { is_as_near(result, other, home) }
  }

  if home.width > @map.width or home.height > @map.height { return none }

  // If home is off the map, the search starts from the nearest plot that's on it.
  last_y = @map.height - home.height
  start = Plot { ..home, x: min(home.x, @map.width - home.width), y: min(home.y, last_y) }

  var best: Plot? = none
  for step in 0..2 * max(start.y, last_y - start.y) + 1 {
    invariant every other: Plot {
      if @could_hold(home, other) and is_counted_before(other.y - start.y, step) {
        is_as_near(best, other, home)
      }
    }

    y = start.y + zigzag(step)
    if best is some(plot) and (y - start.y).pow(2) > squared_distance(plot, home) {
      // The rows that are left are at least this far away.
      prove every other: Plot {
        if @could_hold(home, other) and not is_counted_before(other.y - start.y, step) {
          is_as_near(best, other, home)
        }
      } by {
        farther_is_larger(y - start.y, other.y - home.y)
        farther_is_larger(0, other.x - home.x)
      }

      break
    }

    if y < 0 or y > last_y { continue }
    best = @slide(Plot { ..start, y }, :west, home, best)
    best = @slide(Plot { ..start, y }, :east, home, best)
  }

  best
}

// Counts 0, -1, 1, -2, 2 and so on. Near rows come first, since a plot there rules out the far
// ones.
fn zigzag(step: Size) -> Int {
  if step % 2 == 0 { step / 2 } else { -(step + 1) / 2 }
}

// Whether `zigzag` gives this number at an earlier step.
spec fn is_counted_before(number: Int, step: Int) -> Bool { -step <= 2 * number < step }

fn is_nearer(plot: Plot, best: Plot?, home: Plot) -> Bool {
  other = best else return true
  (squared_distance(plot, home), plot.y, plot.x) < (squared_distance(other, home), other.y, other.x)
}

fn squared_distance(a: Plot, b: Plot) -> Int {
  claim result == square(a.x - b.x) + square(a.y - b.y)

  (a.x - b.x).pow(2) + (a.y - b.y).pow(2)
}

// Slides a plot along its rows, away from `home`, until it's free in all of them. Returns `best` if
// it first reaches the map's edge, or stops being nearer than that.
fn Ground.slide(self, start: Plot, direction: Direction, home: Plot, best: Plot?) -> Plot? {
  proved require start.x == min(home.x, @map.width - start.width)
  claim result == best or (result is some(found) and @could_hold(start, found))
  claim if best is some(other) { is_as_near(result, other, home) }
  claim every other: Plot {
    if @is_free(other) and direction.leads(start, other) { is_as_near(result, other, home) }
  }

  var plot = start, y = start.y
  loop {
    invariant direction.leads(start, plot) and plot.y <= y <= plot.end_y()
    invariant every row in plot.y..y { row < @rows.size and has_room_for(@rows[row], plot) }
    invariant every other: Plot {
      if @is_free(other) and direction.leads(start, other) { direction.leads(plot, other) }
    }

    // No free plot has been passed, and sliding on only leads farther from home.
    prove every other: Plot {
      if @is_free(other) and direction.leads(start, other) { is_as_near(plot, other, home) }
    }

    if not is_nearer(plot, best, home) { return best }
    if y == plot.end_y() { return plot }
    next = slide_in_row(@rows[y], plot, direction) else return best

    // If it had to move, the rows above have to be checked again.
    y = if next == plot { y + 1 } else { plot.y }
    plot = next
  }
}

// Slides a plot as little as it takes to fit in one of a row's runs.
fn slide_in_row(runs: [Run], plot: Plot, direction: Direction) -> Plot? {
  proved require go_west_to_east(runs)
  claim if result is some(slid) { direction.leads(plot, slid) and has_room_for(runs, slid) }
  claim every other: Plot {
    if direction.leads(plot, other) and has_room_for(runs, other) {
      result is some(slid) and direction.leads(slid, other)
    }
  }

  match direction {
    :west => {
      ahead = runs[..runs.partition_point(run => run.start <= plot.x)]
      gap = try ahead.last_where(run => run.start <= min(plot.x, run.end - plot.width))
      Plot { ..plot, x: min(plot.x, gap.end - plot.width) }
    }
    :east => {
      ahead = runs[runs.partition_point(run => run.end < plot.end_x())..]
      gap = try ahead.first_where(run => max(plot.x, run.start) + plot.width <= run.end)
      Plot { ..plot, x: max(plot.x, gap.start) }
    }
  }
}
