// Maps and plots for generated tests, which are small so that plots often collide.
import ./grid { MapSize, Plot }

type Near = Int where 0 <= it <= 13
type Short = Int where 1 <= it <= 5
type Side = Int where 1 <= it <= 14

pub data SmallMap { width: Side, height: Side }
pub data SmallPlot { x: Near, y: Near, width: Short, height: Short }

pub fn SmallMap.map(self) -> MapSize { MapSize { width: @width, height: @height } }
pub fn SmallPlot.plot(self) -> Plot { Plot { x: @x, y: @y, width: @width, height: @height } }

pub fn cells(plot: Plot) -> List<(Int, Int)> {
  List.filled_by(plot.width * plot.height, i => (plot.x + i % plot.width, plot.y + i / plot.width))
}

// A slow model of free ground, which looks at every cell.
pub fn fits(map: MapSize, built_on: Set<(Int, Int)>, plot: Plot) -> Bool {
  cells(plot).all(((x, y)) => x < map.width and y < map.height and not built_on.has((x, y)))
}

pub fn nearest_fit(map: MapSize, built_on: Set<(Int, Int)>, home: Plot) -> Plot? {
  var places = List<(Int, Int, Int)>()
  for y in 0..map.height {
    for x in 0..map.width {
      distance = (x - home.x) * (x - home.x) + (y - home.y) * (y - home.y)
      if fits(map, built_on, Plot { ..home, x, y }) { places.push((distance, y, x)) }
    }
  }

  (_, y, x) = try places.min()
  Plot { ..home, x, y }
}

// A base, and when its clan was last active.
pub data Claimant { home: Plot, activity: Int }

// A slow model of where each base ends up. They come in the order that they're settled in.
pub fn settled_plots(map: MapSize, bases: [Claimant]) -> List<Plot?> {
  var plots = List<Plot?>()
  for base in bases {
    plots.push(if fits(map, cells_of(plots, _ => true), base.home) { base.home } else { none })
  }

  for activity in Set.of(bases.map(base => base.activity)) {
    for _ in ["its turn", "a second look"] {
      for at, base in bases {
        if base.activity == activity and plots[at] is none { take_turn(map, bases, edit plots, at) }
      }
    }
  }

  plots
}

fn take_turn(map: MapSize, bases: [Claimant], edit plots: [Plot?], at: Int) {
  Claimant { home, activity } = bases[at]
  chosen = if fits(map, cells_of(plots, other => other < at), home) {
    home
  } else {
    nearest_fit(map, cells_of(plots, _ => true), home)
      else nearest_fit(map, cells_of(plots, other => bases[other].activity >= activity), home)
      else return
  }

  for edit plot in plots {
    if plot is some(held) and cells(held).any(cell => cells(chosen).has(cell)) { plot = none }
  }

  plots[at] = chosen
}

fn cells_of(plots: [Plot?], is_counted: fn(Int) -> Bool) -> Set<(Int, Int)> {
  var built_on = Set<(Int, Int)>()
  for at, plot in plots {
    if plot is some(held) and is_counted(at) { built_on.extend(cells(held)) }
  }

  built_on
}
