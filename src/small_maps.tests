// Maps and plots for generated tests, which are small so that plots often collide.
import ./grid { MapSize, Plot }

type Near = Int where 0 <= it <= 13
type Short = Int where 1 <= it <= 5
type Side = Int where 1 <= it <= 14

pub data SmallMap { width: Side, height: Side }
pub data SmallPlot { x: Near, y: Near, width: Short, height: Short }

pub fn SmallMap.map(self) -> MapSize { MapSize { width: @width, height: @height } }
pub fn SmallPlot.plot(self) -> Plot { Plot { x: @x, y: @y, width: @width, height: @height } }

pub fn cells(plot: Plot) -> List<(Int, Int)> {
  List.filled_by(plot.width * plot.height, i => (plot.x + i % plot.width, plot.y + i / plot.width))
}

// A slow model of free ground, which looks at every cell.
pub fn fits(map: MapSize, built_on: Set<(Int, Int)>, plot: Plot) -> Bool {
  cells(plot).all(((x, y)) => x < map.width and y < map.height and not built_on.has((x, y)))
}

pub fn nearest_fit(map: MapSize, built_on: Set<(Int, Int)>, home: Plot) -> Plot? {
  var places = List<(Int, Int, Int)>()
  for y in 0..map.height {
    for x in 0..map.width {
      distance = (x - home.x) * (x - home.x) + (y - home.y) * (y - home.y)
      if fits(map, built_on, Plot { ..home, x, y }) { places.push((distance, y, x)) }
    }
  }

  (_, y, x) = try places.min()
  Plot { ..home, x, y }
}
