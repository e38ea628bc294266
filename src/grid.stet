// The grid that bases stand on. Cell (0, 0) is a map's north-west corner.
import json { Json }
import sql { Row }

pub const max_map_side = 65_536
pub const max_base_side = 256

pub type MapSide = Int where 1 <= it <= max_map_side
pub type BaseSide = Int where 1 <= it <= max_base_side
pub type Coordinate = Int where 0 <= it < max_map_side

pub data Cell is Json, Row { x: Int, y: Int }
pub data MapSize { width: MapSide, height: MapSide }

// The rectangle that a base covers. Its north-west cell is (x, y).
pub data Plot is Json, Row { x: Coordinate, y: Coordinate, width: BaseSide, height: BaseSide }

// The first column and the first row that are past the plot.
pub fn Plot.end_x(self) -> Int { @x + @width }
pub fn Plot.end_y(self) -> Int { @y + @height }

// A chest or a bed is stored by its distance from its base's north-west cell, so that it moves with
// the base.
pub data Offset is Json, Row { offset_x: Size, offset_y: Size }

pub fn Plot.cell_at(self, offset: Offset) -> Cell {
  Cell { x: @x + offset.offset_x, y: @y + offset.offset_y }
}

pub spec fn Plot.has_size_of(self, other: Plot) -> Bool {
  @width == other.width and @height == other.height
}

spec fn Plot.covers(self, x: Int, y: Int) -> Bool {
  @x <= x < @x + @width and @y <= y < @y + @height
}

pub fn Plot.overlaps(self, other: Plot) -> Bool {
  // Two plots overlap exactly when they share a cell.
  claim result == any x: Int, y: Int { @covers(x, y) and other.covers(x, y) }

  is_shared = max(@x, other.x) < min(@end_x(), other.end_x())
    and max(@y, other.y) < min(@end_y(), other.end_y())
  spec corner = (max(@x, other.x), max(@y, other.y))
  prove if is_shared {
    @covers(corner.0, corner.1) and other.covers(corner.0, corner.1)
  }

  is_shared
}

// The same test in SQL, for a table that has a plot's columns.
pub fn overlapping<T: sql.Named>(rows: sql.Rows<T>, plot: Plot) -> sql.Rows<T> {
  rows.where("""
    x < {plot.end_x()} and {plot.x} < x + width and y < {plot.end_y()} and {plot.y} < y + height
    """)
}

pub fn Plot.is_on(self, map: MapSize) -> Bool {
  claim result == every x: Int, y: Int {
    if @covers(x, y) { 0 <= x < map.width and 0 <= y < map.height }
  }

  prove @covers(@end_x() - 1, @end_y() - 1)
  @end_x() <= map.width and @end_y() <= map.height
}

test "plots may touch each other and the map's edge" {
  plot = Plot { x: 2, y: 2, width: 3, height: 2 }
  expect plot.overlaps(Plot { ..plot, x: 4, y: 3 })
  expect not plot.overlaps(Plot { ..plot, x: 5 }) and not plot.overlaps(Plot { ..plot, y: 0 })
  expect plot.is_on(MapSize { width: 5, height: 4 })
  expect not plot.is_on(each(MapSize { width: 4, height: 4 }, MapSize { width: 5, height: 3 }))
}
