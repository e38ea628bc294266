// A map's free ground, and the search for the nearest place that a base fits. The map is cut into
// square tiles, and each lists the rooms for the plots whose north-west cell is in it. So the cost
// goes with the number of bases, and not with their size.
import ./grid { MapSize, Plot, max_base_side }
import ./rooms { Room, have_room_for }
import ./distance { is_as_near }

const tile_side = 256

// A tile's column or row.
type TileIndex = Int where 0 <= it < grid.max_map_side / tile_side

// All the ground that a plot can cover if it starts in this tile.
fn reach(map: MapSize, column: TileIndex, row: TileIndex) -> Room {
  (x, y, side) = (column * tile_side, row * tile_side, tile_side + max_base_side - 1)
  Room { x, y, end_x: min(x + side, map.width), end_y: min(y + side, map.height) }
}

spec fn starts_in(plot: Plot, column: Int, row: Int) -> Bool {
  plot.x / tile_side == column and plot.y / tile_side == row
}

spec fn is_free(plot: Plot, map: MapSize, taken: [Plot]) -> Bool {
  plot.is_on(map) and every other in taken { not other.overlaps(plot) }
}

// A tile's rooms are all free, and no free plot that starts there is missing from them.
spec fn lists_free_ground(
  tile: [Room],
  column: TileIndex,
  row: TileIndex,
  map: MapSize,
  taken: [Plot],
) -> Bool {
  are_free = every room in tile {
    room.is_within(reach(map, column, row)) and every plot in taken { room.is_clear_of(plot) }
  }

  are_free and every plot: Plot {
    if starts_in(plot, column, row) and is_free(plot, map, taken) { have_room_for(tile, plot) }
  }
}

spec fn lists_row(strip: [List<Room>], row: TileIndex, map: MapSize, taken: [Plot]) -> Bool {
  strip.size == map.width.ceil_div(tile_side)
    and every column, tile in strip { lists_free_ground(tile, column, row, map, taken) }
}

pub type Ground {
  pub readonly map: MapSize,
  pub readonly taken: List<Plot>,
  tiles: List<List<List<Room>>>,  // by row, and then by column
}
  claim @tiles.size == @map.height.ceil_div(tile_side)
  claim every row, strip in @tiles { lists_row(strip, row, @map, @taken) }

pub fn Ground.new(map: MapSize) -> Ground {
  tiles = List.filled_by(map.height.ceil_div(tile_side), row => {
    List.filled_by(map.width.ceil_div(tile_side), column => List.filled(1, reach(map, column, row)))
  })

  Ground { map, taken: [], tiles }
}

pub fn Ground.has_room_for(self, plot: Plot) -> Bool {
  claim result == is_free(plot, @map, @taken)

  plot.is_on(@map) and @tiles[plot.y / tile_side][plot.x / tile_side].any(room => room.holds(plot))
}

// Whether the base that stands on `home` could move to `plot`.
pub spec fn Ground.could_hold(self, home: Plot, plot: Plot) -> Bool {
  is_free(plot, @map, @taken) and plot.has_size_of(home)
}

pub fn Ground.occupy(edit self, plot: Plot) {
  require plot.is_on(@map)
  claim @taken == old @taken + [plot] and @map == old @map

  (first_row, end_row) = (first_to_reach(plot.y), plot.end_y().ceil_div(tile_side))
  for row in first_row..end_row { occupy_row(edit @tiles[row], row, plot) }

  @taken.push(plot)
}

fn occupy_row(edit strip: [List<Room>], row: TileIndex, plot: Plot) {
  claim every map: MapSize, taken: List<Plot> {
    if lists_row(old strip, row, map, taken) { lists_row(strip, row, map, taken + [plot]) }
  }

  (first, end) = (first_to_reach(plot.x), plot.end_x().ceil_div(tile_side))
  for column in first..end {
    invariant every map: MapSize, taken: List<Plot> {
      if lists_row(old strip, row, map, taken) {
        every at, tile in strip {
          if first <= at < column {
            lists_free_ground(tile, at, row, map, taken + [plot])
          } else {
            lists_free_ground(tile, at, row, map, taken)
          }
        }
      }
    }

    strip[column] = tile_beside(strip[column], column, row, plot)
  }
}

// The first column of tiles whose reach includes this x, or the first row for a y.
fn first_to_reach(coordinate: grid.Coordinate) -> Int {
  max(coordinate - (max_base_side - 1), 0) / tile_side
}

// A room that begins east or south of the tile can't hold a plot that starts in it.
fn tile_beside(tile: [Room], column: TileIndex, row: TileIndex, plot: Plot) -> List<Room> {
  claim every map: MapSize, taken: List<Plot> {
    if lists_free_ground(tile, column, row, map, taken) {
      lists_free_ground(result, column, row, map, taken + [plot])
    }
  }

  var left = rooms.left_beside(tile, plot)
  left.retain(room => room.x / tile_side <= column and room.y / tile_side <= row)
  left
}

// Returns the free plot of the same size that's nearest to `home` in a straight line, or none if
// the map has no room for one. A tie goes to the north, and then to the west.
pub fn Ground.nearest_free(self, home: Plot) -> Plot? {
  claim if result is some(plot) { @could_hold(home, plot) }
  claim every other: Plot {
    if @could_hold(home, other) { is_as_near(result, other, home) }
  }

  columns = nearest_first(@tiles[0].size, home.x / tile_side)
  rows = nearest_first(@tiles.size, home.y / tile_side)
  var best: Plot? = none
  for rows_done, row in rows {
    invariant every other: Plot {
      if @could_hold(home, other) and rows[..rows_done].has(other.y / tile_side) {
        is_as_near(best, other, home)
      }
    }

    best = @nearest_in_row(row, columns, home, best)
  }

  best
}

// Returns the nearest free plot that starts in this row of tiles, or `best` if none is nearer.
fn Ground.nearest_in_row(self, row: TileIndex, columns: [Int], home: Plot, best: Plot?) -> Plot? {
  proved require row < @tiles.size
  proved require every column: Int { columns.has(column) == (0 <= column < @tiles[row].size) }
  claim result == best or (result is some(plot) and @could_hold(home, plot))
  claim every other: Plot {
    if is_as_near(best, other, home) or (@could_hold(home, other) and other.y / tile_side == row) {
      is_as_near(result, other, home)
    }
  }

  whole_row = Room { ..reach(@map, 0, row), end_x: @map.width }
  if not whole_row.can_beat(best, home) { return best }

  var nearest = best
  for at, column in columns {
    invariant every other: Plot {
      is_searched = other.y / tile_side == row and columns[..at].has(other.x / tile_side)
      if is_as_near(best, other, home) or (@could_hold(home, other) and is_searched) {
        is_as_near(nearest, other, home)
      }
    }

    if reach(@map, column, row).can_beat(nearest, home) {
      nearest = rooms.nearest_plot(@tiles[row][column], home, nearest)
    }
  }

  nearest
}

// Near tiles are searched first, since a plot there rules out the far ones.
fn nearest_first(count: Size, start: Size) -> List<Int> {
  claim every index: Int { result.has(index) == (0 <= index < count) }

  List.filled_by(count, index => index).sorted_by(index => (index - start).abs())
}
