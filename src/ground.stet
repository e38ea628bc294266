// A map's free ground, and the search for the nearest place that a base fits. The map is cut into
// square tiles that list their free rectangles, so the cost goes with the number of bases, and not
// with their size.
import ./grid { MapSize, Plot, max_base_side }
import ./rooms { Room }
import ./distance { is_as_near }
import ./tiles { Lot, Tile, TileIndex, reach, tile_side }

// Each base's plot, by a number that the caller gives it.
type Taken = Map<Int, Plot>

spec fn is_free(plot: Plot, map: MapSize, taken: Taken) -> Bool {
  plot.is_on(map)
    and every base: Int { not (taken.get(base) is some(held) and held.overlaps(plot)) }
}

// A tile lists just the bases that are within its reach.
spec fn lists_bases(tile: Tile, area: Room, taken: Taken) -> Bool {
  are_real = every lot in tile.lots {
    taken.get(lot.base) == some(lot.plot) and not area.is_clear_of(lot.plot)
  }

  tile.reach == area and are_real and every base: Int {
    if taken.get(base) is some(plot) { area.is_clear_of(plot) or tile.lots.has(Lot { base, plot }) }
  }
}

spec fn lists_row(strip: [Tile], row: TileIndex, map: MapSize, taken: Taken) -> Bool {
  strip.size == map.width.ceil_div(tile_side)
    and every column, tile in strip { lists_bases(tile, reach(map, column, row), taken) }
}

pub type Ground {
  pub readonly map: MapSize,
  pub readonly taken: Taken,
  tiles: List<List<Tile>>,  // by row, and then by column
}
  claim @tiles.size == @map.height.ceil_div(tile_side)
  claim every row, strip in @tiles { lists_row(strip, row, @map, @taken) }
  claim every base: Int {
    if @taken.get(base) is some(plot) { plot.is_on(@map) }
  }

pub fn Ground.new(map: MapSize) -> Ground {
  claim result.map == map and result.taken.is_empty()

  strips = List.filled_by(map.height.ceil_div(tile_side), row => {
    List.filled_by(map.width.ceil_div(tile_side), column => Tile(reach(map, column, row)))
  })

  Ground { map, taken: Map(), tiles: strips }
}

pub fn Ground.has_room_for(self, plot: Plot) -> Bool {
  claim result == is_free(plot, @map, @taken)

  plot.is_on(@map) and @tiles[plot.y / tile_side][plot.x / tile_side].has_room_for(plot)
}

// Returns the bases that stand on some of the plot.
pub fn Ground.bases_on(self, plot: Plot) -> List<Int> {
  require plot.is_on(@map)
  claim every base: Int {
    result.has(base) == (@taken.get(base) is some(held) and held.overlaps(plot))
  }

  @lots_on(plot).map(lot => lot.base)
}

fn Ground.lots_on(self, plot: Plot) -> List<Lot> {
  require plot.is_on(@map)
  claim every lot in result {
    @taken.get(lot.base) == some(lot.plot) and lot.plot.overlaps(plot)
  }

  claim every base: Int {
    if @taken.get(base) is some(held) and held.overlaps(plot) {
      result.has(Lot { base, plot: held })
    }
  }

  @tiles[plot.y / tile_side][plot.x / tile_side].lots_on(plot)
}

// Whether the base that stands on `home` could move to `plot`.
pub spec fn Ground.could_hold(self, home: Plot, plot: Plot) -> Bool {
  is_free(plot, @map, @taken) and plot.has_size_of(home)
}

pub fn Ground.occupy(edit self, base: Int, plot: Plot) {
  require plot.is_on(@map), not @taken.has(base)
  claim @map == old @map and every other: Int {
    @taken.get(other) == if other == base { some(plot) } else { (old @taken).get(other) }
  }

  @taken[base] = plot
  update_tiles(edit @tiles, rooms.of(plot), :built(Lot { base, plot }))
}

// Takes away each base that stands on some of the plot, and returns them. There may be thousands,
// so each tile works out its rooms once for them all.
pub fn Ground.clear(edit self, plot: Plot) -> List<Int> {
  require plot.is_on(@map)
  claim every base: Int {
    result.has(base) == ((old @taken).get(base) is some(held) and held.overlaps(plot))
  }

  claim @map == old @map and every base: Int {
    @taken.get(base) == if result.has(base) { none } else { (old @taken).get(base) }
  }

  gone = @lots_on(plot)
  bases = gone.map(lot => lot.base)
  for at, base in bases {
    invariant every other: Int {
      @taken.get(other) == if bases[..at].has(other) { none } else { (old @taken).get(other) }
    }

    _ = @taken.swap_remove(base)
  }

  update_tiles(edit @tiles, tiles.span_of(gone), :cleared(plot))
  bases
}

type Event = built(Lot) | cleared(Plot)

spec fn has_seen(before: Tile, after: Tile, event: Event) -> Bool {
  after.reach == before.reach and every lot: Lot {
    after.lots.has(lot) == match event {
      :built(new) => before.lots.has(lot) or lot == new
      :cleared(plot) => before.lots.has(lot) and not lot.plot.overlaps(plot)
    }
  }
}

spec fn row_has_seen(before: [Tile], after: [Tile], event: Event, first: Int, end: Int) -> Bool {
  after.size == before.size and every column, tile in after {
    if first <= column < end {
      has_seen(before[column], tile, event)
    } else {
      tile == before[column]
    }
  }
}

// Tells each tile whose reach includes some of `zone`.
fn update_tiles(edit strips: [List<Tile>], zone: Room, event: Event) {
  claim every row, strip in strips {
    if first_to_reach(zone.y) <= row < zone.end_y.ceil_div(tile_side) {
      row_has_seen(
        (old strips)[row],
        strip,
        event,
        first_to_reach(zone.x),
        zone.end_x.ceil_div(tile_side),
      )
    } else {
      strip == (old strips)[row]
    }
  }

  for row in first_to_reach(zone.y)..zone.end_y.ceil_div(tile_side) {
    update_row(edit strips[row], first_to_reach(zone.x), zone.end_x.ceil_div(tile_side), event)
  }
}

fn update_row(edit strip: [Tile], first: Int, end: Int, event: Event) {
  claim row_has_seen(old strip, strip, event, first, end)

  for column in first..end {
    match event {
      :built(lot) => strip[column].occupy(lot)
      :cleared(plot) => strip[column].clear(plot)
    }
  }
}

// The first column of tiles whose reach includes this x, or the first row for a y.
fn first_to_reach(coordinate: Size) -> Int { max(coordinate - (max_base_side - 1), 0) / tile_side }

// Returns the free plot of the same size that's nearest to `home` in a straight line, or none if
// the map has no room for one. A tie goes to the north, and then to the west.
pub fn Ground.nearest_free(self, home: Plot) -> Plot? {
  claim if result is some(plot) { @could_hold(home, plot) }
  claim every other: Plot {
    if @could_hold(home, other) { is_as_near(result, other, home) }
  }

  columns = nearest_first(@tiles[0].size, home.x / tile_side)
  rows = nearest_first(@tiles.size, home.y / tile_side)
  var best: Plot? = none
  for rows_done, row in rows {
    invariant every other: Plot {
      if @could_hold(home, other) and rows[..rows_done].has(other.y / tile_side) {
        is_as_near(best, other, home)
      }
    }

    best = @nearest_in_row(row, columns, home, best)
  }

  best
}

// Returns the nearest free plot that starts in this row of tiles, or `best` if none is nearer.
fn Ground.nearest_in_row(self, row: TileIndex, columns: [Int], home: Plot, best: Plot?) -> Plot? {
  proved require row < @tiles.size
  proved require every column: Int { columns.has(column) == (0 <= column < @tiles[row].size) }
  claim result == best or (result is some(plot) and @could_hold(home, plot))
  claim every other: Plot {
    if is_as_near(best, other, home) or (@could_hold(home, other) and other.y / tile_side == row) {
      is_as_near(result, other, home)
    }
  }

  whole_row = Room { ..reach(@map, 0, row), end_x: @map.width }
  if not whole_row.can_beat(best, home) { return best }

  var nearest = best
  for at, column in columns {
    invariant every other: Plot {
      is_searched = other.y / tile_side == row and columns[..at].has(other.x / tile_side)
      if is_as_near(best, other, home) or (@could_hold(home, other) and is_searched) {
        is_as_near(nearest, other, home)
      }
    }

    nearest = @nearest_in_tile(column, row, home, nearest)
  }

  nearest
}

fn Ground.nearest_in_tile(
  self,
  column: TileIndex,
  row: TileIndex,
  home: Plot,
  best: Plot?,
) -> Plot? {
  claim result == best or (result is some(plot) and @could_hold(home, plot))
  claim every other: Plot {
    is_here = other.x / tile_side == column and other.y / tile_side == row
    if is_as_near(best, other, home) or (@could_hold(home, other) and is_here) {
      is_as_near(result, other, home)
    }
  }

  @tiles[row][column].nearest_free(home, best)
}

// Near tiles are searched first, since a plot there rules out the far ones.
fn nearest_first(count: Size, start: Size) -> List<Int> {
  claim every index: Int { result.has(index) == (0 <= index < count) }

  List.filled_by(count, index => index).sorted_by(index => (index - start).abs())
}
