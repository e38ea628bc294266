// One square of a map. It lists the rooms for the plots whose north-west cell is in it, and the
// bases that could be in such a plot's way.
import ./distance { is_as_near }
import ./grid { MapSize, Plot, max_base_side }
import ./rooms { Room, have_room_for }

pub const tile_side = 256

// A tile's column or row.
pub type TileIndex = Int where 0 <= it < grid.max_map_side / tile_side

// All the ground that a plot can cover if it starts in this tile.
pub fn reach(map: MapSize, column: TileIndex, row: TileIndex) -> Room {
  (x, y, side) = (column * tile_side, row * tile_side, tile_side + max_base_side - 1)
  Room { x, y, end_x: min(x + side, map.width), end_y: min(y + side, map.height) }
}

// Whether `plot` starts in the tile that has this reach, and is on the map.
pub spec fn belongs_to(plot: Plot, area: Room) -> Bool {
  area.holds(plot) and plot.x < area.x + tile_side and plot.y < area.y + tile_side
}

// A base's number, and the ground that it stands on.
pub data Lot { base: Int, plot: Plot }

pub spec fn is_vacant(plot: Plot, lots: [Lot]) -> Bool {
  every lot in lots { not lot.plot.overlaps(plot) }
}

spec fn are_free(free: [Room], area: Room, lots: [Lot]) -> Bool {
  every room in free {
    room.is_within(area) and every lot in lots { room.is_clear_of(lot.plot) }
  }
}

pub type Tile {
  pub readonly reach: Room,
  pub readonly lots: List<Lot>,
  rooms: List<Room>,
  thickness: Int,  // This lets a search pass over a crowded tile without reading its rooms.
}
  // The rooms are all free, and no free plot that starts here is missing from them.
  claim are_free(@rooms, @reach, @lots)
  claim every plot: Plot {
    if belongs_to(plot, @reach) and is_vacant(plot, @lots) { have_room_for(@rooms, plot) }
  }

  claim every room in @rooms { room.thickness() <= @thickness }

pub fn Tile.new(area: Room) -> Tile {
  Tile { reach: area, lots: [], rooms: [area], thickness: area.thickness() }
}

pub fn Tile.has_room_for(self, plot: Plot) -> Bool {
  claim if belongs_to(plot, @reach) { result == is_vacant(plot, @lots) }

  @rooms.any(room => room.holds(plot))
}

// Returns the tile's nearest free plot, or `best` if it has none that's nearer.
pub fn Tile.nearest_free(self, home: Plot, best: Plot?) -> Plot? {
  claim result == best
    or (result is some(plot)
      and @reach.holds(plot)
      and is_vacant(plot, @lots)
      and plot.has_size_of(home))
  claim every other: Plot {
    is_here = belongs_to(other, @reach) and is_vacant(other, @lots) and other.has_size_of(home)
    if is_as_near(best, other, home) or is_here { is_as_near(result, other, home) }
  }

  if @thickness < min(home.width, home.height) or not @reach.can_beat(best, home) { return best }
  rooms.nearest_plot(@rooms, home, best)
}

pub fn Tile.occupy(edit self, lot: Lot) {
  claim @reach == old @reach
  claim every other: Lot { @lots.has(other) == ((old @lots).has(other) or other == lot) }

  touched = rooms.take_touching(edit @rooms, lot.plot)
  @rooms.append(left_in_tile(@reach, touched, lot.plot))
  if rooms.greatest_thickness(touched) == @thickness {
    @thickness = rooms.greatest_thickness(@rooms)
  }

  @lots.push(lot)
}

pub fn Tile.lots_on(self, plot: Plot) -> List<Lot> { @lots.filter(lot => lot.plot.overlaps(plot)) }

// Takes away each base that stands on some of the plot.
pub fn Tile.clear(edit self, plot: Plot) {
  claim @reach == old @reach
  claim every lot: Lot {
    @lots.has(lot) == ((old @lots).has(lot) and not lot.plot.overlaps(plot))
  }

  gone = @lots_on(plot)
  if gone.is_empty() { return }
  @lots.retain(lot => not lot.plot.overlaps(plot))

  over = span_of(gone)
  (freed, near) = (rooms_over(over, @reach, @lots), over.with_margin())
  @rooms.retain(room => not (room.meets(near) and freed.any(new => room.is_within(new))))
  @rooms.append(freed)
  @thickness = rooms.greatest_thickness(@rooms)
}

pub fn span_of(lots: [Lot]) -> Room {
  claim every lot in lots { result.holds(lot.plot) }

  rooms.enclosing(lots.map(lot => rooms.of(lot.plot)))
}

// A room that begins east or south of the tile can't hold a plot that starts in it.
fn left_in_tile(area: Room, free: [Room], plot: Plot) -> List<Room> {
  claim every piece in result {
    piece.is_clear_of(plot) and any room in free { piece.is_within(room) }
  }

  claim every other: Plot {
    if belongs_to(other, area) and have_room_for(free, other) and not other.overlaps(plot) {
      have_room_for(result, other)
    }
  }

  var left = rooms.left_beside(free, plot)
  left.retain(room => room.x < area.x + tile_side and room.y < area.y + tile_side)
  left
}

// Whether `free` has room for each of the tile's free plots that overlaps `over`.
spec fn lists_all_over(free: [Room], over: Room, area: Room, lots: [Lot]) -> Bool {
  every plot: Plot {
    if belongs_to(plot, area) and is_vacant(plot, lots) and not over.is_clear_of(plot) {
      have_room_for(free, plot)
    }
  }
}

// Returns the rooms that take in some of `over`. Its neighbors are cut out first, which leaves so
// little that few of the other lots matter.
fn rooms_over(over: Room, area: Room, lots: [Lot]) -> List<Room> {
  claim are_free(result, area, lots) and lists_all_over(result, over, area, lots)

  near = over.with_margin()
  free = cut_out([area], over, area, lots, near)
  span = rooms.enclosing(free)
  if span.is_within(near) { free } else { cut_out(free, over, area, lots, span) }
}

// Cuts the lots that touch `zone` out of the rooms, and keeps the pieces that overlap `over`.
fn cut_out(free: [Room], over: Room, area: Room, lots: [Lot], zone: Room) -> List<Room> {
  proved require lists_all_over(free, over, area, lots)
  claim lists_all_over(result, over, area, lots)
  claim every piece in result {
    (any room in free { piece.is_within(room) })
      and every lot in lots { piece.is_clear_of(lot.plot) or zone.is_clear_of(lot.plot) }
  }

  var left = copy free
  for lot in lots {
    if zone.touches(lot.plot) and not left.all(room => room.is_clear_of(lot.plot)) {
      left = left_in_tile(area, left, lot.plot)
      left.retain(room => room.meets(over))
    }
  }

  left
}
