// Free ground as a list of rectangles, called rooms. They may overlap, so that a plot that's free
// lies wholly in one of them.
import ./distance { is_as_near, is_nearer }
import ./grid { Plot, max_map_side }

type Edge = Int where 0 <= it <= max_map_side

// The cells from (x, y) up to, but not including, column `end_x` and row `end_y`.
pub data Room { x: Edge, y: Edge, end_x: Edge, end_y: Edge }

pub fn Room.holds(self, plot: Plot) -> Bool {
  @x <= plot.x and plot.end_x() <= @end_x and @y <= plot.y and plot.end_y() <= @end_y
}

pub fn Room.is_within(self, other: Room) -> Bool {
  other.x <= @x and @end_x <= other.end_x and other.y <= @y and @end_y <= other.end_y
}

pub fn Room.is_clear_of(self, plot: Plot) -> Bool {
  @end_x <= plot.x or plot.end_x() <= @x or @end_y <= plot.y or plot.end_y() <= @y
}

pub spec fn have_room_for(rooms: [Room], plot: Plot) -> Bool {
  any room in rooms { room.holds(plot) }
}

// The side of the largest square that fits.
pub fn Room.thickness(self) -> Int { min(@end_x - @x, @end_y - @y) }

pub fn greatest_thickness(rooms: [Room]) -> Int {
  claim every room in rooms { room.thickness() <= result }

  var greatest = 0
  for room in rooms { greatest = max(greatest, room.thickness()) }
  greatest
}

pub fn Room.meets(self, other: Room) -> Bool {
  max(@x - other.end_x, other.x - @end_x) < 0 and max(@y - other.end_y, other.y - @end_y) < 0
}

pub fn of(plot: Plot) -> Room {
  Room { x: plot.x, y: plot.y, end_x: plot.end_x(), end_y: plot.end_y() }
}

// The room, with a margin that's twice its longer side.
pub fn Room.with_margin(self) -> Room {
  margin = 2 * max((@end_x - @x).abs(), (@end_y - @y).abs())
  Room {
    x: max(@x - margin, 0),
    y: max(@y - margin, 0),
    end_x: min(@end_x + margin, max_map_side),
    end_y: min(@end_y + margin, max_map_side),
  }
}

pub fn enclosing(rooms: [Room]) -> Room {
  claim every room in rooms { room.is_within(result) }

  Room {
    x: rooms.map(room => room.x).min() else 0,
    y: rooms.map(room => room.y).min() else 0,
    end_x: rooms.map(room => room.end_x).max() else 0,
    end_y: rooms.map(room => room.end_y).max() else 0,
  }
}

// Returns the plot in this room that's the size of `home` and nearest to it, if there's one.
fn Room.nearest_plot(self, home: Plot) -> Plot? {
  claim if result is some(plot) { @holds(plot) and plot.has_size_of(home) }
  claim every other: Plot {
    if @holds(other) and other.has_size_of(home) { is_as_near(result, other, home) }
  }

  (last_x, last_y) = (@end_x - home.width, @end_y - home.height)
  if last_x < @x or last_y < @y { return none }
  plot = Plot { ..home, x: home.x.clamp(@x, last_x), y: home.y.clamp(@y, last_y) }

  plot
}

// Whether this room has a plot that's nearer to `home` than `best` is.
pub fn Room.can_beat(self, best: Plot?, home: Plot) -> Bool {
  claim every other: Plot {
    if not result and @holds(other) and other.has_size_of(home) { is_as_near(best, other, home) }
  }

  @nearest_plot(home) is some(plot) and is_nearer(plot, best, home)
}

// Returns the rooms' nearest plot, or `best` if they have none that's nearer.
pub fn nearest_plot(rooms: [Room], home: Plot, best: Plot?) -> Plot? {
  claim result == best
    or (result is some(plot) and have_room_for(rooms, plot) and plot.has_size_of(home))
  claim every other: Plot {
    if is_as_near(best, other, home) or (have_room_for(rooms, other) and other.has_size_of(home)) {
      is_as_near(result, other, home)
    }
  }

  var nearest = best
  for room in rooms {
    if room.nearest_plot(home) is some(plot) and is_nearer(plot, nearest, home) { nearest = plot }
  }

  nearest
}

// Returns what's left of the rooms once the plot stands there.
pub fn left_beside(rooms: [Room], plot: Plot) -> List<Room> {
  claim every piece in result {
    piece.is_clear_of(plot) and any room in rooms { piece.is_within(room) }
  }

  claim every other: Plot {
    if have_room_for(rooms, other) and not other.overlaps(plot) { have_room_for(result, other) }
  }

  // A room that only touches the plot loses nothing, but it may contain a piece of another.
  var left = List<Room>(), pieces = List<Room>()
  left.reserve(rooms.size)
  for at, room in rooms {
    invariant every piece in left + pieces {
      piece.is_clear_of(plot) and any whole in rooms { piece.is_within(whole) }
    }

    invariant every other: Plot {
      if have_room_for(rooms[..at], other) and not other.overlaps(plot) {
        have_room_for(left, other) or have_room_for(pieces, other)
      }
    }

    if room.touches(plot) { pieces.append(room.pieces_beside(plot)) } else { left.push(room) }
  }

  left + outermost(pieces)
}

// Takes out the rooms that touch the plot. A list may have thousands, so the rest aren't copied.
pub fn take_touching(edit rooms: List<Room>, plot: Plot) -> List<Room> {
  claim every room in rooms { room.is_clear_of(plot) }
  claim every room: Room {
    (old rooms).has(room) == (rooms.has(room) or result.has(room))
  }

  var touching = List<Room>()
  for at in reverse 0..rooms.size {
    if rooms[at].touches(plot) { touching.push(rooms.swap_remove(at)) }
  }

  touching
}

// This runs for every room of a tile, so it has no branch to mispredict.
pub fn Room.touches(self, plot: Plot) -> Bool {
  gap_x = max(@x - plot.end_x(), plot.x - @end_x)
  gap_y = max(@y - plot.end_y(), plot.y - @end_y)
  max(gap_x, gap_y) <= 0
}

// All of the room that's west of the plot, and likewise east, north and south.
fn Room.pieces_beside(self, plot: Plot) -> List<Room> {
  claim every piece in result { piece.is_clear_of(plot) and piece.is_within(self) }
  claim every other: Plot {
    if @holds(other) and not other.overlaps(plot) { have_room_for(result, other) }
  }

  var pieces = List<Room>()
  if @x < plot.x { pieces.push(Room { ..self, end_x: min(@end_x, plot.x) }) }
  if plot.end_x() < @end_x { pieces.push(Room { ..self, x: max(@x, plot.end_x()) }) }
  if @y < plot.y { pieces.push(Room { ..self, end_y: min(@end_y, plot.y) }) }
  if plot.end_y() < @end_y { pieces.push(Room { ..self, y: max(@y, plot.end_y()) }) }
  pieces
}

// Leaves out each room that's within another. Without that, their number would multiply.
fn outermost(rooms: [Room]) -> List<Room> {
  claim every room in result { rooms.has(room) }
  claim every room in rooms {
    any kept in result { room.is_within(kept) }
  }

  var outer = List<Room>()
  for room in rooms {
    if outer.any(kept => room.is_within(kept)) { continue }
    outer.retain(kept => not kept.is_within(room))
    outer.push(room)
  }

  outer
}
