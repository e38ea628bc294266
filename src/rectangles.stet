// Rectangles of any size, whether or not anything stands on them, and the plots that fit in them.
import ./distance { is_as_near, is_nearer }
import ./grid { Plot, max_map_side }

type Edge = Int where 0 <= it <= max_map_side

// The cells from (x, y) up to, but not including, column `end_x` and row `end_y`.
pub data Rectangle { x: Edge, y: Edge, end_x: Edge, end_y: Edge }

pub fn Rectangle.holds(self, plot: Plot) -> Bool {
  @x <= plot.x and plot.end_x() <= @end_x and @y <= plot.y and plot.end_y() <= @end_y
}

pub fn Rectangle.is_within(self, other: Rectangle) -> Bool {
  other.x <= @x and @end_x <= other.end_x and other.y <= @y and @end_y <= other.end_y
}

// This runs for every base near a search, so it has no branch to mispredict.
pub fn Rectangle.is_clear_of(self, plot: Plot) -> Bool {
  gap_x = max(@x - plot.end_x(), plot.x - @end_x)
  gap_y = max(@y - plot.end_y(), plot.y - @end_y)
  max(gap_x, gap_y) >= 0
}

// Whether the plot's north-west cell is in the rectangle.
pub spec fn Rectangle.has_corner_of(self, plot: Plot) -> Bool {
  @x <= plot.x < @end_x and @y <= plot.y < @end_y
}

pub fn Rectangle.width(self) -> Int { @end_x - @x }
pub fn Rectangle.height(self) -> Int { @end_y - @y }

pub fn Rectangle.has_size_for(self, plot: Plot) -> Bool {
  min(@width() - plot.width, @height() - plot.height) >= 0
}

pub fn Rectangle.meets(self, other: Rectangle) -> Bool {
  max(@x - other.end_x, other.x - @end_x) < 0 and max(@y - other.end_y, other.y - @end_y) < 0
}

pub fn of(plot: Plot) -> Rectangle {
  Rectangle { x: plot.x, y: plot.y, end_x: plot.end_x(), end_y: plot.end_y() }
}

pub fn enclosing(rectangles: [Rectangle]) -> Rectangle {
  claim every rectangle in rectangles { rectangle.is_within(result) }

  Rectangle {
    x: rectangles.map(rectangle => rectangle.x).min() else 0,
    y: rectangles.map(rectangle => rectangle.y).min() else 0,
    end_x: rectangles.map(rectangle => rectangle.end_x).max() else 0,
    end_y: rectangles.map(rectangle => rectangle.end_y).max() else 0,
  }
}

// Returns the plot in this rectangle that's the size of `home` and nearest to it, if there's one.
pub fn Rectangle.nearest_plot(self, home: Plot) -> Plot? {
  claim if result is some(plot) { @holds(plot) and plot.has_size_of(home) }
  claim every other: Plot {
    if @holds(other) and other.has_size_of(home) { is_as_near(result, other, home) }
  }

  (last_x, last_y) = (@end_x - home.width, @end_y - home.height)
  if last_x < @x or last_y < @y { return none }
  plot = Plot { ..home, x: home.x.clamp(@x, last_x), y: home.y.clamp(@y, last_y) }

  plot
}

// Whether this rectangle has a plot that's nearer to `home` than `best` is.
pub fn Rectangle.can_beat(self, best: Plot?, home: Plot) -> Bool {
  claim every other: Plot {
    if not result and @holds(other) and other.has_size_of(home) { is_as_near(best, other, home) }
  }

  @nearest_plot(home) is some(plot) and is_nearer(plot, best, home)
}

// Cuts the rectangle across its longer side. The west or the north half comes first.
pub fn Rectangle.halves(self) -> (Rectangle, Rectangle) {
  if @width() >= @height() {
    middle = (@x + @end_x) / 2
    (Rectangle { ..self, end_x: middle }, Rectangle { ..self, x: middle })
  } else {
    middle = (@y + @end_y) / 2
    (Rectangle { ..self, end_y: middle }, Rectangle { ..self, y: middle })
  }
}

// Which of its halves is nearer to a cell, as 0 or 1.
pub fn Rectangle.half_toward(self, x: Int, y: Int) -> Int {
  is_past_middle = if @width() >= @height() {
    x >= (@x + @end_x) / 2
  } else {
    y >= (@y + @end_y) / 2
  }

  if is_past_middle { 1 } else { 0 }
}

// What's left of the rectangle on each side of an obstacle. No plot that's the size of `home` is in
// two of the pieces, or a search would try it twice.
pub fn Rectangle.pieces_beside(self, obstacle: Plot, home: Plot) -> [Rectangle; 4] {
  claim every piece in result { piece.is_within(self) }
  claim every other: Plot {
    if @holds(other) and other.has_size_of(home) and not other.overlaps(obstacle) {
      any piece in result { piece.holds(other) }
    }
  }

  west = Rectangle { ..self, end_x: min(@end_x, obstacle.x) }
  east = Rectangle { ..self, x: max(@x, obstacle.end_x()) }
  north = Rectangle { ..self, end_y: min(@end_y, obstacle.y) }
  south = Rectangle { ..self, y: max(@y, obstacle.end_y()) }

  // Cutting along the longer side of what the obstacle rules out leaves fewer slivers.
  if home.height + obstacle.height >= home.width + obstacle.width {
    x = max(@x, obstacle.x - (home.width - 1))
    end_x = min(@end_x, obstacle.end_x() + home.width - 1)
    [Rectangle { ..north, x, end_x }, Rectangle { ..south, x, end_x }, west, east]
  } else {
    y = max(@y, obstacle.y - (home.height - 1))
    end_y = min(@end_y, obstacle.end_y() + home.height - 1)
    [Rectangle { ..west, y, end_y }, Rectangle { ..east, y, end_y }, north, south]
  }
}
