// The bases on part of a map. A tile that has many is cut in half, so it's quick to find what's in
// a plot's way, however they're laid out.
import ./distance { is_as_near, is_nearer }
import ./grid { Plot }
import ./rectangles { Rectangle }

// A base's number, and the ground that it stands on.
pub data Lot { base: Int, plot: Plot }

const max_lots = 16

pub type Tile {
  pub readonly area: Rectangle,
  lots: List<Lot> = [],  // These go to its halves when it's cut.
  pub readonly halves: List<Tile> = [],
  all_lots: ProofOnly<List<Lot>> = proof_only([]),
}
  claim @halves.is_empty()
    or (@halves.size == 2 and (@halves[0].area, @halves[1].area) == @area.halves())

  // Each tile has just the lots that cover some of it.
  claim every lot in @all_lots { not @area.is_clear_of(lot.plot) }
  claim if @halves.is_empty() {
    every lot: Lot { @lots.has(lot) == @all_lots.has(lot) }
  }
  claim every half in @halves {
    every lot: Lot {
      half.all_lots.has(lot) == (@all_lots.has(lot) and not half.area.is_clear_of(lot.plot))
    }
  }

pub spec fn Tile.has(self, lot: Lot) -> Bool { @all_lots.has(lot) }

pub spec fn Tile.is_free(self, plot: Plot) -> Bool {
  @area.holds(plot) and every lot: Lot { not (@has(lot) and lot.plot.overlaps(plot)) }
}

pub fn Tile.new(area: Rectangle) -> Tile {
  claim result.area == area and every lot: Lot { not result.has(lot) }

  Tile { area }
}

fn Tile.of_lots(area: Rectangle, lots: [Lot]) -> Tile {
  claim result.area == area
  claim every lot: Lot {
    result.has(lot) == (lots.has(lot) and not area.is_clear_of(lot.plot))
  }

  own = lots.filter(lot => not area.is_clear_of(lot.plot))
  Tile { area, all_lots: proof_only(own), lots: own }
}

pub fn Tile.occupy(edit self, lot: Lot) {
  claim @area == old @area
  claim every other: Lot {
    @has(other) == ((old self).has(other) or (other == lot and not @area.is_clear_of(lot.plot)))
  }

  if @area.is_clear_of(lot.plot) { return }
  @all_lots = proof_only(@all_lots + [lot])
  if not @halves.is_empty() {
    @halves[0].occupy(lot)
    @halves[1].occupy(lot)
  } else if @lots.size < max_lots {
    @lots.push(lot)
  } else {
    (lots, (first, second)) = (@lots + [lot], @area.halves())
    @halves = [Tile.of_lots(first, lots), Tile.of_lots(second, lots)]
    @lots = []
  }
}

// Takes away each base that stands on some of the plot. They all lie within `span`.
pub fn Tile.clear(edit self, plot: Plot, span: Rectangle) {
  proved require every lot: Lot {
    if @has(lot) and lot.plot.overlaps(plot) { span.holds(lot.plot) }
  }

  claim @area == old @area
  claim every lot: Lot {
    @has(lot) == ((old self).has(lot) and not lot.plot.overlaps(plot))
  }

  if not @area.meets(span) { return }
  @all_lots = proof_only(@all_lots.filter(lot => not lot.plot.overlaps(plot)))
  if @halves.is_empty() {
    @lots.retain(lot => not lot.plot.overlaps(plot))
  } else {
    @halves[0].clear(plot, span)
    @halves[1].clear(plot, span)
  }
}

// A lot that's in several tiles may be listed for each.
pub fn Tile.lots_on(self, plot: Plot) -> List<Lot> {
  claim every lot: Lot {
    result.has(lot) == (@has(lot) and lot.plot.overlaps(plot) and not @area.is_clear_of(plot))
  }

  if @area.is_clear_of(plot) { return [] }
  if @halves.is_empty() { return @lots.filter(lot => lot.plot.overlaps(plot)) }
  @halves[0].lots_on(plot) + @halves[1].lots_on(plot)
}

// Returns a lot that's on some of the plot. It looks near the cell (x, y) first.
pub fn Tile.obstacle(self, plot: Plot, x: Int, y: Int) -> Lot? {
  claim if result is some(lot) { @has(lot) and lot.plot.overlaps(plot) }
  claim if result is none and not @area.is_clear_of(plot) {
    every lot: Lot { not (@has(lot) and lot.plot.overlaps(plot)) }
  }

  if @area.is_clear_of(plot) { return none }
  if @halves.is_empty() {
    return @lots.first_where(lot => not rectangles.of(plot).is_clear_of(lot.plot))
  }

  near = @area.half_toward(x, y)
  @halves[near].obstacle(plot, x, y) else @halves[1 - near].obstacle(plot, x, y)
}

// Returns the nearest free plot within `bounds`, or `best` if none there is nearer. It tries the
// nearest plot, and then each side of whatever is in the way.
// allow(may-not-terminate): each call has a smaller tile, or bounds without the last obstacle.
pub fn Tile.search_around_bases(self, bounds: Rectangle, home: Plot, best: Plot?) -> Plot? {
  proved require bounds.is_within(@area)
  claim result == best
    or (result is some(plot) and bounds.holds(plot) and @is_free(plot) and plot.has_size_of(home))
  claim every other: Plot {
    is_here = bounds.holds(other) and @is_free(other) and other.has_size_of(home)
    if is_as_near(best, other, home) or is_here { is_as_near(result, other, home) }
  }

  for half in @halves {
    if bounds.is_within(half.area) { return half.search_around_bases(bounds, home, best) }
  }

  plot = bounds.nearest_plot(home) else return best
  if not is_nearer(plot, best, home) { return best }

  // An obstacle near the middle rules out the most.
  lot = @obstacle(plot, (bounds.x + bounds.end_x) / 2, (bounds.y + bounds.end_y) / 2)
    else return plot
  pieces = bounds.pieces_beside(lot.plot, home)
  var nearest = best
  for at, piece in pieces {
    invariant every other: Plot {
      is_searched = any done in pieces[..at] { done.holds(other) }
      if is_as_near(best, other, home)
          or (is_searched and @is_free(other) and other.has_size_of(home)) {
        is_as_near(nearest, other, home)
      }
    }

    if piece.has_size_for(home) { nearest = @search_around_bases(piece, home, nearest) }
  }

  nearest
}
