// The search of a whole map for the nearest free plot. It remembers which shapes found no room in
// each part of the map, so that a crowd isn't searched again for those or any larger. `root` is
// always the whole map's tile. src/ground says how regions and tiles fit together.
import ./distance { is_as_near, is_nearer }
import ./grid { BaseSide, Plot, max_base_side }
import ./rectangles { Rectangle }
import ./tiles { Tile }

data Shape { width: BaseSide, height: BaseSide }

const largest_shape = Shape { width: max_base_side, height: max_base_side }

fn shape_of(plot: Plot) -> Shape { Shape { width: plot.width, height: plot.height } }
fn Shape.fits_in(self, other: Shape) -> Bool { @width <= other.width and @height <= other.height }

// What's known of the plots whose north-west cell is in `area`.
pub type Region {
  pub readonly area: Rectangle,
  misfits: List<Shape> = [],  // No plot of these shapes is free.
  halves: List<Region> = [],
  times_bettered: Int = 0,  // How often a misfit has been replaced by a smaller one.
}
  claim @halves.is_empty()
    or (@halves.size == 2 and (@halves[0].area, @halves[1].area) == @area.halves())

pub spec fn Region.rules_out(self, plot: Plot) -> Bool {
  @area.has_corner_of(plot)
    and (@misfits.has(shape_of(plot)) or any half in @halves { half.rules_out(plot) })
}

pub spec fn Region.is_true_of(self, root: Tile) -> Bool {
  every plot: Plot { not (@rules_out(plot) and root.is_free(plot)) }
}

spec fn is_misfit(shape: Shape, area: Rectangle, root: Tile) -> Bool {
  every plot: Plot {
    not (area.has_corner_of(plot) and shape.fits_in(shape_of(plot)) and root.is_free(plot))
  }
}

proof fn larger_plots_are_no_freer(shape: Shape, area: Rectangle, root: Tile) {
  require every plot: Plot {
    not (area.has_corner_of(plot) and shape_of(plot) == shape and root.is_free(plot))
  }

  claim is_misfit(shape, area, root)

  prove every plot: Plot {
    if shape.fits_in(shape_of(plot)) and root.is_free(plot) {
      root.is_free(Plot { ..plot, width: shape.width, height: shape.height })
    }
  }
}

pub fn Region.new(area: Rectangle) -> Region {
  claim result.area == area and every plot: Plot { not result.rules_out(plot) }

  Region { area }
}

// Returns the nearest free plot in the whole map's region.
pub fn Region.search(edit self, root: Tile, home: Plot) -> Plot? {
  proved require @is_true_of(root)
  claim @area == old @area and @is_true_of(root)
  claim if result is some(plot) { root.is_free(plot) and plot.has_size_of(home) }
  claim every other: Plot {
    if @area.has_corner_of(other) and root.is_free(other) and other.has_size_of(home) {
      is_as_near(result, other, home)
    }
  }

  @improve_on(none, home, root, local: root)
}

// Returns the region's nearest free plot, or `best` if it has none that's nearer. `local` is the
// smallest tile that covers the region, and only decides how finely that's searched.
// allow(may-not-terminate): each call has half the area, and one of a single cell isn't cut.
fn Region.improve_on(edit self, best: Plot?, home: Plot, root: Tile, local: Tile) -> Plot? {
  proved require @is_true_of(root)
  claim @area == old @area and @is_true_of(root)
  claim result == best or (result is some(plot) and root.is_free(plot) and plot.has_size_of(home))
  claim every other: Plot {
    is_here = @area.has_corner_of(other) and root.is_free(other) and other.has_size_of(home)
    if is_as_near(best, other, home) or is_here { is_as_near(result, other, home) }
  }

  bounds = search_bounds(@area, shape_of(home), root)
  if best is not none and not bounds.can_beat(best, home) { return best }
  if @misfit_within(shape_of(home), root) is not none { return best }

  if is_searched_whole(@area, local, home) {
    if nearest_from(@area, root, home) is some(plot) {
      return if is_nearer(plot, best, home) { plot } else { best }
    }

    @learn(shape_of(home), root)
    return best
  }

  @split()
  near = @area.half_toward(home.x, home.y)
  nearer = @halves[near].improve_on(best, home, root, local.halves.get(near) else local)
  nearest = @halves[1 - near].improve_on(nearer, home, root, local.halves.get(1 - near) else local)
  @learn_from_halves(shape_of(home), root)
  nearest
}

// A search may follow a line of bases along an area's edge, with a nested call for each.
const max_searched_side = 1024

// An area is quick to search if it has few bases, or is smaller than the one that's to be placed.
fn is_searched_whole(area: Rectangle, local: Tile, home: Plot) -> Bool {
  area.width() * area.height() <= home.width * home.height
    or (local.halves.is_empty() and max(area.width(), area.height()) <= max_searched_side)
}

// The nearest free plot whose north-west cell is in the area.
fn nearest_from(area: Rectangle, root: Tile, home: Plot) -> Plot? {
  claim if result is some(plot) { root.is_free(plot) and plot.has_size_of(home) }
  claim if result is none { is_misfit(shape_of(home), area, root) }
  claim every other: Plot {
    if area.has_corner_of(other) and root.is_free(other) and other.has_size_of(home) {
      is_as_near(result, other, home)
    }
  }

  found = root.search_around_bases(search_bounds(area, shape_of(home), root), home, none)
  proof if found is none { larger_plots_are_no_freer(shape_of(home), area, root) }
  found
}

// All of the map that a plot of this shape can cover, if its north-west cell is in the area.
fn search_bounds(area: Rectangle, shape: Shape, root: Tile) -> Rectangle {
  Rectangle {
    x: max(area.x, root.area.x),
    y: max(area.y, root.area.y),
    end_x: min(area.end_x + shape.width - 1, root.area.end_x),
    end_y: min(area.end_y + shape.height - 1, root.area.end_y),
  }
}

fn Region.split(edit self) {
  claim @area == old @area and @halves.size == 2
  claim every plot: Plot { @rules_out(plot) == (old self).rules_out(plot) }

  if not @halves.is_empty() { return }
  (first, second) = @area.halves()
  @halves = [Region(first), Region(second)]
}

fn Region.misfit_within(self, shape: Shape, root: Tile) -> Shape? {
  proved require @is_true_of(root)
  claim if result is some(misfit) { misfit.fits_in(shape) and is_misfit(misfit, @area, root) }

  misfit = try @misfits.first_where(each => each.fits_in(shape))
  proof larger_plots_are_no_freer(misfit, @area, root)
  misfit
}

fn Region.learn_from_halves(edit self, shape: Shape, root: Tile) {
  proved require @is_true_of(root) and @halves.size == 2
  claim @area == old @area and @is_true_of(root)

  first = @halves[0].misfit_within(shape, root) else return
  second = @halves[1].misfit_within(shape, root) else return
  @note(Shape { width: max(first.width, second.width), height: max(first.height, second.height) })
}

// Bases that come in order of size would each be too small for the last one's misfit. Finding the
// smallest takes several searches, so that's only done once this many have been bettered.
const patience = 4

fn Region.learn(edit self, misfit: Shape, root: Tile) {
  proved require @is_true_of(root) and is_misfit(misfit, @area, root)
  claim @area == old @area and @is_true_of(root)

  if @times_bettered < patience { return @note(misfit) }
  narrowest = shrink(misfit, Shape { ..misfit, width: 1 }, @area, root)
  @note(shrink(narrowest, Shape { ..narrowest, height: 1 }, @area, root))
  @times_bettered = 0
}

// Finds the smallest misfit from `least` up, by halving.
fn shrink(misfit: Shape, least: Shape, area: Rectangle, root: Tile) -> Shape {
  proved require is_misfit(misfit, area, root)
  claim is_misfit(result, area, root)

  var low = least, high = misfit
  while low != high {
    (width, height) = ((low.width + high.width) / 2, (low.height + high.height) / 2)
    if nearest_from(area, root, Plot { x: area.x, y: area.y, width, height }) is none {
      high = Shape { width, height }
    } else {
      low = Shape { width: min(width + 1, high.width), height: min(height + 1, high.height) }
    }
  }

  high
}

fn Region.note(edit self, misfit: Shape) {
  claim @area == old @area and every plot: Plot {
    if @rules_out(plot) {
      (old self).rules_out(plot) or (@area.has_corner_of(plot) and shape_of(plot) == misfit)
    }
  }

  count = @misfits.size
  @misfits.retain(each => not misfit.fits_in(each))
  if @misfits.size < count { @times_bettered += 1 }
  @misfits.push(misfit)
}

// Drops whatever may not hold once the bases in `freed` have gone.
pub fn Region.forget(edit self, freed: Rectangle) {
  claim @area == old @area and every plot: Plot {
    if @rules_out(plot) { (old self).rules_out(plot) and freed.is_clear_of(plot) }
  }

  area = @area
  if not may_gain_room(area, largest_shape, freed) { return }
  @misfits.retain(shape => not may_gain_room(area, shape, freed))
  if not @halves.is_empty() {
    @halves[0].forget(freed)
    @halves[1].forget(freed)
  }
}

// Whether a plot of this shape can cover some of `freed`, if its north-west cell is in the area.
fn may_gain_room(area: Rectangle, shape: Shape, freed: Rectangle) -> Bool {
  freed.x < area.end_x + shape.width - 1
    and area.x < freed.end_x
    and freed.y < area.end_y + shape.height - 1
    and area.y < freed.end_y
}
