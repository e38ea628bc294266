// A map's free ground, and the search for the nearest place that a base fits. The cost goes with
// the number of bases, and not with their size or the map's.
//
// Ground keeps two trees, each of which cuts the map in half again and again:
// - Tiles (src/tiles) say which bases stand where. One is cut when many bases stand on it.
// - Regions (src/search) remember which shapes found no room. One is cut when a search comes to it
//   and it's too crowded or too wide to search whole.
//
// They can't be one tree, because they're cut for different reasons and divide different things. A
// base is in every tile that it covers. A plot is only in the region that has its north-west cell,
// and may be blocked by a base in the next one.
//
// So a search has three layers:
// 1. `Ground.nearest_free` is what callers use.
// 2. `Region.search` goes through the regions, with the nearer half first. It skips any that are
//    too far away to beat what it has found, or are known to have no room.
// 3. `Tile.search_around_bases` searches each of the others, by stepping around the bases there.
import ./grid { MapSize, Plot }
import ./rectangles { Rectangle }
import ./distance { is_as_near }
import ./search { Region }
import ./tiles { Lot, Tile }

// Each base's plot, by a number that the caller gives it.
type Taken = Map<Int, Plot>

spec fn is_free(plot: Plot, map: MapSize, taken: Taken) -> Bool {
  plot.is_on(map)
    and every base: Int { not (taken.get(base) is some(held) and held.overlaps(plot)) }
}

fn whole(map: MapSize) -> Rectangle {
  Rectangle { x: 0, y: 0, end_x: map.width, end_y: map.height }
}

spec fn lists_bases(tile: Tile, taken: Taken) -> Bool {
  (every lot: Lot {
    if tile.has(lot) { taken.get(lot.base) == some(lot.plot) }
  })
    and every base: Int {
      if taken.get(base) is some(plot) { tile.has(Lot { base, plot }) }
    }
}

pub type Ground { pub readonly map: MapSize, pub readonly taken: Taken, tile: Tile, region: Region }
  claim @tile.area == whole(@map) and @region.area == whole(@map)
  claim lists_bases(@tile, @taken) and @region.is_true_of(@tile)
  claim every base: Int {
    if @taken.get(base) is some(plot) { plot.is_on(@map) }
  }

pub fn Ground.new(map: MapSize) -> Ground {
  claim result.map == map and result.taken.is_empty()

  Ground { map, taken: Map(), tile: Tile(whole(map)), region: Region(whole(map)) }
}

pub fn Ground.has_room_for(self, plot: Plot) -> Bool {
  claim result == is_free(plot, @map, @taken)

  plot.is_on(@map) and @tile.obstacle(plot, plot.x, plot.y) is none
}

// Returns the bases that stand on some of the plot. One may be listed several times.
pub fn Ground.bases_on(self, plot: Plot) -> List<Int> {
  require plot.is_on(@map)
  claim every base: Int {
    result.has(base) == (@taken.get(base) is some(held) and held.overlaps(plot))
  }

  @lots_on(plot).map(lot => lot.base)
}

fn Ground.lots_on(self, plot: Plot) -> List<Lot> {
  require plot.is_on(@map)
  claim every lot in result {
    @taken.get(lot.base) == some(lot.plot) and lot.plot.overlaps(plot)
  }

  claim every base: Int {
    if @taken.get(base) is some(held) and held.overlaps(plot) {
      result.has(Lot { base, plot: held })
    }
  }

  @tile.lots_on(plot)
}

// Whether the base that stands on `home` could move to `plot`.
pub spec fn Ground.could_hold(self, home: Plot, plot: Plot) -> Bool {
  is_free(plot, @map, @taken) and plot.has_size_of(home)
}

pub fn Ground.occupy(edit self, base: Int, plot: Plot) {
  require plot.is_on(@map), not @taken.has(base)
  claim @map == old @map and every other: Int {
    @taken.get(other) == if other == base { some(plot) } else { (old @taken).get(other) }
  }

  @taken[base] = plot
  @tile.occupy(Lot { base, plot })
}

// Takes away each base that stands on some of the plot, and returns them as `bases_on` does.
pub fn Ground.clear(edit self, plot: Plot) -> List<Int> {
  require plot.is_on(@map)
  claim every base: Int {
    result.has(base) == ((old @taken).get(base) is some(held) and held.overlaps(plot))
  }

  claim @map == old @map and every base: Int {
    @taken.get(base) == if result.has(base) { none } else { (old @taken).get(base) }
  }

  gone = @lots_on(plot)
  bases = gone.map(lot => lot.base)
  for at, base in bases {
    invariant every other: Int {
      @taken.get(other) == if bases[..at].has(other) { none } else { (old @taken).get(other) }
    }

    _ = @taken.swap_remove(base)
  }

  freed = span_of(gone)
  @tile.clear(plot, freed)
  @region.forget(freed)
  bases
}

fn span_of(lots: [Lot]) -> Rectangle {
  claim every lot in lots { result.holds(lot.plot) }

  rectangles.enclosing(lots.map(lot => rectangles.of(lot.plot)))
}

// Returns the free plot of the same size that's nearest to `home` in a straight line, or none if
// the map has no room for one. A tie goes to the north, and then to the west.
pub fn Ground.nearest_free(edit self, home: Plot) -> Plot? {
  claim @map == old @map and identical(@taken, old @taken)
  claim if result is some(plot) { @could_hold(home, plot) }
  claim every other: Plot {
    if @could_hold(home, other) { is_as_near(result, other, home) }
  }

  @region.search(@tile, home)
}
