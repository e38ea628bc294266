// Decides where each base of two worlds stands on one map.
import ./grid { MapSize, Plot }
import ./ground { Ground }
import ./making_way { has_reached }
import ./precedence { Standing }
import ./distance { is_as_near }

// A base, where it stands now. Its standing has its own id, and its clan's activity.
pub data Site { standing: Standing, clan_id: Int, home: Plot }

// `plot` is none if the map has no room for the base.
pub data Placement { site: Site, plot: Plot? }

pub spec fn Placement.stays(self) -> Bool { @plot == some(@site.home) }

pub spec fn Placement.is_on(self, plot: Plot) -> Bool {
  @plot is some(held) and held.overlaps(plot)
}

spec fn Placement.is_apart_from(self, other: Placement) -> Bool {
  not (@plot is some(ours) and other.plot is some(theirs) and ours.overlaps(theirs))
}

pub spec fn are_apart(placements: [Placement]) -> Bool {
  every i in 0..placements.size {
    every j in 0..i { placements[i].is_apart_from(placements[j]) }
  }
}

pub spec fn are_ranked(placements: [Placement]) -> Bool {
  every i in 0..placements.size {
    every j in 0..i {
      placements[j].site.standing.is_as_recent_as(placements[i].site.standing)
    }
  }
}

pub spec fn Placement.is_whole_on(self, map: MapSize) -> Bool {
  plot = @plot else return true
  plot.is_on(map) and plot.has_size_of(@site.home)
}

// ## What holds of any map

// Its home is off the map, or a base that's ahead of it is there.
pub spec fn has_to_move(placements: [Placement], at: Int, map: MapSize) -> Bool {
  home = placements.get(at)?.site.home else return false
  not home.is_on(map) or any i, other in placements { i < at and other.is_on(home) }
}

// A clan that was active as recently is on the plot, or it's the home of a base that's behind.
pub spec fn is_in_use(placements: [Placement], at: Int, plot: Plot) -> Bool {
  placed = placements.get(at) else return false
  any i, other in placements {
    (i < at and other.is_on(plot))
      or (i > at and other.site.home.overlaps(plot))
      or (i > at
        and other.is_on(plot)
        and other.site.standing.is_as_recent_as(placed.site.standing))
  }
}

// If it has moved, all nearer ground was in use.
pub spec fn is_near_home(placements: [Placement], at: Int, map: MapSize) -> Bool {
  placed = placements.get(at) else return false
  every plot: Plot {
    if placed.plot is not none and plot.is_on(map) and plot.has_size_of(placed.site.home) {
      is_as_near(placed.plot, plot, placed.site.home) or is_in_use(placements, at, plot)
    }
  }
}

pub spec fn is_settled(placements: [Placement], at: Int, map: MapSize) -> Bool {
  placed = placements.get(at) else return false
  placed.stays() or (has_to_move(placements, at, map) and is_near_home(placements, at, map))
}

pub spec fn has_no_free_ground(placements: [Placement], at: Int, map: MapSize) -> Bool {
  placed = placements.get(at) else return false
  has_to_move(placements, at, map) and every plot: Plot {
    if plot.is_on(map) and plot.has_size_of(placed.site.home) { is_in_use(placements, at, plot) }
  }
}

// Wherever it could go, a clan that was active as recently is there.
pub spec fn has_no_room(placements: [Placement], at: Int, map: MapSize) -> Bool {
  placed = placements.get(at) else return false
  every plot: Plot {
    if plot.is_on(map) and plot.has_size_of(placed.site.home) {
      any other in placements {
        other.is_on(plot) and other.site.standing.is_as_recent_as(placed.site.standing)
      }
    }
  }
}

// ## What holds while there's free ground

spec fn Placement.keeps_ground_from(self, loser: Site) -> Bool {
  @stays() and @site.home.overlaps(loser.home) and @site.standing.is_as_recent_as(loser.standing)
}

spec fn are_fair(placements: [Placement], map: MapSize) -> Bool {
  every placed in placements {
    placed.stays()
      or not placed.site.home.is_on(map)
      or any winner in placements { winner.keeps_ground_from(placed.site) }
  }
}

// Whether this base is on some of `plot`, and has a better right to it than one that has to move.
spec fn Placement.blocks(self, plot: Plot, mover: Site) -> Bool {
  @is_on(plot) and (@stays() or @site.standing.is_as_recent_as(mover.standing))
}

spec fn has_nearest_ground(placements: [Placement], at: Int, map: MapSize) -> Bool {
  placed = placements.get(at) else return false
  every plot: Plot {
    if plot.is_on(map) and plot.has_size_of(placed.site.home) {
      is_as_near(placed.plot, plot, placed.site.home)
        or any i, other in placements { i != at and other.blocks(plot, placed.site) }
    }
  }
}

pub spec fn displaces_nobody(placements: [Placement], map: MapSize) -> Bool {
  are_fair(placements, map)
    and every at, placed in placements { placed.stays() or has_nearest_ground(placements, at, map) }
}

// ## Settling

// All that `settle` claims about where the bases stand.
pub spec fn is_settlement(placements: [Placement], map: MapSize) -> Bool {
  are_ranked(placements)
    and are_apart(placements)
    and (every at, placed in placements {
      placed.is_whole_on(map)
        and is_settled(placements, at, map)
        and (placed.plot is not none or has_no_room(placements, at, map))
    })
    and (displaces_nobody(placements, map)
      or any at in 0..placements.size { has_no_free_ground(placements, at, map) })
}

// The ground knows each base by its place in the list.
pub spec fn stand_on(placements: [Placement], ground: Ground) -> Bool {
  (every at, placed in placements {
    placed.is_whole_on(ground.map) and ground.taken.get(at) == placed.plot
  }) and every at: Int { ground.taken.get(at) is none or 0 <= at < placements.size }
}

// Returns the placements in order of precedence.
pub fn settle(map: MapSize, sites: [Site]) -> List<Placement> {
  // Each base has one placement.
  claim is_permutation(result.map(placed => placed.site), sites)
  claim is_settlement(result, map)

  var ground = Ground(map)

  // Every base that can stay is placed before any is moved, so that a move goes around them.
  var placements = keep_homes(edit ground, sites.sorted_by(site => site.standing.rank()))
  stuck = move_to_free_ground(edit ground, edit placements) else return placements
  making_way.settle_from(stuck, map, ground, placements)
}

spec fn stay_or_have_to_move(placements: [Placement], map: MapSize) -> Bool {
  every at, placed in placements { placed.stays() or has_to_move(placements, at, map) }
}

fn keep_homes(edit ground: Ground, ranked: [Site]) -> List<Placement> {
  proved require ground.taken.is_empty()
  proved require every i in 0..ranked.size {
    every j in 0..i { ranked[j].standing.is_as_recent_as(ranked[i].standing) }
  }

  claim result.map(placed => placed.site) == ranked and ground.map == old ground.map
  claim are_apart(result) and stand_on(result, ground) and are_fair(result, ground.map)
  claim stay_or_have_to_move(result, ground.map)
  claim every placed in result { placed.stays() or placed.plot is none }

  var placements = List<Placement>()
  for at, site in ranked {
    invariant are_apart(placements) and stand_on(placements, ground)
    invariant stay_or_have_to_move(placements, ground.map)
    invariant every placed in placements { placed.stays() or placed.plot is none }

    if ground.has_room_for(site.home) {
      ground.occupy(at, site.home)
      placements.push(Placement { site, plot: site.home })
    } else {
      placements.push(Placement { site, plot: none })
    }
  }

  placements
}

spec fn only_fills_in(before: [Placement], after: [Placement]) -> Bool {
  after.size == before.size and every i, placed in before {
    after[i].site == placed.site and (placed.plot is none or after[i].plot == placed.plot)
  }
}

// Stops at the first base that finds none, and returns its place in the list.
fn move_to_free_ground(edit ground: Ground, edit placements: [Placement]) -> Size? {
  proved require are_ranked(placements) and are_apart(placements) and stand_on(placements, ground)
  proved require stay_or_have_to_move(placements, ground.map)
  proved require every placed in placements { placed.stays() or placed.plot is none }

  claim are_apart(placements) and stand_on(placements, ground) and ground.map == old ground.map
  claim only_fills_in(old placements, placements)
  claim has_reached(placements, result else placements.size, ground.map)
  claim if result is some(stuck) { has_no_free_ground(placements, stuck, ground.map) }
  claim every at, placed in placements {
    if at < (result else placements.size) {
      placed.plot is not none and (placed.stays() or has_nearest_ground(placements, at, ground.map))
    }
  }

  for at in 0..placements.size {
    invariant are_apart(placements) and stand_on(placements, ground)
    invariant only_fills_in(old placements, placements) and ground.map == old ground.map
    invariant stay_or_have_to_move(placements, ground.map)
    invariant has_reached(placements, at, ground.map)
    invariant every i in 0..at {
      placements[i].plot is not none
        and (placements[i].stays() or has_nearest_ground(placements, i, ground.map))
    }

    if placements[at].plot is none {
      plot = ground.nearest_free(placements[at].site.home) else return at
      ground.occupy(at, plot)
      placements[at].plot = plot
    }
  }

  none
}
