// Decides where each base of two worlds stands on one map.
import ./grid { MapSize, Plot }
import ./ground { Ground }
import ./precedence { Standing }
import ./distance { is_as_near }

// A base, where it stands now. Its standing has its own id, and its clan's activity.
pub data Site { standing: Standing, clan_id: Int, home: Plot }

// `plot` is none if the map has no room for the base.
pub data Placement { site: Site, plot: Plot? }

spec fn Placement.stays(self) -> Bool { @plot == some(@site.home) }

spec fn Placement.is_apart_from(self, other: Placement) -> Bool {
  not (@plot is some(ours) and other.plot is some(theirs) and ours.overlaps(theirs))
}

spec fn are_apart(placements: [Placement]) -> Bool {
  every i in 0..placements.size {
    every j in 0..i { placements[i].is_apart_from(placements[j]) }
  }
}

spec fn Placement.is_whole_on(self, map: MapSize) -> Bool {
  plot = @plot else return true
  plot.is_on(map) and plot.has_size_of(@site.home)
}

spec fn Placement.keeps_ground_from(self, loser: Site) -> Bool {
  @stays() and @site.home.overlaps(loser.home) and @site.standing.is_as_recent_as(loser.standing)
}

spec fn are_fair(placements: [Placement], map: MapSize) -> Bool {
  every placed in placements {
    placed.stays()
      or not placed.site.home.is_on(map)
      or any winner in placements { winner.keeps_ground_from(placed.site) }
  }
}

// Whether this base is on some of `plot`, and has a better right to it than one that has to move.
spec fn Placement.blocks(self, plot: Plot, mover: Site) -> Bool {
  @plot is some(held)
    and held.overlaps(plot)
    and (@stays() or @site.standing.is_as_recent_as(mover.standing))
}

spec fn has_nearest_ground(placements: [Placement], at: Int, map: MapSize) -> Bool {
  placed = placements.get(at) else return false
  every plot: Plot {
    if plot.is_on(map) and plot.has_size_of(placed.site.home) {
      is_as_near(placed.plot, plot, placed.site.home)
        or any i, other in placements { i != at and other.blocks(plot, placed.site) }
    }
  }
}

// All that `settle` claims about where the bases stand.
pub spec fn is_settlement(placements: [Placement], map: MapSize) -> Bool {
  are_apart(placements) and are_fair(placements, map) and every at, placed in placements {
    placed.is_whole_on(map) and (placed.stays() or has_nearest_ground(placements, at, map))
  }
}

// The ground knows each base by its place in the list.
spec fn stand_on(placements: [Placement], ground: Ground) -> Bool {
  (every at, placed in placements {
    placed.is_whole_on(ground.map) and ground.taken.get(at) == placed.plot
  }) and every at: Int { ground.taken.get(at) is none or 0 <= at < placements.size }
}

// Returns the placements in order of precedence.
pub fn settle(map: MapSize, sites: [Site]) -> List<Placement> {
  // Each base has one placement.
  claim is_permutation(result.map(placed => placed.site), sites)

  // No two overlap, and each is on the map at its full size.
  claim are_apart(result)
  claim every placed in result { placed.is_whole_on(map) }

  // A base on the map only gives way to one that stays, and whose clan was active as recently.
  claim are_fair(result, map)

  // A base that can't stay gets the nearest ground that's left by those that stay and those whose
  // clan was active as recently. It's only dismantled if they leave none.
  claim every at, placed in result { placed.stays() or has_nearest_ground(result, at, map) }

  var ground = Ground(map)

  // Every base that can stay is placed before any is moved, so that a move never displaces anyone.
  var placements = keep_homes(edit ground, sites.sorted_by(site => site.standing.rank()))
  move_displaced(edit ground, edit placements)
  placements
}

fn keep_homes(edit ground: Ground, ranked: [Site]) -> List<Placement> {
  proved require ground.taken.is_empty()
  proved require every i in 0..ranked.size {
    every j in 0..i { ranked[j].standing.is_as_recent_as(ranked[i].standing) }
  }

  claim result.map(placed => placed.site) == ranked and ground.map == old ground.map
  claim are_apart(result) and stand_on(result, ground) and are_fair(result, ground.map)
  claim every placed in result { placed.stays() or placed.plot is none }

  var placements = List<Placement>()
  for at, site in ranked {
    invariant are_apart(placements) and stand_on(placements, ground)
    invariant every placed in placements { placed.stays() or placed.plot is none }

    if ground.has_room_for(site.home) {
      ground.occupy(at, site.home)
      placements.push(Placement { site, plot: site.home })
    } else {
      placements.push(Placement { site, plot: none })
    }
  }

  placements
}

spec fn only_fills_in(before: [Placement], after: [Placement]) -> Bool {
  after.size == before.size and every i, placed in before {
    after[i].site == placed.site and (placed.plot is none or after[i].plot == placed.plot)
  }
}

fn move_displaced(edit ground: Ground, edit placements: [Placement]) {
  proved require are_apart(placements) and stand_on(placements, ground)
  proved require every placed in placements { placed.stays() or placed.plot is none }
  proved require every i in 0..placements.size {
    every j in 0..i {
      placements[j].site.standing.is_as_recent_as(placements[i].site.standing)
    }
  }

  claim are_apart(placements) and stand_on(placements, ground) and ground.map == old ground.map
  claim only_fills_in(old placements, placements)
  claim every at, placed in placements {
    placed.stays() or has_nearest_ground(placements, at, ground.map)
  }

  for at, edit placement in placements {
    invariant are_apart(placements) and stand_on(placements, ground)
    invariant ground.map == old ground.map
    invariant every i in 0..at {
      placements[i].stays() or has_nearest_ground(placements, i, ground.map)
    }

    if placement.plot is none and ground.nearest_free(placement.site.home) is some(plot) {
      ground.occupy(at, plot)
      placement.plot = plot
    }
  }
}
