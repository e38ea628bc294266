// These describe a board that's partly settled, and show that a later turn undoes no earlier one.
part of making_way

// Each base from `first` on is at home, or has no place yet.
spec fn are_waiting(placements: [Placement], first: Int) -> Bool {
  every at, placed in placements { at < first or placed.stays() or placed.plot is none }
}

// The bases before `turn` have had theirs.
pub spec fn has_reached(placements: [Placement], turn: Int, map: MapSize) -> Bool {
  are_waiting(placements, turn)
    and every at in 0..placements.size { at >= turn or is_settled(placements, at, map) }
}

// The bases from `first` on all belong to less recently active clans than this one's.
spec fn outranks_all_from(placements: [Placement], first: Int, site: Site) -> Bool {
  every at, other in placements {
    at < first or not other.site.standing.is_as_recent_as(site.standing)
  }
}

// The bases from `start` up to `end` belong to equally active clans, and no later one does.
spec fn is_tier(placements: [Placement], start: Int, end: Int) -> Bool {
  every at, placed in placements {
    if start <= at < end {
      outranks_all_from(placements, end, placed.site) and every i, other in placements {
        i >= end or other.site.standing.is_as_recent_as(placed.site.standing)
      }
    }
  }
}

// Each base before `done` has a place, or else has no room, whatever those from `first` on do.
spec fn are_final(placements: [Placement], done: Int, first: Int, map: MapSize) -> Bool {
  every at, placed in placements {
    if at < done and placed.plot is none {
      has_no_room(placements, at, map) and outranks_all_from(placements, first, placed.site)
    }
  }
}

spec fn has_same_sites(before: [Placement], after: [Placement]) -> Bool {
  after.size == before.size and every at, placed in before { after[at].site == placed.site }
}

spec fn only_sets(before: [Placement], after: [Placement], changed: Int, plot: Plot?) -> Bool {
  has_same_sites(before, after) and every at, placed in before {
    after[at].plot == if at == changed { plot } else { placed.plot }
  }
}

// The base at `at` has no place, and only the firm bases' clans were active as recently as its own.
spec fn Board.is_ready_for(self, at: Size) -> Bool {
  at < @firm_count <= @placements.size
    and @placements[at].plot is none
    and is_tier(@placements, at, @firm_count)
    and are_waiting(@placements, @firm_count)
}

// What's unchanged while the firm bases from `start` on are settled.
spec fn Board.continues(self, earlier: Board, start: Int) -> Bool {
  @map == earlier.map
    and @firm_count == earlier.firm_count
    and has_same_sites(earlier.placements, @placements)
    and is_tier(@placements, start, @firm_count)
    and every at in 0..=start {
      if has_no_free_ground(earlier.placements, at, @map) {
        has_no_free_ground(@placements, at, @map)
      }
    }
}

// No base before `first` has lost its ground, and none but the one at `mover` has gained any.
spec fn only_displaces(before: [Placement], after: [Placement], mover: Int, first: Int) -> Bool {
  has_same_sites(before, after) and every at, placed in before {
    after[at].plot == placed.plot
      or (at == mover and placed.plot is none)
      or (at >= first and after[at].plot is none)
  }
}

spec fn stays_in_use(before: [Placement], after: [Placement], end: Int, map: MapSize) -> Bool {
  every at in 0..end {
    (if has_to_move(before, at, map) { has_to_move(after, at, map) }) and every plot: Plot {
      if is_in_use(before, at, plot) { is_in_use(after, at, plot) }
    }
  }
}

proof fn used_ground_stays_in_use(
  before: [Placement],
  after: [Placement],
  mover: Int,
  first: Int,
  map: MapSize,
) {
  require only_displaces(before, after, mover, first), are_waiting(before, first)
  claim stays_in_use(before, after, first, map)
}

proof fn earlier_turns_stand(
  before: [Placement],
  after: [Placement],
  mover: Int,
  first: Int,
  map: MapSize,
) {
  require only_displaces(before, after, mover, first), are_waiting(before, first)
  claim every at in 0..first {
    if at != mover and is_settled(before, at, map) { is_settled(after, at, map) }
  }

  claim every at in 0..first {
    if has_no_free_ground(before, at, map) { has_no_free_ground(after, at, map) }
  }
}

proof fn no_room_opens(
  before: [Placement],
  after: [Placement],
  mover: Int,
  done: Int,
  first: Int,
  map: MapSize,
) {
  require only_displaces(before, after, mover, first), are_final(before, done, first, map)
  require done <= first
  claim are_final(after, done, first, map)
}
