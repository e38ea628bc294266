// Settles the rest of the bases once one has found no free ground, by having less recently active
// clans make way.
part proofs/making_way

import ./grid { MapSize, Plot }
import ./ground { Ground }
import ./placement {
  Placement, Site, are_apart, are_ranked, has_no_free_ground, has_no_room, has_to_move, is_in_use,
  is_near_home, is_settled, stand_on,
}

type Board {
  map: MapSize,
  placements: List<Placement>,
  ground: Ground,

  // This only has the first `firm_count` bases, whose clans are at least as recently active as the
  // one whose turn it is. So what's free here is free, or can be cleared.
  firm: Ground,
  firm_count: Size,
}
  claim are_apart(@placements) and stand_on(@placements, @ground)
  claim @ground.map == @map and @firm.map == @map and @firm_count <= @placements.size
  claim every at: Int {
    @firm.taken.get(at) == if at < @firm_count { @ground.taken.get(at) } else { none }
  }

// The base at `stuck` is the first that found no free ground.
pub fn settle_from(
  stuck: Size,
  map: MapSize,
  take ground: Ground,
  placements: [Placement],
) -> List<Placement> {
  proved require are_ranked(placements) and are_apart(placements) and stand_on(placements, ground)
  proved require ground.map == map and has_reached(placements, stuck, map)
  proved require has_no_free_ground(placements, stuck, map)
  proved require every at, placed in placements { at >= stuck or placed.plot is not none }
  claim result.map(placed => placed.site) == placements.map(placed => placed.site)
  claim are_ranked(result) and are_apart(result) and has_no_free_ground(result, stuck, map)
  claim every at, placed in result {
    placed.is_whole_on(map)
      and is_settled(result, at, map)
      and (placed.plot is not none or has_no_room(result, at, map))
  }

  var board = Board { map, placements, ground, firm: Ground(map), firm_count: 0 }
  var start = stuck
  while start < placements.size {
    // Each round settles one level of activity, and nothing that's settled is disturbed again.
    invariant has_reached(board.placements, start, map)
    invariant are_final(board.placements, start, start, map)

    board.make_firm_through(start)
    board.take_turns(start)
    board.look_again(start)
    start = board.firm_count
  }

  take board.placements
}

// Adds each base whose clan was active as recently as that of the one at `start`.
fn Board.make_firm_through(edit self, start: Size) {
  proved require are_ranked(@placements) and @firm_count <= start < @placements.size
  claim @map == old @map and @placements == old @placements
  claim start < @firm_count and is_tier(@placements, start, @firm_count)

  activity = @placements[start].site.standing.last_active_at
  var end = start + 1
  while end < @placements.size and @placements[end].site.standing.last_active_at == activity {
    invariant start < end <= @placements.size
    invariant every at in start..end { @placements[at].site.standing.last_active_at == activity }

    end += 1
  }

  for at in @firm_count..end {
    invariant @firm.map == @map and every i: Int {
      @firm.taken.get(i) == if i < at { @ground.taken.get(i) } else { none }
    }

    if @placements[at].plot is some(plot) { @firm.occupy(at, plot) }
  }

  @firm_count = end
}

// Gives a turn to each firm base from `start` on.
fn Board.take_turns(edit self, start: Size) {
  proved require start < @firm_count and is_tier(@placements, start, @firm_count)
  proved require has_reached(@placements, start, @map)
  proved require are_final(@placements, start, start, @map)
  claim @continues(old self, start) and has_reached(@placements, @firm_count, @map)
  claim are_final(@placements, start, start, @map)

  for at in start..@firm_count {
    invariant @continues(old self, start) and has_reached(@placements, at, @map)

    spec before = @placements
    if @placements[at].plot is none { @come_home_or_move(at) }
    proof earlier_turns_stand(before, @placements, at, at + 1, @map)
    proof no_room_opens(before, @placements, at, start, start, @map)
  }
}

// A base that came home may have displaced an equal, and so left room for one that had found none.
fn Board.look_again(edit self, start: Size) {
  proved require start < @firm_count and is_tier(@placements, start, @firm_count)
  proved require has_reached(@placements, @firm_count, @map)
  proved require are_final(@placements, start, start, @map)
  claim @continues(old self, start) and has_reached(@placements, @firm_count, @map)
  claim are_final(@placements, @firm_count, @firm_count, @map)

  for at in start..@firm_count {
    invariant @continues(old self, start) and has_reached(@placements, @firm_count, @map)
    invariant are_final(@placements, at, @firm_count, @map)

    spec before = @placements
    if @placements[at].plot is none { @move(at) }
    proof earlier_turns_stand(before, @placements, at, @firm_count, @map)
    proof no_room_opens(before, @placements, at, at, @firm_count, @map)
  }
}

// The base that it lost its home to may have had to make way since.
fn Board.come_home_or_move(edit self, at: Size) {
  proved require @is_ready_for(at)
  claim @map == old @map and @firm_count == old @firm_count
  claim only_displaces(old @placements, @placements, at, at + 1)
  claim is_settled(@placements, at, @map)

  home = @placements[at].site.home
  if home.is_on(@map) and @firm.bases_on(home).all(other => other > at) {
    @clear(home)
    @place(at, home)
  } else {
    @move(at)
  }
}

// Leaves the base with no place if clans that were active as recently leave no room.
fn Board.move(edit self, at: Size) {
  proved require @is_ready_for(at) and has_to_move(@placements, at, @map)
  claim @map == old @map and @firm_count == old @firm_count
  claim only_displaces(old @placements, @placements, at, @firm_count)
  claim is_settled(@placements, at, @map)
  claim @placements[at].plot is not none or has_no_room(@placements, at, @map)

  home = @placements[at].site.home
  if @ground.nearest_free(home) is some(plot) {
    @place(at, plot)
  } else if @firm.nearest_free(home) is some(plot) {
    @clear(plot)
    @place(at, plot)
  }

  proof used_ground_stays_in_use(old @placements, @placements, at, @firm_count, @map)
}

fn Board.clear(edit self, plot: Plot) {
  proved require plot.is_on(@map)
  claim @map == old @map and @firm_count == old @firm_count
  claim has_same_sites(old @placements, @placements) and every at, placed in old @placements {
    @placements[at].plot == if placed.is_on(plot) { none } else { placed.plot }
  }

  _ = @firm.clear(plot)
  displaced = @ground.clear(plot)
  for done, base in displaced {
    invariant has_same_sites(old @placements, @placements) and every at, placed in old @placements {
      @placements[at].plot == if displaced[..done].has(at) { none } else { placed.plot }
    }

    @placements[base].plot = none
  }
}

fn Board.place(edit self, at: Size, plot: Plot) {
  proved require at < @firm_count and every other in @placements { not other.is_on(plot) }
  proved require plot.is_on(@map) and plot.has_size_of(@placements[at].site.home)
  claim @map == old @map and @firm_count == old @firm_count
  claim only_sets(old @placements, @placements, at, plot)

  @placements[at].plot = plot
  @ground.occupy(at, plot)
  @firm.occupy(at, plot)
}
