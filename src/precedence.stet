// The one order that settles every clash in a merger: over ground, over a name, and over an
// account's places for characters.

pub data Standing {
  last_active_at: Moment?,  // This is none for a clan with no members.
  is_resident: Bool,        // Whether it's in the world that stays open.
  id: Int,
}

// Whoever has the lowest rank wins. That's the most recently active, then the resident, and then
// the one that was added first.
pub fn Standing.rank(self) -> (Bool, Int, Bool, Int) {
  time = @last_active_at else return (true, 0, not @is_resident, @id)
  (false, -time.micros(), not @is_resident, @id)
}

// A clan with no members counts as less recently active than any that has one.
pub spec fn Standing.is_as_recent_as(self, other: Standing) -> Bool {
  theirs = other.last_active_at else return true
  @last_active_at is some(ours) and ours >= theirs
}

test "activity counts first, then residence, then age" {
  (earlier, later) = (Moment.epoch(), Moment.epoch() + 1us)
  in_order = [
    Standing { last_active_at: later, is_resident: false, id: 6 },
    Standing { last_active_at: earlier, is_resident: true, id: 5 },
    Standing { last_active_at: earlier, is_resident: false, id: 3 },
    Standing { last_active_at: earlier, is_resident: false, id: 4 },
    Standing { last_active_at: none, is_resident: true, id: 2 },
    Standing { last_active_at: none, is_resident: false, id: 1 },
  ]
  expect in_order.reversed().sorted_by(standing => standing.rank()) == in_order
}
