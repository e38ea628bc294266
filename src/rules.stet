// What a merger's plan has to be like, in terms of the rows that were read. These are proved of
// deciding.decide, and none of them runs.
import ./changes { Affected }
import ./characters { Character }

spec fn is_about(entry: Affected, character: Character) -> Bool {
  entry.character_id == character.id and entry.account_id == character.account_id
}

pub spec fn lists_character(list: [Affected], id: Int) -> Bool {
  any each in list { each.character_id == id }
}

// ## The shelf

// Each account is left with as many in play as it had, or else with exactly the limit.
pub spec fn shelves_just_the_excess(
  everyone: [Character],
  limit: Int,
  shelved: [Affected],
) -> Bool {
  every account_id: Int {
    in_play = everyone.count(each => each.account_id == account_id and not each.is_shelved)
    in_play - shelved.count(each => each.account_id == account_id) == min(in_play, limit)
  }
}

// Whoever is shelved was in play, and their account keeps nobody who was less recently active.
pub spec fn shelves_the_least_active(everyone: [Character], shelved: [Affected]) -> Bool {
  every entry in shelved {
    any loser in everyone {
      is_about(entry, loser)
        and not loser.is_shelved
        and keeps_nobody_behind(loser, everyone, shelved)
    }
  }
}

pub spec fn keeps_nobody_behind(
  loser: Character,
  everyone: [Character],
  shelved: [Affected],
) -> Bool {
  every other in everyone {
    if other.account_id == loser.account_id and other.last_active_at < loser.last_active_at {
      other.is_shelved or lists_character(shelved, other.id)
    }
  }
}
