// Reads two worlds, has src/deciding work out what merging them would change, and looks up the
// items that go to storage. It writes nothing.
import server/db { Tx }
import ./access { Operator }
import ./bases { Base }
import ./changes { Affected, Change, Dismantling, Plan, StoredItem }
import ./characters { Character }
import ./clans { Clan }
import ./deciding { Pair, Sleeper, Survey }

pub fn plan(operator: Operator, edit tx: Tx, pair: Pair) -> Plan {
  // Apart from its items, the plan is just what was decided, so it keeps the same rules.
  claim if succeeds {
    any deciding.decide(decided_for, _) returned decision {
      decided_for == pair and result == Plan { ..decision, stored_items: result.stored_items }
    }
  }

  // The plan stores just the items that were found on those whom it shelves, and in the bases that
  // it dismantles. Finding them is only tested.
  claim if succeeds {
    any items_to_store(_, _, shelved, dismantled) returned found {
      shelved == result.shelved
        and dismantled == result.dismantled_bases
        and found == result.stored_items
    }
  }

  with_items(operator, edit tx, deciding.decide(pair, read_survey(operator, edit tx, pair)))
}

// These are the decisions of that same plan. Its items aren't read.
pub fn decisions_to_bind(operator: Operator, edit tx: Tx, pair: Pair) -> List<Change> {
  claim if succeeds {
    any deciding.decide(decided_for, _) returned decision {
      decided_for == pair and result == decision.decisions()
    }
  }

  deciding.decide(pair, read_survey(operator, edit tx, pair)).decisions()
}

// Plans all that follows from decisions that were made earlier, in the worlds as they are now.
pub fn plan_as_decided(operator: Operator, edit tx: Tx, pair: Pair, decided: [Change]) -> Plan {
  // Whatever has happened in the worlds, no decision is added, dropped or altered.
  claim if succeeds { result.decides_just(decided) }

  claim if succeeds {
    any deciding.follow(followed_for, _, given) returned followed {
      followed_for == pair
        and given == Plan.of_decisions(decided)
        and result == Plan { ..followed, stored_items: result.stored_items }
    }
  }

  claim if succeeds {
    any items_to_store(_, _, shelved, dismantled) returned found {
      shelved == result.shelved
        and dismantled == result.dismantled_bases
        and found == result.stored_items
    }
  }

  survey = read_survey(operator, edit tx, pair)
  with_items(operator, edit tx, deciding.follow(pair, survey, Plan.of_decisions(decided)))
}

fn with_items(operator: Operator, edit tx: Tx, take decided: Plan) -> Plan {
  stored_items = items_to_store(operator, edit tx, decided.shelved, decided.dismantled_bases)
  Plan { ..decided, stored_items }
}

fn read_survey(operator: Operator, edit tx: Tx, pair: Pair) -> Survey {
  ids = pair.ids()
  Survey {
    characters: tx.all<Character>(
      "select * from {access.characters(operator)} where world_id = any({ids}) order by id"
    ),
    clans: tx.all<Clan>(
      "select * from {access.clans(operator)} where world_id = any({ids}) order by id"
    ),
    bases: tx.all<Base>(
      "select * from {access.bases(operator)} where world_id = any({ids}) order by id"
    ),
    sleepers: read_sleepers(operator, edit tx, pair),
  }
}

fn read_sleepers(operator: Operator, edit tx: Tx, pair: Pair) -> List<Sleeper> {
  tx.all<Sleeper>("""
    select sleeper.account_id, sleeper.id as character_id, bed.base_id, bed.offset_x, bed.offset_y
    from {access.characters(operator)} sleeper
      join {access.beds(operator)} on bed.id = sleeper.bed_id
    where sleeper.world_id = any({pair.ids()}) order by sleeper.id
    """)
}

fn items_to_store(
  operator: Operator,
  edit tx: Tx,
  shelved: [Affected],
  dismantled: [Dismantling],
) -> List<StoredItem> {
  chest_ids = tx.all<Int>("""
    select id from {access.chests(operator)}
    where base_id = any({dismantled.map(each => each.base_id)})
    """)
  tx.all<StoredItem>("""
    select account_id, id as item_id, kind, quantity from {access.items(operator)}
    where chest_id = any({chest_ids})
      or character_id = any({shelved.map(each => each.character_id)})
    order by id
    """)
}
