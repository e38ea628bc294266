// Settles duplicate names, among characters or among clans.
import unicode { name_key }
import ./precedence { Standing }

pub data Holder { standing: Standing, name: Text }

// `name` is what the holder is called after the merger.
pub data Naming { holder: Holder, name: Text }

spec fn are_distinct(namings: [Naming]) -> Bool {
  every i in 0..namings.size {
    every j in 0..i { name_key(namings[i].name) != name_key(namings[j].name) }
  }
}

spec fn Naming.is_unchanged(self) -> Bool { @name == @holder.name }

spec fn Naming.keeps_name_from(self, loser: Holder) -> Bool {
  @is_unchanged()
    and name_key(@name) == name_key(loser.name)
    and @holder.standing.is_as_recent_as(loser.standing)
}

spec fn are_fair(namings: [Naming]) -> Bool {
  every naming in namings {
    naming.is_unchanged() or any winner in namings { winner.keeps_name_from(naming.holder) }
  }
}

// Returns the namings in order of precedence. Whoever loses a name gets their id added to it, as in
// "Ash#17", and again if somebody already has that.
pub fn settle(holders: [Holder]) -> List<Naming> {
  claim is_permutation(result.map(naming => naming.holder), holders)
  claim are_distinct(result)

  // A name is only lost to somebody who already had it, and was active as recently.
  claim are_fair(result)

  ranked = holders.sorted_by(holder => holder.standing.rank())
  held_before = Set.of(ranked.map(holder => name_key(holder.name)))
  var namings = List<Naming>(), given = Set<Text>()
  for at, holder in ranked {
    invariant namings.map(naming => naming.holder) == ranked[..at]
    invariant are_distinct(namings) and are_fair(namings)
    invariant every naming in namings { given.has(name_key(naming.name)) }
    invariant every key: Text {
      if given.has(key) and held_before.has(key) {
        any naming in namings { naming.is_unchanged() and name_key(naming.name) == key }
      }
    }

    name = available_name(holder, held_before, given)
    prove every naming in namings { naming.holder.standing.is_as_recent_as(holder.standing) }
    prove name == holder.name or any winner in namings { winner.keeps_name_from(holder) }
    given.add(name_key(name))
    namings.push(Naming { holder, name })
  }

  namings
}

fn available_name(holder: Holder, held_before: Set<Text>, given: Set<Text>) -> Text {
  claim not given.has(name_key(result))
  claim if given.has(name_key(holder.name)) {
    not held_before.has(name_key(result))
  } else {
    result == holder.name
  }

  var name = holder.name
  if not given.has(name_key(name)) { return name }
  loop {
    name += "#{holder.standing.id}"
    key = name_key(name)
    if not given.has(key) and not held_before.has(key) { return name }
  }
}
