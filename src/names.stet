// Settles duplicate names, among characters or among clans.
import unicode { name_key }
import ./precedence { Standing }

pub data Holder { standing: Standing, name: Text }

// `name` is what the holder is called after the merger.
pub data Naming { holder: Holder, name: Text }

// Returns the namings in order of precedence. Whoever loses a name gets their id added to it, as in
// "Ash#17", and again if somebody already has that.
pub fn settle(holders: [Holder]) -> List<Naming> {
  claim result.size == holders.size
  claim every i in 0..result.size {
    every j in 0..i { name_key(result[i].name) != name_key(result[j].name) }
  }

  held_before = Set.of(holders.map(holder => name_key(holder.name)))
  var namings = List<Naming>(), given = Set<Text>()
  for holder in holders.sorted_by(each => each.standing.rank()) {
    invariant every naming in namings { given.has(name_key(naming.name)) }
    invariant every i in 0..namings.size {
      every j in 0..i { name_key(namings[i].name) != name_key(namings[j].name) }
    }

    name = available_name(holder, held_before, given)
    given.add(name_key(name))
    namings.push(Naming { holder, name })
  }

  namings
}

fn available_name(holder: Holder, held_before: Set<Text>, given: Set<Text>) -> Text {
  claim not given.has(name_key(result))

  var name = holder.name
  if not given.has(name_key(name)) { return name }
  loop {
    name += "#{holder.standing.id}"
    key = name_key(name)
    if not given.has(key) and not held_before.has(key) { return name }
  }
}
