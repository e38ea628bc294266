// The holders' ids count from 1, and each was active before the one ahead of it.
fn settled(names: [Text]) -> List<Text> {
  holders = List.filled_by(names.size, i => Holder {
    standing: Standing { last_active_at: Moment.epoch() - 1h * i, is_resident: false, id: i + 1 },
    name: names[i],
  })

  settle(holders.reversed()).map(naming => naming.name)
}

test "the more recently active keeps a name, however it's typed" {
  expect settled(["Åsa", "Birch", "a\u{30a}SA"]) == ["Åsa", "Birch", "a\u{30a}SA#3"]
}

test "a new name is never one that somebody already has" {
  expect settled(["Ash", "Ash", "ash#2"]) == ["Ash", "Ash#2#2", "ash#2"]
}

type Tag = Int where 1 <= it <= 4

test "names end up different, and only duplicates change" (drawn: List<(Bool, Tag?)>) {
  before = drawn.map(((is_loud, tag)) => {
    stem = if is_loud { "ASH" } else { "ash" }
    if tag is some(number) { "{stem}#{number}" } else { "{stem}" }
  })

  after = settled(before)
  expect Set.of(after.map(name => name.lower_ascii())).size == before.size
  for i, name in before {
    is_duplicate = before[..i].any(earlier => earlier.equals_no_case_ascii(name))
    expect (after[i] != name) == is_duplicate
  }
}
