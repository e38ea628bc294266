type Few = Int where 1 <= it <= 3

test "each account keeps its most recently active characters, up to the limit" (
  limit: Few,
  drawn: List<(Few, Few)>,
) {
  candidates = List.filled_by(drawn.size, id => {
    (account_id, hour) = drawn[id]
    last_active_at = Moment.epoch() + 1h * hour
    Candidate { standing: Standing { last_active_at, is_resident: true, id }, account_id }
  })

  roster = settle(limit, candidates)
  expect roster.in_play.size + roster.shelved.size == candidates.size
  for id, (account_id, hour) in drawn {
    ahead = drawn.count(other => other.0 == account_id and other.1 > hour)
      + drawn[..id].count(other => other == drawn[id])
    expect if ahead < limit {
      roster.in_play.has(candidates[id])
    } else {
      roster.shelved.has(candidates[id])
    }
  }
}
