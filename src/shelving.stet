// Chooses which characters stay in play when an account has more than a world's limit.
import ./precedence { Standing }

pub data Candidate { standing: Standing, account_id: Int }
pub data Roster { in_play: List<Candidate> = [], shelved: List<Candidate> = [] }

spec fn Roster.places_used(self, account_id: Int) -> Int {
  @in_play.count(each => each.account_id == account_id)
}

spec fn Roster.is_fair(self, limit: Int) -> Bool {
  every loser in @shelved {
    @places_used(loser.account_id) == limit and every kept in @in_play {
      if kept.account_id == loser.account_id { kept.standing.is_as_recent_as(loser.standing) }
    }
  }
}

pub fn settle(limit: Int, candidates: [Candidate]) -> Roster {
  require limit >= 0
  claim is_permutation(result.in_play + result.shelved, candidates)
  claim every account_id: Int { result.places_used(account_id) <= limit }

  // A character is only shelved if their account is full of others who were active as recently.
  claim result.is_fair(limit)

  ranked = candidates.sorted_by(candidate => candidate.standing.rank())
  var roster = Roster {}, counts = Map<Int, Int>()
  for at, candidate in ranked {
    invariant is_permutation(roster.in_play + roster.shelved, ranked[..at])
    invariant every id: Int { roster.places_used(id) == (counts.get(id) else 0) <= limit }
    invariant every kept in roster.in_play { ranked[..at].has(kept) }
    invariant roster.is_fair(limit)

    count = counts.get(candidate.account_id) else 0
    if count < limit {
      counts[candidate.account_id] = count + 1
      roster.in_play.push(candidate)
    } else {
      roster.shelved.push(candidate)
    }
  }

  roster
}
