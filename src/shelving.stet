// Chooses which characters stay in play when an account has more than a world's limit.
import ./precedence { Standing }

pub data Candidate { standing: Standing, account_id: Int }
pub data Roster { in_play: List<Candidate> = [], shelved: List<Candidate> = [] }

spec fn Roster.places_used(self, account_id: Int) -> Int {
  @in_play.count(each => each.account_id == account_id)
}

pub fn settle(limit: Int, candidates: [Candidate]) -> Roster {
  require limit >= 0
  claim result.in_play.size + result.shelved.size == candidates.size
  claim every account_id: Int { result.places_used(account_id) <= limit }

  // Nobody is shelved while their account has room.
  claim every each in result.shelved { result.places_used(each.account_id) == limit }

  var roster = Roster {}, counts = Map<Int, Int>()
  for candidate in candidates.sorted_by(each => each.standing.rank()) {
    invariant every id: Int { roster.places_used(id) == (counts.get(id) else 0) <= limit }
    invariant every each in roster.shelved { roster.places_used(each.account_id) == limit }

    count = counts.get(candidate.account_id) else 0
    if count < limit {
      counts[candidate.account_id] = count + 1
      roster.in_play.push(candidate)
    } else {
      roster.shelved.push(candidate)
    }
  }

  roster
}
