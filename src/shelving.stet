// Chooses which characters stay in play when an account has more than a world's limit.
import ./precedence { Standing }

pub data Candidate { standing: Standing, account_id: Int }
pub data Roster { in_play: List<Candidate> = [], shelved: List<Candidate> = [] }

pub fn settle(limit: Int, candidates: [Candidate]) -> Roster {
  require limit >= 0

  var roster = Roster {}, counts = Map<Int, Int>()
  for candidate in candidates.sorted_by(each => each.standing.rank()) {
    count = counts.get(candidate.account_id) else 0
    if count < limit {
      counts[candidate.account_id] = count + 1
      roster.in_play.push(candidate)
    } else {
      roster.shelved.push(candidate)
    }
  }

  roster
}
