// Choosing whom to suggest as a partner.
import time { Date }
import ./reading { Progress }

pub const suggestion_count = 3

pub data Candidate { key id: Text, name: Text, progress: Progress }

// `days_later` is negative for a candidate who is likely to finish first.
pub data Suggestion { candidate: Candidate, days_later: Int }

// The candidates whose estimated dates are nearest to `my_date`, nearest first. Ties keep their
// order.
pub fn suggest(my_date: Date, candidates: [Candidate]) -> List<Suggestion> {
  nearest(candidates.filter_map(candidate => {
    their_date = try candidate.progress.outlook.due_date()
    Suggestion { candidate, days_later: time.days_between(my_date, their_date) }
  }))
}

fn nearest(all: [Suggestion]) -> List<Suggestion> {
  claim result.size == min(all.size, suggestion_count)
  claim every chosen in result { all.has(chosen) }
  claim every i in 1..result.size { result[i - 1].days_later.abs() <= result[i].days_later.abs() }

  // Nobody is passed over for someone whose date is further away.
  claim every other in all {
    result.has(other)
      or every chosen in result { chosen.days_later.abs() <= other.days_later.abs() }
  }

  var ranked = all.sorted_by(it => it.days_later.abs())
  ranked.truncate(suggestion_count)
  ranked
}
