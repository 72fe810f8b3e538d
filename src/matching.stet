// Choosing whom to suggest as a partner.
import time { Date }
import ./reading { Progress }

pub const suggestion_count = 3

pub data Candidate { key id: Text, name: Text, progress: Progress }

// `days_later` is negative for a candidate who is likely to finish first.
pub data Suggestion { candidate: Candidate, days_later: Int }

// The candidates whose estimated dates are nearest to `my_date`, nearest first. Ties keep their
// order.
pub fn suggest(my_date: Date, candidates: [Candidate]) -> List<Suggestion> {
  // There are three different readers, if that many have an estimate.
  claim result.size == min(candidates.count(it => it.progress.outlook is :due(_)), 3)
  claim if candidates.all_distinct(it => it.id) { result.all_distinct(it => it.candidate.id) }

  // Each has an estimate, and their gap is the real one between the two dates.
  claim every chosen in result {
    candidates.has(chosen.candidate)
      and chosen.candidate.progress.outlook is :due(date)
      and chosen.days_later == date.day_number() - my_date.day_number()
  }

  claim every i in 1..result.size { result[i - 1].days_later.abs() <= result[i].days_later.abs() }

  // Nobody is passed over for someone whose date is further away, or for an empty place.
  claim every other in candidates {
    if other.progress.outlook is :due(date) and not result.any(it => it.candidate.id == other.id) {
      result.size == 3 and every chosen in result {
        chosen.days_later.abs() <= (date.day_number() - my_date.day_number()).abs()
      }
    }
  }

  nearest(candidates.filter_map(candidate => {
    their_date = try candidate.progress.outlook.due_date()
    Suggestion { candidate, days_later: time.days_between(my_date, their_date) }
  }))
}

fn nearest(all: [Suggestion]) -> List<Suggestion> {
  claim result.size == min(all.size, suggestion_count)
  claim every chosen in result { all.has(chosen) }
  claim if all.all_distinct(it => it.candidate.id) { result.all_distinct(it => it.candidate.id) }
  claim every i in 1..result.size { result[i - 1].days_later.abs() <= result[i].days_later.abs() }

  // Nobody is passed over for someone whose date is further away.
  claim every other in all {
    result.has(other)
      or (result.size == suggestion_count
        and every chosen in result { chosen.days_later.abs() <= other.days_later.abs() })
  }

  var ranked = all.sorted_by(it => it.days_later.abs())
  ranked.truncate(suggestion_count)
  ranked
}
