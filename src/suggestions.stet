// Whom a reader could invite to read a book with them.
import server/backend { Now, ServerZone, User }
import ./access
import ./account
import ./calendar
import ./matching { Candidate, Suggestion }
import ./state { State }

// `others` is everyone else who could be invited, including those who have no estimated date.
pub data Company { suggested: List<Suggestion> = [], others: List<Candidate> = [] }

export query for_book(user: User, db: State, now: Now, zone: ServerZone, book_id: Text) -> Company {
  today = calendar.today(now, zone)
  mine = access.find_own_reading(db, user, book_id) else return Company {}
  candidates = access.readers_to_invite(db, user, book_id).map(((id, reading)) => {
    Candidate { id, name: account.name_of(db, id), progress: reading.progress(today) }
  })

  my_date = mine.outlook(today).due_date() else return Company { others: candidates }
  suggested = matching.suggest(my_date, candidates)
  others = candidates.filter(other => not suggested.any(it => it.candidate.id == other.id))
  Company { suggested, others }
}
