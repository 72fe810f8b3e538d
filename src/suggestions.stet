// Whom a reader could invite to read a book with them.
import time { Date }
import server/backend { Now, ServerZone, User }
import ./access
import ./account
import ./calendar
import ./matching { Candidate, Suggestion }
import ./promises
import ./reading { has_stopped_reading }
import ./state { State }

// `others` is everyone else who could be invited, including those who have no estimated date, and
// those whom the user has turned down or left.
pub data Company { suggested: List<Suggestion> = [], others: List<Candidate> = [] }

export query for_book(user: User, db: State, now: Now, zone: ServerZone, book_id: Text) -> Company {
  spec day = calendar.today(now, zone)

  // Each reader who is suggested is a different one that the user may invite. Both have an
  // estimate, and the gap that's shown is the one between their dates.
  claim succeeds
    and result.suggested.size <= 3
    and result.suggested.all_distinct(it => it.candidate.id)
  claim succeeds and every chosen in result.suggested {
    promises.may_invite(db, user.id, book_id, chosen.candidate.id, day)
      and gap(db, day, book_id, user.id, chosen.candidate.id) == some(chosen.days_later)
  }

  claim succeeds and every chosen in result.suggested {
    not promises.has_turned_away(db, user.id, book_id, chosen.candidate.id)
  }

  claim succeeds and every i in 1..result.suggested.size {
    result.suggested[i - 1].days_later.abs() <= result.suggested[i].days_later.abs()
  }

  // Anyone else that the user may invite is among the others. If both have an estimate, and the
  // user hasn't turned them away, then three readers were suggested, and none is further away.
  claim succeeds and every id: Text {
    if promises.may_invite(db, user.id, book_id, id, day)
        and not result.suggested.any(it => it.candidate.id == id) {
      result.others.any(it => it.id == id)
        and if not promises.has_turned_away(db, user.id, book_id, id)
            and gap(db, day, book_id, user.id, id) is some(days) {
              result.suggested.size == 3
                and every chosen in result.suggested { chosen.days_later.abs() <= days.abs() }
            }
    }
  }

  // Nobody is listed who has stopped reading.
  claim succeeds and every it in result.suggested.map(chosen => chosen.candidate) + result.others {
    db.readings.row((it.id, book_id)) is some(theirs) and not has_stopped_reading(theirs, day)
  }

  // Nobody is listed whose progress the user may not see.
  claim succeeds and every it in result.suggested.map(chosen => chosen.candidate) + result.others {
    promises.is_fairly_shown(db, user.id, book_id, it.id, it.progress, day)
  }

  today = calendar.today(now, zone)
  mine = access.find_own_reading(db, user, book_id) else return Company {}
  candidates = access.readers_to_invite(db, user, book_id, today).map(((id, reading)) => {
    Candidate { id, name: account.name_of(db, id), progress: reading.progress(today) }
  })

  prove every it in candidates {
    promises.is_fairly_shown(db, user.id, book_id, it.id, it.progress, day)
  }

  my_date = mine.outlook(today).due_date() else return Company { others: candidates }
  welcome = candidates.filter(it => not access.has_turned_away(db, user.id, book_id, it.id))
  prove welcome.all_distinct(it => it.id)
  prove every id: Text {
    welcome.any(it => it.id == id)
      == (promises.may_invite(db, user.id, book_id, id, day)
        and not promises.has_turned_away(db, user.id, book_id, id))
  }

  prove every it in welcome {
    gap(db, day, book_id, user.id, it.id)
      == if it.progress.outlook is :due(date) {
        some(date.day_number() - my_date.day_number())
      } else {
        none
      }
  }

  suggested = matching.suggest(my_date, welcome)
  others = candidates.filter(other => not suggested.any(it => it.candidate.id == other.id))
  Company { suggested, others }
}

// How many days after the user a reader is likely to finish, or none if either has no estimate.
spec fn gap(db: State, today: Date, book_id: Str, user_id: Str, reader_id: Str) -> Int? {
  :due(mine) = (try db.readings.row((user_id, book_id))).outlook(today) else return none
  :due(theirs) = (try db.readings.row((reader_id, book_id))).outlook(today) else return none
  theirs.day_number() - mine.day_number()
}
