// Recording a break from a book, coming back from one, and deleting one.
import calls { Seen }
import time { Date }
import server/backend { Now, ServerZone, User }
import ./access
import ./calendar
import ./promises
import ./reading { Reading }
import ./reading_break { Break, max_breaks }
import ./state { State }

const max_days_ahead = 365

export mutation record(
  user: User,
  edit db: State,
  now: Now,
  zone: ServerZone,
  book_id: Text,
  taken: Break,
) {
  spec was = (old db).readings.row((user.id, book_id))

  claim succeeds == (was is some(it) and may_take(it, taken, calendar.today(now, zone)))
  claim changes_only_breaks(old db, db, user.id, book_id)
  claim if succeeds
      and was is some(earlier)
      and db.readings.row((user.id, book_id)) is some(saved) {
    every it: Break {
      saved.breaks.has(it) == (earlier.breaks.has(it) or it == taken)
    }
  }

  reading = access.own_reading(db, user, book_id)
  if reading.position.is_the_end() { fail calls.invalid("You've already finished this book.") }
  check_days(taken, reading.started_on, calendar.today(now, zone))
  if reading.breaks.any(it => it.overlaps(taken)) {
    fail calls.invalid("That overlaps a break that you've already recorded.")
  }

  if reading.breaks.size == max_breaks {
    fail calls.invalid("You can record {max_breaks} breaks in a book. Delete one to make room.")
  }

  breaks = (reading.breaks + [taken]).sorted_by(it => it.first_day.day_number())
  db.readings.put((user.id, book_id), Reading { ..reading, breaks })
}

// If the reader is already back, as by a new page on another screen, this does nothing.
export mutation end(
  user: User,
  edit db: State,
  now: Now,
  zone: ServerZone,
  book_id: Text,
  seen: Seen<Break>,
) {
  claim changes_only_breaks(old db, db, user.id, book_id)
  claim if succeeds {
    promises.ends_break_if(true, old db, db, user.id, book_id, calendar.today(now, zone))
  }

  today = calendar.today(now, zone)
  reading = access.own_reading(db, user, book_id)
  current = reading.current_break(today) else return
  seen.check_unchanged(current)
  db.readings.put((user.id, book_id), reading.resumed(today))
}

export mutation delete(
  user: User,
  edit db: State,
  book_id: Text,
  first_day: Date,
  seen: Seen<Break>,
) {
  spec was = (old db).readings.row((user.id, book_id))

  claim changes_only_breaks(old db, db, user.id, book_id)
  claim if succeeds
      and was is some(earlier)
      and db.readings.row((user.id, book_id)) is some(saved) {
    every it: Break {
      saved.breaks.has(it) == (earlier.breaks.has(it) and it.first_day != first_day)
    }
  }

  var reading = access.own_reading(db, user, book_id)
  at = reading.breaks.find_where(it => it.first_day == first_day)
    else fail calls.not_found("That break has been deleted.")
  seen.check_unchanged(reading.breaks[at])
  _ = reading.breaks.remove(at)
  db.readings.put((user.id, book_id), reading)
}

fn check_days(taken: Break, started_on: Date, today: Date) {
  if time.days_between(started_on, taken.first_day) < 0 {
    fail calls.invalid("That's before the day that you started.", field: "first_day")
  }

  if time.days_between(today, taken.first_day) > 0 {
    fail calls.invalid("That day hasn't come yet.", field: "first_day")
  }

  return_day = taken.return_day else return
  if time.days_between(taken.first_day, return_day) < 1 {
    fail calls.invalid("Enter a day after the break's first day.", field: "return_day")
  }

  if time.days_between(today, return_day) > max_days_ahead {
    fail calls.invalid("Enter a day within {max_days_ahead} days of today.", field: "return_day")
  }
}

spec fn may_take(reading: Reading, taken: Break, today: Date) -> Bool {
  first = taken.first_day.day_number()
  reading.position.page < reading.position.pages
    and reading.breaks.size < 50
    and reading.started_on.day_number() <= first <= today.day_number()
    and not reading.breaks.any(it => it.covers(first) or taken.covers(it.first_day.day_number()))
    and if taken.return_day is some(back) { first < back.day_number() <= today.day_number() + 365 }
}

// Whether the only difference is in one reading's breaks. Its page and its switch are as they were,
// and so is every note and partnership.
spec fn changes_only_breaks(before: State, after: State, reader_id: Str, book_id: Str) -> Bool {
  identical(after, State { ..before, readings: after.readings })
    and after.readings.differs_only_at(before.readings, (reader_id, book_id))
    and match (
      before.readings.row((reader_id, book_id)),
      after.readings.row((reader_id, book_id)),
    ) {
      (some(was), some(saved)) => saved == Reading { ..was, breaks: saved.breaks }
      (none, none) => true
      else => false
    }
}
