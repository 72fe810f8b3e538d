// A reader's own books, and their progress in each.
import calls { Edit, Seen }
import time { Date }
import server/backend { Now, ServerZone, User }
import ../share/position { PageCount, PageNumber, Position }
import ./access
import ./book { BookDetails }
import ./calendar
import ./partners
import ./promises
import ./reading { DayOfReading, Format, Outlook, Reading }
import ./reading_break { Break }
import ./state { State }

pub data ShelfEntry {
  key book_id: Text,
  book: BookDetails,
  format: Format,
  position: Position,
  started_on: Date,
  starting_page: PageNumber,
  outlook: Outlook,
  pages_a_day: F64?,
  is_looking: Bool,
  breaks: List<Break>,
  current_break: Break?,
  is_quiet: Bool,
  missed_days: Break?,
}

pub data DiaryEntry { day: Date, position: Position }

// What a reader says about their copy, when they start a book.
pub data Edition { format: Format, pages: PageCount, page: PageNumber, started_on: Date }

// What they can correct later. A tab from before there were starting pages sends none.
pub data Correction {
  format: Format,
  pages: PageCount,
  page: PageNumber,
  started_on: Date,
  starting_page: PageNumber = 0,
}

export query current_date(_user: User, now: Now, zone: ServerZone) -> Date {
  calendar.today(now, zone)
}

export query list(user: User, db: State, now: Now, zone: ServerZone) -> List<ShelfEntry> {
  claim if succeeds {
    every entry in result { is_own(db, user.id, entry, calendar.today(now, zone)) }
  }

  claim if succeeds {
    every id: Text {
      if db.readings.row((user.id, id)) is not none { result.any(it => it.book_id == id) }
    }
  }

  today = calendar.today(now, zone)
  access.own_readings(db, user).map(((book_id, reading)) => shown(db, book_id, reading, today))
}

export query find(user: User, db: State, now: Now, zone: ServerZone, book_id: Text) -> ShelfEntry? {
  claim if succeeds {
    (result is none) == (db.readings.row((user.id, book_id)) is none)
  }

  claim if succeeds and result is some(entry) {
    entry.book_id == book_id and is_own(db, user.id, entry, calendar.today(now, zone))
  }

  reading = try access.find_own_reading(db, user, book_id)
  shown(db, book_id, reading, calendar.today(now, zone))
}

export query diary(user: User, db: State, book_id: Text) -> List<DiaryEntry> {
  claim succeeds and every entry in result {
    db.diary.row((user.id, book_id, entry.day))?.position == entry.position
  }

  access.own_diary(db, user, book_id).map(((day, position)) => DiaryEntry { day, position })
}

fn shown(db: State, book_id: Str, reading: Reading, today: Date) -> ShelfEntry {
  ShelfEntry {
    book_id,
    book: db.book(book_id).details,
    format: reading.format,
    position: reading.position,
    started_on: reading.started_on,
    starting_page: reading.starting_page,
    outlook: reading.outlook(today),
    pages_a_day: reading.pages_a_day(today),
    is_looking: reading.is_looking,
    breaks: reading.breaks,
    current_break: reading.current_break(today),
    is_quiet: reading.is_quiet(today),
    missed_days: reading.missed_days(today),
  }
}

// A tab from before the form had its switch sends no `is_looking`, and says that others will see.
export mutation start(
  user: User,
  edit db: State,
  now: Now,
  zone: ServerZone,
  book_id: Text,
  edition: Edition,
  is_looking: Bool = true,
) {
  claim succeeds
    == ((old db).books.row(book_id)?.is_withdrawn == false
      and (old db).readings.row((user.id, book_id)) is none
      and is_possible(edition, calendar.today(now, zone)))
  claim if succeeds { has_edition(db, user.id, book_id, edition) }
  claim if succeeds {
    db.readings.row((user.id, book_id))?.is_looking == is_looking
  }

  claim if succeeds and db.readings.row((user.id, book_id)) is some(saved) {
    spec day = calendar.today(now, zone)
    saved.starting_page == (if edition.started_on == day { edition.page } else { 0 })
      and saved.moved_on == day
      and saved.breaks.is_empty()
  }

  claim db.readings.differs_only_at(old db.readings, (user.id, book_id))

  // Nobody may see a reader who starts hidden. Giving up a book ends any company that they had.
  claim if succeeds and not is_looking and promises.has_no_company(old db, user.id, book_id) {
    every id: Text {
      id == user.id
        or every day: Date { not promises.may_see_progress(db, id, book_id, user.id, day) }
    }
  }

  if db.book(book_id).is_withdrawn { fail calls.invalid("The librarian has withdrawn this book.") }
  if access.find_own_reading(db, user, book_id) is not none {
    fail calls.invalid("This book is already on your shelf.")
  }

  today = calendar.today(now, zone)
  Edition { format, pages, page, started_on } = edition
  check_start(started_on, today)
  position = position_at(page, pages)
  starting_page = if started_on == today { page } else { 0 }
  reading = Reading { format, position, started_on, moved_on: today, is_looking, starting_page }
  save_move(edit db, user, book_id, reading)
}

// `pages` is the page count that the reader's screen showed.
export mutation turn_to(
  user: User,
  edit db: State,
  now: Now,
  zone: ServerZone,
  book_id: Text,
  pages: PageCount,
  page: PageNumber,
) {
  spec was = (old db).readings.row((user.id, book_id))

  // A reader can turn to any page of their edition, and that's the page that's saved.
  claim succeeds == (was?.position.pages == pages and page <= pages)
  claim if succeeds { promises.is_on_page(db, user.id, book_id, page, pages) }
  claim if succeeds {
    dates_any_move(old db, db, user.id, book_id, calendar.today(now, zone))
  }

  // A later page ends their break from its second day, and the last page on any day.
  claim if succeeds and was is some(earlier) {
    spec day = calendar.today(now, zone)
    spec began_today = earlier.breaks.any(it => it.first_day == day)
    spec is_back = (page > earlier.position.page and not began_today) or page == pages
    promises.ends_break_if(is_back, old db, db, user.id, book_id, day)
  }

  // It doesn't restart their pace, show them to others, or touch another book.
  claim db.readings.row((user.id, book_id))?.started_on == was?.started_on
  claim db.readings.row((user.id, book_id))?.starting_page == was?.starting_page
  claim db.readings.row((user.id, book_id))?.is_looking == was?.is_looking
  claim db.readings.differs_only_at(old db.readings, (user.id, book_id))

  reading = access.own_reading(db, user, book_id)
  moved = reading.turned_to(position_in(reading, page, pages), calendar.today(now, zone))
  save_move(edit db, user, book_id, moved)
}

export mutation change_edition(
  user: User,
  edit db: State,
  now: Now,
  zone: ServerZone,
  book_id: Text,
  change: Edit<Correction>,
) -> Correction {
  spec was = (old db).readings.row((user.id, book_id))

  claim if succeeds {
    was is some(earlier)
      and change.over(correctable(earlier)) returns asked
      and result == Correction { ..asked, starting_page: result.starting_page }
      and is_starting_page_for(asked, earlier, result.starting_page)
      and is_possible(edition_in(result), calendar.today(now, zone))
      and has_edition(db, user.id, book_id, edition_in(result))
      and dates_any_move(old db, db, user.id, book_id, calendar.today(now, zone))
      and db.readings.row((user.id, book_id))?.starting_page == result.starting_page
  }

  // A new page count gives no pace to someone who joined partway and has read nothing since, unless
  // they type a new starting page.
  claim if succeeds
      and was is some(earlier)
      and earlier.starting_page > 0
      and earlier.position.page <= earlier.starting_page
      and result.pages != earlier.position.pages
      and change.over(correctable(earlier)) returns asked
      and asked.starting_page == earlier.starting_page {
    db.readings.row((user.id, book_id)) is some(saved) and every day: Date {
      saved.pages_a_day(day) is none and saved.outlook(day) is not :due(_)
    }
  }

  claim if succeeds {
    spec is_back = result.page == result.pages
    promises.ends_break_if(is_back, old db, db, user.id, book_id, calendar.today(now, zone))
  }

  claim db.readings.row((user.id, book_id))?.is_looking == was?.is_looking
  claim db.readings.differs_only_at(old db.readings, (user.id, book_id))
  claim identical(db, State { ..old db, readings: db.readings, diary: db.diary })

  today = calendar.today(now, zone)
  reading = access.own_reading(db, user, book_id)
  Correction { format, pages, page, started_on, starting_page } = change.over(correctable(reading))
  check_start(started_on, today)
  position = position_at(page, pages)
  if position.is_the_end() and started_on > reading.day_of_reaching(position, today) {
    fail calls.invalid("That's after the day that you finished.", field: "started_on")
  }

  new_starting_page = if starting_page == reading.starting_page {
    reading.starting_page_carried_to(position)
  } else {
    check_page(starting_page, pages, field: "starting_page")
    starting_page
  }

  moved = reading.corrected_to(position, new_starting_page, today)
  corrected = Reading { ..moved, format, started_on }
  save_move(edit db, user, book_id, corrected)
  correctable(corrected)
}

export mutation set_looking(user: User, edit db: State, book_id: Text, is_looking: Bool) {
  spec was = (old db).readings.row((user.id, book_id))

  claim succeeds == (was is not none)
  claim if was is some(it) {
    db.readings.row((user.id, book_id)) == Reading { ..it, is_looking }
  }

  claim db.readings.differs_only_at(old db.readings, (user.id, book_id))
  claim identical(db, State { ..old db, readings: db.readings })

  reading = access.own_reading(db, user, book_id)
  db.readings.put((user.id, book_id), Reading { ..reading, is_looking })
}

export mutation remove(user: User, edit db: State, book_id: Text, seen: Seen<Position>) {
  // Their progress is forgotten, and nobody is left waiting for them or reading with them.
  claim if succeeds {
    db.readings.row((user.id, book_id)) is none and promises.has_no_company(db, user.id, book_id)
  }

  claim if succeeds {
    every day: Date { db.diary.row((user.id, book_id, day)) is none }
  }

  // Their other books are left alone.
  claim db.readings.differs_only_at(old db.readings, (user.id, book_id))
  claim every id: Text {
    (old db).pairings.row(id)?.book_id == book_id
      or db.pairings.row(id) == (old db).pairings.row(id)
  }

  claim every key: (Text, Text, Date) {
    key.1 == book_id or db.diary.row(key) == (old db).diary.row(key)
  }

  seen.check_unchanged(access.own_reading(db, user, book_id).position)
  partners.leave_all(edit db, user, book_id)
  db.readings.remove((user.id, book_id))
  _ = db.diary.remove_range(:under((user.id, book_id)))
}

// Saves a reading, and writes its place in the diary.
fn save_move(edit db: State, user: User, book_id: Str, reading: Reading) {
  db.readings.put((user.id, book_id), reading)
  db.diary.put((user.id, book_id, reading.moved_on), DayOfReading { position: reading.position })
}

fn correctable(reading: Reading) -> Correction {
  Reading { format, position, started_on, starting_page, .. } = reading
  Correction { format, pages: position.pages, page: position.page, started_on, starting_page }
}

// A page that was typed for one edition would be the wrong place in another, so this refuses it if
// the reader has changed editions on another screen.
pub fn position_in(reading: Reading, page: PageNumber, pages_seen: PageCount) -> Position {
  if pages_seen != reading.position.pages {
    fail calls.invalid("You've changed editions since. Check the page, and try again.")
  }

  position_at(page, pages_seen)
}

fn position_at(page: PageNumber, pages: PageCount) -> Position {
  check_page(page, pages, field: "page")
  Position { page, pages }
}

fn check_page(page: PageNumber, pages: PageCount, field: Str) {
  if page > pages {
    fail calls.invalid("Your edition ends at page {pages}.", field: field)
  }
}

fn check_start(started_on: Date, today: Date) {
  if started_on > today {
    fail calls.invalid("That day hasn't come yet.", field: "started_on")
  }

  // A date field takes a year of two digits at its word.
  if started_on.year < 2000 {
    fail calls.invalid("Enter a year from 2000 on.", field: "started_on")
  }
}

// Whether this has the user's own saved place and breaks in the book, and what follows from them.
spec fn is_own(db: State, user_id: Str, entry: ShelfEntry, today: Date) -> Bool {
  db.readings.row((user_id, entry.book_id)) is some(saved)
    and entry.position == saved.position
    and entry.breaks == saved.breaks
    and entry.outlook == saved.outlook(today)
    and entry.is_quiet == saved.is_quiet(today)
    and entry.missed_days == saved.missed_days(today)
}

// Whether the reader last read today if their fraction has changed, and else on the same day as
// before.
spec fn dates_any_move(
  before: State,
  after: State,
  reader_id: Str,
  book_id: Str,
  today: Date,
) -> Bool {
  was = before.readings.row((reader_id, book_id)) else return false
  saved = after.readings.row((reader_id, book_id)) else return false
  has_moved = was.position.page * saved.position.pages != saved.position.page * was.position.pages
  saved.moved_on == if has_moved { today } else { was.moved_on }
}

spec fn edition_in(it: Correction) -> Edition {
  Edition { format: it.format, pages: it.pages, page: it.page, started_on: it.started_on }
}

// It's the one that was typed. If that was left alone, it's the page that was given with a new page
// count by someone who wasn't past it. Otherwise, or if it's 0, it's scaled and rounded down.
spec fn is_starting_page_for(asked: Correction, was: Reading, page: Int) -> Bool {
  if asked.starting_page != was.starting_page { return page == asked.starting_page }
  if was.starting_page == 0 { return page == 0 }
  if asked.pages != was.position.pages and was.position.page <= was.starting_page {
    return page == asked.page
  }

  page * was.position.pages <= was.starting_page * asked.pages < (page + 1) * was.position.pages
}

spec fn is_possible(edition: Edition, today: Date) -> Bool {
  edition.page <= edition.pages and edition.started_on.year >= 2000 and edition.started_on <= today
}

spec fn has_edition(db: State, reader_id: Str, book_id: Str, edition: Edition) -> Bool {
  promises.is_on_page(db, reader_id, book_id, edition.page, edition.pages)
    and db.readings.row((reader_id, book_id)) is some(saved)
    and saved.format == edition.format
    and saved.started_on == edition.started_on
}
