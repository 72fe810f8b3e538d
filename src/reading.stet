// One person's reading of one book, and when they're likely to finish it.
import time { Date }
import ../share/position { PageNumber, Position }
import ./reading_break { Break, Breaks }

pub type Format = paperback | hardback | large_print | ebook

pub data Reading {
  format: Format,
  position: Position,
  started_on: Date,
  moved_on: Date,                 // the day on which they reached `position`
  is_looking: Bool = true,        // for a partner
  starting_page: PageNumber = 0,  // Only the pages past this count toward their pace.
  breaks: Breaks = [],
} where starting_page <= position.pages

// The last position that a reader gave on some day.
pub data DayOfReading { position: Position }

// Whether the book's other readers can see this one, and invite them.
pub fn Reading.is_available(self, today: Date) -> Bool {
  @is_looking and not @position.is_the_end() and not @has_stopped(today)
}

// For an update to another page of the same edition. Finishing ends a break. So does a later page,
// except on the break's first day, when those pages may have come before it.
pub fn Reading.turned_to(self, position: Position, today: Date) -> Reading {
  require position.pages == @position.pages

  is_reading_again = position.page > @position.page and @current_break(today)?.first_day != today
  moved = Reading { ..self, position, moved_on: @day_of_reaching(position, today) }
  if position.is_the_end() or is_reading_again { moved.resumed(today) } else { moved }
}

// For a place that's given in Change edition, which ends a break only by finishing the book.
pub fn Reading.corrected_to(
  self,
  position: Position,
  starting_page: PageNumber,
  today: Date,
) -> Reading {
  moved = Reading { ..self, position, starting_page, moved_on: @day_of_reaching(position, today) }
  if position.is_the_end() { moved.resumed(today) } else { moved }
}

// The same place isn't a move, even in another edition, so a finished book keeps its date.
pub fn Reading.day_of_reaching(self, position: Position, today: Date) -> Date {
  is_same_place = position.has_reached(@position) and @position.has_reached(position)
  if is_same_place { @moved_on } else { today }
}

// What a starting page becomes if it's left alone in Change edition. With a new page count, someone
// who joined partway and hasn't read on starts from the page that they give. Scaling could leave
// their starting page behind it, which would count as pages read.
pub fn Reading.starting_page_carried_to(self, position: Position) -> PageNumber {
  is_still_at_start = @starting_page > 0 and @position.page <= @starting_page
  if is_still_at_start and position.pages != @position.pages { return position.page }
  @starting_page * position.pages / @position.pages
}

pub fn Reading.resumed(self, today: Date) -> Reading {
  Reading { ..self, breaks: reading_break.ended_on(@breaks, today) }
}

// Whether there's no telling when this reader will go on.
pub fn Reading.has_stopped(self, today: Date) -> Bool {
  claim result == has_stopped_reading(self, today)

  @is_quiet(today) or (@current_break(today) is some(current) and current.return_day is none)
}

const days_until_quiet = 14

pub fn Reading.is_quiet(self, today: Date) -> Bool {
  claim result == has_gone_quiet(self, today)

  since = max(@moved_on.day_number(), @started_on.day_number())
  not @position.is_the_end()
    and reading_break.days_outside(@breaks, since, today.day_number()) >= days_until_quiet
}

// The break that would cover the days that a quiet reader has missed, unless it overlaps another.
pub fn Reading.missed_days(self, today: Date) -> Break? {
  spec first_missed = max(@moved_on.day_number() + 1, @started_on.day_number())
  spec is_clear = every it in @breaks {
    not it.covers(first_missed)
      and not first_missed <= it.first_day.day_number() < today.day_number()
  }

  claim (result is not none) == (has_gone_quiet(self, today) and is_clear)
  claim if result is some(it) {
    it.first_day.day_number() == first_missed and it.return_day == today
  }

  if not @is_quiet(today) { return none }
  first = max(@moved_on.day_number() + 1, @started_on.day_number())
  missed = Break { first_day: Date.from_day_number(first), return_day: today }
  if @breaks.any(it => it.overlaps(missed)) { none } else { missed }
}

pub fn Reading.current_break(self, today: Date) -> Break? {
  @breaks.first_where(it => it.covers(today.day_number()))
}

pub type Outlook = no_pace | due(Date) | finished(Date)

pub fn Outlook.due_date(self) -> Date? {
  if self is :due(date) { date } else { none }
}

// What another reader may be shown of a reading.
pub data Progress {
  format: Format,
  position: Position,
  outlook: Outlook,
  current_break: Break?,
  last_read_on: Date?,
}

pub fn Reading.progress(self, today: Date) -> Progress {
  Progress {
    format: @format,
    position: @position,
    outlook: @outlook(today),
    current_break: @current_break(today),
    last_read_on: if 0 < @position.page < @position.pages { @moved_on } else { none },
  }
}

// The pace is measured up to today, and not up to the last update, so idle days count against it.
pub fn Reading.outlook(self, today: Date) -> Outlook {
  spec days_so_far = reading_days(self, @started_on, today)
  spec pages_read = @position.page - @starting_page
  spec pages_left = @position.pages - @position.page
  spec back_on = (@current_break(today)?.return_day else today).day_number()
  spec days_to_the_last_date = last_day_number - back_on

  // There's a date just when a page has been read, a reading day has passed, the reader hasn't
  // stopped, and the calendar is long enough.
  claim (result is :due(_))
    == (pages_read > 0
      and days_so_far > 0
      and not has_stopped_reading(self, today)
      and 0 < pages_left * days_so_far <= pages_read * days_to_the_last_date)

  // It's the first day by which that pace covers the pages that are left, and it's still to come.
  claim if result is :due(date) {
    spec days_to_go = date.day_number() - back_on
    date.day_number() > today.day_number()
      and days_to_go > 0
      and (days_to_go - 1) * pages_read < pages_left * days_so_far <= days_to_go * pages_read
  }

  claim if pages_left == 0 { result == :finished(@moved_on) } else { result is not :finished(_) }

  if @position.is_the_end() { return :finished(@moved_on) }
  if @has_stopped(today) { return :no_pace }
  pace = @pace(today) else return :no_pace

  days_left = ((@position.pages - @position.page) * pace.days).ceil_div(pace.pages)
  due = (@current_break(today)?.return_day else today).day_number() + days_left
  if due > last_day_number { :no_pace } else { :due(Date.from_day_number(due)) }
}

// The pace that the estimate rests on. With no estimate it's none, unless the reader has stopped.
pub fn Reading.pages_a_day(self, today: Date) -> F64? {
  if @outlook(today) is not :due(_) and not @has_stopped(today) { return none }
  pace = try @pace(today)
  F64(pace.pages) / F64(pace.days)
}

data Pace { pages: Int, days: Int }

// Returns none until there's a page and a day to measure.
fn Reading.pace(self, today: Date) -> Pace? {
  spec days_so_far = reading_days(self, @started_on, today)
  claim (result is not none) == (@position.page > @starting_page and days_so_far > 0)
  claim if result is some(it) {
    it.pages == @position.page - @starting_page and it.days == days_so_far
  }

  pages = @position.page - @starting_page
  days = reading_break.days_outside(@breaks, @started_on.day_number(), today.day_number())
  if pages > 0 and days > 0 { Pace { pages, days } } else { none }
}

// December 31, 9999, where a Date ends.
const last_day_number = 2_932_896

// Of the days from `since` through yesterday, how many are from the starting day on and in no
// break.
spec fn reading_days(reading: Reading, since: Date, today: Date) -> Int {
  range_list(max(since.day_number(), reading.started_on.day_number()), today.day_number())
    .count(day => not reading.breaks.any(it => it.covers(day)))
}

spec fn has_gone_quiet(reading: Reading, today: Date) -> Bool {
  reading.position.page < reading.position.pages
    and reading_days(reading, reading.moved_on, today) >= 14
}

pub spec fn has_stopped_reading(reading: Reading, today: Date) -> Bool {
  opaque

  has_gone_quiet(reading, today)
    or reading.breaks.any(it => it.covers(today.day_number()) and it.return_day is none)
}

// A reader who has recorded the missed days as they were offered is no longer quiet.
pub proof fn the_missed_days_end_a_quiet_spell(before: Reading, after: Reading, today: Date) {
  require before.missed_days(today) is some(missed) and after.breaks.has(missed)
  require after == Reading { ..before, breaks: after.breaks }
  claim not after.is_quiet(today)

  since = max(before.moved_on.day_number(), before.started_on.day_number())
  reading_break.covered_days_add_none(after.breaks, since, since + 1, today.day_number())
}

// On each day of a break, and on its return day, the pace is what it was on its first day.
pub proof fn a_break_costs_no_pace(reading: Reading, taken: Break, day: Date) {
  require reading.breaks.has(taken)
  require taken.covers(day.day_number()) or taken.return_day == day
  claim reading.pace(day) == reading.pace(taken.first_day)

  // Nor does a reader go quiet during one.
  claim reading.is_quiet(day) == reading.is_quiet(taken.first_day)

  a_break_has_no_reading_day(reading, taken, reading.started_on, day)
  a_break_has_no_reading_day(reading, taken, reading.moved_on, day)
}

proof fn a_break_has_no_reading_day(reading: Reading, taken: Break, since: Date, day: Date) {
  require reading.breaks.has(taken)
  require taken.covers(day.day_number()) or taken.return_day == day
  claim reading_days(reading, since, day) == reading_days(reading, since, taken.first_day)

  first = max(since.day_number(), reading.started_on.day_number())
  reading_break.covered_days_add_none(
    reading.breaks,
    first,
    taken.first_day.day_number(),
    day.day_number(),
  )
}
