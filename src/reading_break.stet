// A break from a book, and the days that breaks leave for reading. Days are given by their numbers.
import fields
import time { Date, DayNumber }

pub const max_breaks = 50

pub data Break { first_day: Date, return_day: Date? }
pub Break is fields.Fields

pub fn Break.covers(self, day: Int) -> Bool {
  claim result
    == (@first_day.day_number() <= day and if @return_day is some(back) { day < back.day_number() })

  @start() <= day and (@return_day is none or day < @end())
}

pub fn Break.overlaps(self, other: Break) -> Bool {
  @start() < other.end() and other.start() < @end()
}

fn Break.start(self) -> Int { @first_day.day_number() }

fn Break.end(self) -> Int { @return_day?.day_number() else Int.max_value() }

pub type Breaks = List<Break> where it.size <= max_breaks and are_in_order(it)

// Whether each break covers a day, and is over before any later one begins.
fn are_in_order(breaks: [Break]) -> Bool {
  claim result == every i, one in breaks {
    one.start() < one.end() and every j in i + 1..breaks.size { one.end() <= breaks[j].start() }
  }

  for i, one in breaks {
    if one.end() <= one.start() or (i > 0 and one.start() < breaks[i - 1].end()) { return false }
  }

  true
}

// How many of the days from `first` up to, but not including, `end` are covered by no break.
pub fn days_outside(breaks: Breaks, first: DayNumber, end: DayNumber) -> Int {
  claim result == range_list(first, end).count(day => not breaks.any(it => it.covers(day)))

  proof counted_day_by_day(breaks, first, end)
  days_from(first, end) - breaks.sum(it => it.days_within(first, end))
}

// Makes `today` the return day of the break that covers it, or drops one that began today.
pub fn ended_on(breaks: Breaks, today: Date) -> Breaks {
  claim is_ended_on(breaks, result, today)

  breaks.filter(it => it.first_day != today).map(it => {
    if it.covers(today.day_number()) { Break { ..it, return_day: today } } else { it }
  })
}

fn Break.days_within(self, first: DayNumber, end: DayNumber) -> Int {
  days_from(max(first, @start()), min(end, @end()))
}

fn days_from(first: Int, end: Int) -> Int { max(end - first, 0) }

// Whether today has become the return day of the break that covered it, or that's gone if it began
// today. The other breaks are as they were.
pub spec fn is_ended_on(before: [Break], after: [Break], today: Date) -> Bool {
  every it: Break {
    after.has(it)
      == ((before.has(it) and not it.covers(today.day_number()))
        or (it.return_day == today
          and it.first_day != today
          and before.any(was => was.first_day == it.first_day and was.covers(today.day_number()))))
  }
}

// The last day adds one to the sum just if it's in a break, since it can't be in two.
proof fn counted_day_by_day(breaks: Breaks, first: DayNumber, end: DayNumber) {
  claim days_from(first, end) - breaks.sum(it => it.days_within(first, end))
    == range_list(first, end).count(day => not breaks.any(it => it.covers(day)))
  decreases max(end - first, 0)

  if end <= first {
    sum_same(breaks, it => it.days_within(first, end), _ => 0)
    return
  }

  last = end - 1
  counted_day_by_day(breaks, first, last)
  prove range_list(first, end) == range_list(first, last) + [last]
  if breaks.find_where(it => it.covers(last)) is some(at) {
    sum_differs_at(breaks, at, it => it.days_within(first, end), it => it.days_within(first, last))
  } else {
    sum_same(breaks, it => it.days_within(first, end), it => it.days_within(first, last))
  }
}

pub proof fn covered_days_add_none(breaks: [Break], first: Int, middle: Int, end: Int) {
  require middle <= end and every day in middle..end { breaks.any(it => it.covers(day)) }
  claim range_list(first, end).count(day => not breaks.any(it => it.covers(day)))
    == range_list(first, middle).count(day => not breaks.any(it => it.covers(day)))
  decreases end - middle

  if end <= max(first, middle) { return }
  covered_days_add_none(breaks, first, middle, end - 1)
  prove range_list(first, end) == range_list(first, end - 1) + [end - 1]
}
