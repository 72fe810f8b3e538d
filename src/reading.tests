import ../share/position { place }
import ./helpers/dates { april, february, march }

fn since_march_1(position: Position) -> Reading {
  Reading { format: :paperback, position, started_on: march(1), moved_on: march(3) }
}

test "100 pages in 5 days leaves 10 days for the other 200" {
  expect since_march_1(place(100, 300)).outlook(march(6)) == :due(march(16))
  expect since_march_1(place(100, 300)).pages_a_day(march(6)) == 20.0
}

test "part of a day counts as a whole one" {
  expect since_march_1(place(100, 301)).outlook(march(6)) == :due(march(17))
}

test "the date slips while the book lies unread" {
  expect since_march_1(place(100, 300)).outlook(march(11)) == :due(march(31))
}

test "there's no pace before the first page, on the first day, or if the clock is set back" {
  (page, today) = each((0, march(9)), (50, march(1)), (50, february(27)))
  expect since_march_1(place(page, 300)).outlook(today) == :no_pace
  expect since_march_1(place(page, 300)).pages_a_day(today) is none
}

test "a pace that would outlast the calendar gives no date" {
  expect since_march_1(place(1, 99_999)).outlook(march(31)) == :no_pace
}

test "a finished book has the day that it was finished, and no estimate" {
  expect since_march_1(place(300, 300)).outlook(march(20)) == :finished(march(3))
}

fn with_break(first_day: Date, return_day: Date?) -> Reading {
  Reading { ..since_march_1(place(100, 300)), breaks: [Break { first_day, return_day }] }
}

test "the pace and the date hold still from a break's first day through its return day" {
  (reading, today) = (with_break(march(6), march(26)), march(each(6..=26)))
  expect reading.pages_a_day(today) == 20.0 and reading.outlook(today) == :due(april(5))
  expect reading.outlook(march(27)) == :due(april(8))
}

test "a break with no return day keeps the pace, and gives no date" {
  (reading, today) = (with_break(march(6), none), each(march(6), april(30)))
  expect reading.pages_a_day(today) == 20.0 and reading.outlook(today) == :no_pace
}

test "a break counts for nothing if the clock is set back to before it" {
  expect with_break(march(7), each(some(march(9)), none)).outlook(march(6)) == :due(march(16))
}

test "there's no estimate at or before the starting page" {
  page = each(0, 99, 100)
  reading = Reading { ..since_march_1(place(page, 300)), starting_page: 100 }
  expect reading.outlook(march(6)) == :no_pace and reading.pages_a_day(march(6)) is none
}

test "a reader is quiet after 14 reading days without a move, even on page 0, until they finish" {
  page = each(0, 100, 300)
  reading = since_march_1(place(page, 300))
  expect not reading.is_quiet(march(16)) and reading.is_quiet(march(17)) == (page < 300)
}

test "neither a break's days nor those before the starting day make a reader quiet" {
  late_start = Reading { ..since_march_1(place(100, 300)), started_on: march(7) }
  reading = each(with_break(march(1), march(7)), with_break(march(10), march(14)), late_start)
  expect not reading.is_quiet(march(20)) and reading.is_quiet(march(21))
}

test "a break that begins once a reader is quiet gives them no date" {
  expect with_break(march(16), march(30)).outlook(march(29)) == :due(april(29))
  expect with_break(march(17), march(30)).outlook(march(29)) == :no_pace
}

test "the missed days begin after the last-read day, or on the starting day if that's later" {
  (started_on, first_day) = each((1, 4), (3, 4), (4, 4), (5, 5))
  reading = Reading { ..since_march_1(place(each(0, 100), 300)), started_on: march(started_on) }
  expect reading.missed_days(march(20))
    == Break { first_day: march(first_day), return_day: march(20) }
  expect reading.missed_days(march(16)) is none
}

test "the missed days aren't offered if they overlap a break, though they may touch one" {
  missed = Break { first_day: march(4), return_day: march(20) }
  expect with_break(march(2), march(4)).missed_days(march(20)) == missed
  expect with_break(march(20), none).missed_days(march(20)) == missed
  expect with_break(march(2), march(5)).missed_days(march(20)) is none
  expect with_break(march(19), none).missed_days(march(20)) is none
}

test "a move either way ends a quiet spell, and the same place in another edition doesn't" {
  page = each(199, 200, 201)
  moved = since_march_1(place(100, 300)).corrected_to(place(page, 600), 0, march(20))
  expect moved.is_quiet(march(20)) == (page == 200)
}

test "others get the last-read day only past page 0 of an unfinished book" {
  days =
    [0, 1, 299, 300].map(page => since_march_1(place(page, 300)).progress(march(9)).last_read_on)
  expect days == [none, march(3), march(3), none]
}
