import ../share/position { place }

// A scene starts on March 1, 2027, so February's days are in its past.
pub fn february(day: Int) -> Date { Date.of(2027, 2, day) else panic("no such day") }
pub fn march(day: Int) -> Date { Date.of(2027, 3, day) else panic("no such day") }

fn since_march_1(position: Position) -> Reading {
  Reading { format: :paperback, position, started_on: march(1), moved_on: march(3) }
}

test "100 pages in 5 days leaves 10 days for the other 200" {
  expect since_march_1(place(100, 300)).outlook(march(6)) == :due(march(16))
  expect since_march_1(place(100, 300)).pages_a_day(march(6)) == 20.0
}

test "part of a day counts as a whole one" {
  expect since_march_1(place(100, 301)).outlook(march(6)) == :due(march(17))
}

test "the date slips while the book lies unread" {
  expect since_march_1(place(100, 300)).outlook(march(11)) == :due(march(31))
}

test "there's no pace before the first page, on the first day, or if the clock is set back" {
  (page, today) = each((0, march(9)), (50, march(1)), (50, february(27)))
  expect since_march_1(place(page, 300)).outlook(today) == :no_pace
  expect since_march_1(place(page, 300)).pages_a_day(today) is none
}

test "a pace that would outlast the calendar gives no date" {
  expect since_march_1(place(1, 99_999)).outlook(march(31)) == :no_pace
}

test "a finished book has the day that it was finished, and no estimate" {
  expect since_march_1(place(300, 300)).outlook(march(20)) == :finished(march(3))
}
