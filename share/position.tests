pub fn place(page: Int, pages: Int) -> Position { Position { page, pages } }

test "equal fractions of different editions reach each other" {
  expect place(100, 300).has_reached(place(160, 480))
  expect place(160, 480).has_reached(place(100, 300))
  expect not place(159, 480).has_reached(place(100, 300))
}

test "fractions that agree to nine decimal places are still told apart" {
  expect not place(99_997, 99_998).has_reached(place(99_998, 99_999))
  expect place(99_998, 99_999).has_reached(place(99_997, 99_998))
}

test "a position between two pages of another edition is on the later one" {
  expect place(100, 300).page_in(480) == 160
  expect place(102, 300).page_in(480) == 164  // It's at 163.2.
}

expect place(299, 300).percent() == 99
