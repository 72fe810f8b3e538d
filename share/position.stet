// A place in a book, which can be compared with a place in any other edition of it.

// The limit leaves room for an e-reader's locations.
pub type PageCount = Int where 1 <= it <= 99_999, "Enter a page count from 1 to 99,999."
pub type PageNumber = Int where 0 <= it <= 99_999, "Enter a page of your edition."

// The fraction `page` / `pages` of a book. Someone who hasn't begun is on page 0.
pub data Position { page: PageNumber, pages: PageCount } where page <= pages

// Multiplying across compares the two fractions exactly, where dividing would round them.
pub fn Position.has_reached(self, other: Position) -> Bool {
  @page * other.pages >= other.page * @pages
}

pub fn Position.is_the_end(self) -> Bool { @page == @pages }

// The first page that reaches this position, in an edition of `pages` pages.
pub fn Position.page_in(self, pages: PageCount) -> Int {
  claim 0 <= result <= pages
  claim result * @pages >= @page * pages
  claim (result - 1) * @pages < @page * pages

  (@page * pages).ceil_div(@pages)
}

// This rounds down, so that nobody is shown as 100% until they've finished. It's only for display.
pub fn Position.percent(self) -> Int {
  claim (result == 100) == (@page == @pages)

  @page * 100 / @pages
}

// A sealed note says which page opens it. That page and every later one do, and no earlier one.
pub proof fn a_note_opens_on_the_page_that_it_names(note: Position, reader: Position) {
  claim reader.has_reached(note) == (reader.page >= note.page_in(reader.pages))
}

// Whatever the editions, a note on the last page can't spoil the ending, and none is sealed for
// good.
pub proof fn the_ending_is_safe(note: Position, reader: Position) {
  claim if note.page == note.pages and reader.page < reader.pages { not reader.has_reached(note) }
  claim if reader.page == reader.pages { reader.has_reached(note) }
}
