// Listing a book, and what one reader does with it.
import calls { Edit }
import time { Date }
import server/scenarios { TestClient }
import ../book { BookDetails }
import ../breaks
import ../catalog
import ../reading { Format }
import ../reading_break { Break }
import ../shelf { Correction, Edition, ShelfEntry }
import ../suggestions
import ./accounts { joined, signed_in }
import ./dates { february }

// Has the admin list a book, and returns its id.
pub fn listed(title: Str, author: Str = "Jane Austen") -> Text {
  signed_in("admin").send(Server.catalog.add(BookDetails { title, author }))
}

// Counted from the day on which a scene begins.
const ten_days_ago = february(19)

pub fn paperback(page: Int, pages: Int) -> Edition {
  Edition { format: :paperback, pages, page, started_on: ten_days_ago }
}

// A change of edition, by a reader whose starting page is 0.
pub fn edition_change(was: Edition, next: Edition) -> Edit<Correction> {
  Edit.of(from_page(0, was), from_page(0, next))
}

pub fn from_page(starting_page: Int, edition: Edition) -> Correction {
  Edition { format, pages, page, started_on } = edition
  Correction { format, pages, page, started_on, starting_page }
}

// Has someone join and start a book.
pub fn reader_of(
  book_id: Str,
  name: Str,
  page: Int,
  pages: Int,
  format: Format = :paperback,
  started_on: Date = ten_days_ago,
) -> TestClient {
  reader = joined(name)
  reader.send(Server.shelf.start(book_id, Edition { format, pages, page, started_on }))
  reader
}

pub fn only_entry(reader: TestClient) -> ShelfEntry { copy reader.send(Server.shelf.list())[0] }

pub fn take_break(reader: TestClient, book_id: Str, first_day: Date, return_day: Date?) {
  reader.send(Server.breaks.record(book_id, Break { first_day, return_day }))
}

pub fn suggested_to(reader: TestClient, book_id: Str) -> List<Text> {
  company = reader.send(Server.suggestions.for_book(book_id))
  company.suggested.map(it => "{it.candidate.name} {it.days_later}")
}
