// The books, as every reader sees them.
import text_search
import time { Date }
import server/backend { Now, ServerZone, User }
import ./access
import ./book { Book, BookDetails }
import ./calendar
import ./state { State }

// `available_count` is of those who are looking for a partner. A count of every reader would drop
// when a hidden one finished.
pub data ListedBook {
  key id: Text,
  details: BookDetails,
  is_withdrawn: Bool,
  available_count: Int,
  is_on_shelf: Bool,
}

// The books that can be started, in the order of their titles.
export query list(user: User, db: State, now: Now, zone: ServerZone) -> List<ListedBook> {
  today = calendar.today(now, zone)
  books = db.books.all().map(row => shown(db, user, row.key(), row.value(), today))
  books
    .filter(book => not book.is_withdrawn)
    .sorted_by(book => text_search.fold(book.details.title))
}

export query one(user: User, db: State, now: Now, zone: ServerZone, book_id: Text) -> ListedBook {
  shown(db, user, book_id, db.book(book_id), calendar.today(now, zone))
}

fn shown(db: State, user: User, id: Str, book: Book, today: Date) -> ListedBook {
  ListedBook {
    id,
    details: book.details,
    is_withdrawn: book.is_withdrawn,
    available_count: access.available_count(db, id, today),
    is_on_shelf: access.find_own_reading(db, user, id) is not none,
  }
}
