// The books, as every reader sees them.
import text_search
import server/backend { User }
import ./book { BookDetails }
import ./state { State }

pub data ListedBook { key id: Text, details: BookDetails }

// The books that can be started, in the order of their titles.
export query list(_user: User, db: State) -> List<ListedBook> {
  var listed = List<ListedBook>()
  for row in db.books.all() {
    book = row.value()
    if not book.is_withdrawn {
      listed.push(ListedBook { id: row.key(), details: book.details })
    }
  }

  listed.sorted_by(book => text_search.fold(book.details.title))
}
