// What a librarian does to the books. Each export takes `Staff`, which refuses a reader.
import calls { Edit }
import fields
import unicode
import server/backend { Staff, Tx }
import ./book { Book, BookDetails }
import ./state { State }

pub data CatalogEntry { key id: Text, details: BookDetails, is_withdrawn: Bool }
pub CatalogEntry is fields.Fields

export query list(_: Staff, db: State) -> List<CatalogEntry> {
  db.books.all().map(row => {
    book = row.value()
    CatalogEntry { id: row.key(), details: book.details, is_withdrawn: book.is_withdrawn }
  })
}

export mutation add(_: Staff, edit db: State, edit tx: Tx, details: BookDetails) -> Text {
  id = tx.new_id()
  check_not_listed_twice(db, id, details)
  db.books.insert(id, Book { details })
  id
}

export mutation update(
  _: Staff,
  edit db: State,
  id: Text,
  change: Edit<BookDetails>,
) -> BookDetails {
  book = db.book(id)
  details = change.over(book.details)
  check_not_listed_twice(db, id, details)
  db.books.put(id, Book { ..book, details })
  details
}

export mutation set_withdrawn(_: Staff, edit db: State, id: Text, is_withdrawn: Bool) {
  db.books.put(id, Book { ..db.book(id), is_withdrawn })
}

// A second listing would split a book's readers, who then couldn't find each other.
fn check_not_listed_twice(db: State, id: Str, details: BookDetails) {
  wanted = identity(details)
  for row in db.books.all() {
    if row.key() != id and identity(row.value().details) == wanted {
      fail calls.invalid("That book is already in the catalog.", field: "title")
    }
  }
}

fn identity(details: BookDetails) -> (Text, Text) {
  (spelling(details.title), spelling(details.author))
}

// A page shows any run of spaces as one.
fn spelling(name: Str) -> Text { unicode.name_key(unicode.words(name).join(" ")) }
