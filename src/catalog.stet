// What a librarian does to the books. Each export takes `Staff`, which refuses a reader.
import calls { Edit }
import fields
import unicode
import server/backend { Staff, Tx }
import ./book { Book, BookDetails }
import ./state { State }

pub data CatalogEntry { key id: Text, details: BookDetails, is_withdrawn: Bool }
pub CatalogEntry is fields.Fields

export query list(_: Staff, db: State) -> List<CatalogEntry> {
  db.books.all().map(row => {
    book = row.value()
    CatalogEntry { id: row.key(), details: book.details, is_withdrawn: book.is_withdrawn }
  })
}

export mutation add(_: Staff, edit db: State, edit tx: Tx, details: BookDetails) -> Text {
  check_not_listed(db, details)
  id = tx.new_id()
  db.books.insert(id, Book { details })
  id
}

export mutation update(
  _: Staff,
  edit db: State,
  id: Text,
  change: Edit<BookDetails>,
) -> BookDetails {
  book = db.book(id)
  details = change.over(book.details)

  // An older catalog may have this book twice already, and editing it then makes no new double.
  if identity(details) != identity(book.details) { check_not_listed(db, details) }
  db.books.put(id, Book { ..book, details })
  details
}

export mutation set_withdrawn(_: Staff, edit db: State, id: Text, is_withdrawn: Bool) {
  db.books.put(id, Book { ..db.book(id), is_withdrawn })
}

// A second listing would split a book's readers, who then couldn't find each other.
fn check_not_listed(db: State, details: BookDetails) {
  wanted = identity(details)
  for row in db.books.all() {
    if identity(row.value().details) == wanted {
      fail calls.invalid("That book is already in the catalog.", field: "title")
    }
  }
}

fn identity(details: BookDetails) -> (Text, Text) {
  (spelling(details.title), spelling(details.author))
}

// What's left of a name without its case, its spaces, or the curl of its apostrophes.
fn spelling(name: Str) -> Text {
  unicode.name_key(unicode.words(name).join(""))
    .replace("’", "'")
    .replace("‘", "'")
    .replace("ʼ", "'")
}
