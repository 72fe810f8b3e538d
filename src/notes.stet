// The notes that partners leave each other.
import calls
import server/backend { Tx, User }
import server/private_rows { Private }
import ../share/position { PageCount, PageNumber, Position }
import ./access
import ./note { Note, NoteText }
import ./shelf
import ./state { State }

// `text` is none while the note is sealed.
pub data ShownNote {
  key id: Text,
  is_mine: Bool,
  position: Position,
  written_at: Moment,
  text: NoteText?,
}

// A pair's notes in the order of the book, and oldest first at any one place.
export query list(user: User, db: State, pairing_id: Text) -> List<ShownNote> {
  var shown = access.notes(db, user, pairing_id).map(((id, note)) => ShownNote {
    id,
    is_mine: note.author_id == user.id,
    position: note.position,
    written_at: note.written_at,
    text: access.note_text(db, user, id),
  })

  shown.sort_with((a, b) => not a.position.has_reached(b.position))
  shown
}

// `pages` is the page count that the writer's screen showed. Returns the note's id.
export mutation pin(
  user: User,
  edit db: State,
  edit tx: Tx,
  pairing_id: Text,
  pages: PageCount,
  page: PageNumber,
  text: NoteText,
) -> Text {
  pairing = access.pairing_to_write_in(db, user, pairing_id)

  // Someone who hasn't opened the book has already reached page 0.
  if page == 0 {
    fail calls.invalid("Pin it to page 1 or later.", field: "page")
  }

  position = shelf.position_in(access.own_reading(db, user, pairing.book_id), page, pages)
  add(edit db, edit tx, pairing_id, position, text)
}

fn add(edit db: State, edit tx: Tx, pairing_id: Str, position: Position, text: NoteText) -> Text {
  id = tx.new_id()
  db.notes.insert(id, Note { pairing_id, author_id: tx.user_id, position, written_at: tx.now })
  db.note_texts.insert(id, Private(tx.user_id, text))
  id
}
