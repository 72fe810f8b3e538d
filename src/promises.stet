// NOTES.md's rules, as facts about the saved rows, for claims to name. They call none of the code
// that they judge, so that the two can't share a mistake.
import ./pairing { Pairing }
import ./state { State }

// ## Partners

pub spec fn is_between(pair: Pairing, book_id: Str, one_id: Str, other_id: Str) -> Bool {
  pair.book_id == book_id
    and ((pair.first_id == one_id and pair.second_id == other_id)
      or (pair.first_id == other_id and pair.second_id == one_id))
}

// Whether both have the book, and the reader is looking for a partner in it.
pub spec fn is_available_to(db: State, user_id: Str, book_id: Str, reader_id: Str) -> Bool {
  reader_id != user_id
    and db.disabled_since.row(reader_id) is none
    and db.readings.row((user_id, book_id)) is not none
    and db.readings.row((reader_id, book_id)) is some(theirs)
    and theirs.is_looking
    and theirs.position.page < theirs.position.pages
}

// An available reader can be invited, unless they're already invited or a partner, or have turned
// the user down or left them.
pub spec fn may_invite(db: State, user_id: Str, book_id: Str, reader_id: Str) -> Bool {
  is_available_to(db, user_id, book_id, reader_id) and every id: Text {
    if db.pairings.row(id) is some(pair) and is_between(pair, book_id, user_id, reader_id) {
      pair.stage == :canceled or (pair.stage is :declined | :ended and pair.moved_by == user_id)
    }
  }
}
