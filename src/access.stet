// Who may see and do what. Queries and mutations get their rows from these functions, and don't
// test the user themselves.
import calls
import time { Date }
import server/backend { User }
import server/private_rows
import ../share/position { Position }
import ./note { Label, Note, NoteText }
import ./pairing { Pairing }
import ./promises
import ./reading { Reading }
import ./state { State }

// ## Progress

// The user's readings, each with its book's id.
pub fn own_readings(db: State, user: User) -> List<(Text, Reading)> {
  claim every (book_id, reading) in result { db.readings.row((user.id, book_id)) == reading }
  claim every book_id: Text {
    if db.readings.row((user.id, book_id)) is not none { result.any(it => it.0 == book_id) }
  }

  db.readings.all().under(user.id).to_list().map(((key, reading)) => (key.1, reading))
}

pub fn find_own_reading(db: State, user: User, book_id: Str) -> Reading? {
  db.readings.get((user.id, book_id))
}

pub fn own_reading(db: State, user: User, book_id: Str) -> Reading {
  find_own_reading(db, user, book_id) else fail calls.not_found("That book isn't on your shelf.")
}

pub fn own_diary(db: State, user: User, book_id: Str) -> List<(Date, Position)> {
  db.diary.all().under((user.id, book_id)).to_list().map(((key, day)) => (key.2, day.position))
}

// The reading of the pairing's other reader, if they share it with the user.
pub fn their_reading(db: State, user: User, shared: Pairing, today: Date) -> Reading? {
  if not may_see_other(db, user.id, shared, today) { return none }
  db.readings.get((shared.other_than(user.id), shared.book_id))
}

// Whether the pairing's other reader may see the user's progress.
pub fn shares_progress(db: State, user: User, shared: Pairing, today: Date) -> Bool {
  may_see_other(db, shared.other_than(user.id), shared, today)
}

// Sending an invitation shares the sender's progress, but gives them no right to the other's.
fn may_see_other(db: State, viewer_id: Str, shared: Pairing, today: Date) -> Bool {
  claim every id: Text {
    if db.pairings.row(id) == shared and shared.includes(viewer_id) {
      result == promises.may_see_progress(
        db,
        viewer_id,
        shared.book_id,
        promises.other_in(shared, viewer_id),
        today,
      )
    }
  }

  other_id = shared.other_than(viewer_id)
  if has_turned_away(db, other_id, shared.book_id, viewer_id) { return false }
  is_offered = shared.stage == :agreed or is_invited(db, viewer_id, shared)
  (shared.includes(viewer_id) and is_offered)
    or is_available_to(db, viewer_id, shared.book_id, other_id, today)
}

// ## Partners

// The user's pairings at every stage, each with its id.
pub fn own_pairings(db: State, user: User) -> List<(Text, Pairing)> {
  claim every (id, pair) in result { db.pairings.row(id) == pair }
  claim every id: Text {
    promises.is_in_pair(db, user.id, id) == result.any(it => it.0 == id)
  }

  db.pairings.all_with_key(it => it.reader, user.id).to_list()
}

pub fn pairing(db: State, user: User, id: Str) -> Pairing {
  if db.pairings.get(id) is some(found) and found.includes(user.id) { return found }
  fail calls.not_found("You have no such partnership.")
}

pub fn pairing_with(db: State, user: User, book_id: Str, reader_id: Str) -> (Text, Pairing)? {
  db.pairings.find(it => it.couple, (book_id, user.id, reader_id))
}

// Whether a reader has an invitation to answer in one of their pairings. While its sender is
// disabled, it waits unseen.
pub fn is_invited(db: State, reader_id: Str, shared: Pairing) -> Bool {
  shared.stage == :invited
    and shared.moved_by != reader_id
    and not db.disabled_since.has(shared.moved_by)
}

// Whether the pairing's other reader is disabled, and the user may know it. That's only for a
// partner, or someone who is waiting for their answer.
pub fn is_other_away(db: State, user: User, shared: Pairing) -> Bool {
  may_know = shared.stage == :agreed or (shared.stage == :invited and shared.moved_by == user.id)
  shared.includes(user.id) and may_know and db.disabled_since.has(shared.other_than(user.id))
}

// This tests the caller too, who may have been disabled since their call was let in.
pub fn may_become_partners(db: State, shared: Pairing) -> Bool {
  not db.disabled_since.has(shared.first_id) and not db.disabled_since.has(shared.second_id)
}

// The readings of those whom the user may invite to a book, each with its reader's id.
pub fn readers_to_invite(
  db: State,
  user: User,
  book_id: Str,
  today: Date,
) -> List<(Text, Reading)> {
  claim result.all_distinct(it => it.0)
  claim every (id, reading) in result {
    promises.may_invite(db, user.id, book_id, id, today)
      and db.readings.row((id, book_id)) == reading
  }

  claim every id: Text {
    if promises.may_invite(db, user.id, book_id, id, today) { result.any(it => it.0 == id) }
  }

  rows = db.readings.all_with_key(it => it.unfinished_book, book_id).to_list()
  prove every (key, reading) in rows { key.1 == book_id and db.readings.row(key) == reading }
  prove every id: Text {
    if promises.is_available_to(db, user.id, book_id, id, today) {
      rows.any(it => it.0 == (id, book_id))
    }
  }

  readers = rows.map(((key, reading)) => (key.0, reading))
  prove readers.all_distinct(it => it.0)
  readers.filter(((reader_id, _)) => may_invite(db, user, book_id, reader_id, today))
}

pub fn may_invite(db: State, user: User, book_id: Str, reader_id: Str, today: Date) -> Bool {
  claim result == promises.may_invite(db, user.id, book_id, reader_id, today)

  if not is_available_to(db, user.id, book_id, reader_id, today) { return false }
  (_, earlier) = pairing_with(db, user, book_id, reader_id) else return true
  earlier.may_move(user.id, :invited)
}

// Whether one reader has turned the other down or left them, and hasn't invited them since.
pub fn has_turned_away(db: State, one_id: Str, book_id: Str, other_id: Str) -> Bool {
  claim result == promises.has_turned_away(db, one_id, book_id, other_id)

  (_, shared) = db.pairings.find(it => it.couple, (book_id, one_id, other_id)) else return false
  shared.stage is :declined | :ended and shared.moved_by == one_id
}

fn is_available_to(db: State, viewer_id: Str, book_id: Str, reader_id: Str, today: Date) -> Bool {
  reader_id != viewer_id
    and db.readings.has((viewer_id, book_id))
    and is_available(db, book_id, reader_id, today)
}

// Anyone who is signed in may know this much about a book's readers.
pub fn available_count(db: State, book_id: Str, today: Date) -> Int {
  keys = db.readings.all_with_key(it => it.unfinished_book, book_id).keys()
  keys.count(key => is_available(db, book_id, key.0, today))
}

fn is_available(db: State, book_id: Str, reader_id: Str, today: Date) -> Bool {
  not db.disabled_since.has(reader_id)
    and db.readings.get((reader_id, book_id)) is some(theirs)
    and theirs.is_available(today)
}

// ## Notes

pub fn pairing_to_write_in(db: State, user: User, id: Str) -> Pairing {
  shared = pairing(db, user, id)
  if shared.stage != :agreed {
    fail calls.forbidden("You can only write notes while you're partners.")
  }

  shared
}

// Both readers may know who wrote each of their notes, when, and where it's pinned.
pub fn notes(db: State, user: User, pairing_id: Str) -> List<(Text, Note)> {
  claim succeeds == promises.is_in_pair(db, user.id, pairing_id)

  // It has each of the pair's notes once, and no other.
  claim if succeeds { result.all_distinct(it => it.0) }
  claim if succeeds {
    every (id, note) in result { db.notes.row(id) == note and note.pairing_id == pairing_id }
  }

  claim if succeeds {
    every id: Text {
      if db.notes.row(id)?.pairing_id == pairing_id { result.any(it => it.0 == id) }
    }
  }

  _ = pairing(db, user, pairing_id)
  db.notes.all_with_key(it => it.pairing, pairing_id).to_list()
}

// A stranger gets the same answer as if the note were gone.
fn shared_note(db: State, user: User, id: Str) -> Note {
  if db.notes.get(id) is some(note)
      and db.pairings.get(note.pairing_id) is some(shared)
      and shared.includes(user.id) {
    return note
  }

  fail calls.not_found("That note has been deleted.")
}

pub fn note_to_answer(db: State, user: User, id: Str) -> Note {
  note = shared_note(db, user, id)
  _ = pairing_to_write_in(db, user, note.pairing_id)
  if not is_open_to(db, user, note) { fail calls.forbidden("You haven't reached that note yet.") }
  note
}

pub fn own_note(db: State, user: User, id: Str) -> (Note, NoteText) {
  note = shared_note(db, user, id)
  if note.author_id != user.id { fail calls.forbidden("Only its author can change a note.") }
  (note, note_text(db, user, id) else panic("a note and its text are saved together"))
}

// Returns none if the note is sealed, or isn't meant for the user. A claim in main.stet makes this
// the only way to a note's text.
pub fn note_text(db: State, user: User, id: Str) -> NoteText? {
  claim (result is not none)
    == (db.note_texts.has(id)
      and db.notes.get(id) is some(pinned)
      and promises.is_open_to(db, user.id, pinned))
  claim if result is some(text) { promises.is_text_of(db, id, text) }

  if not is_open_to(db, user, try db.notes.get(id)) { return none }
  stored = try db.note_texts.get(id)
  copy try stored.read(private_rows.read_as(stored.owner))
}

pub fn is_open_to(db: State, user: User, note: Note) -> Bool {
  shared = db.pairings.get(note.pairing_id) else return false
  if not shared.includes(user.id) { return false }
  if note.author_id == user.id { return true }
  find_own_reading(db, user, shared.book_id) is some(mine)
    and mine.position.has_reached(note.position)
}

// Whether this is a partner's note that has opened, and that the user hasn't seen yet.
pub fn is_new_to(db: State, user: User, note: Note) -> Bool {
  note.author_id != user.id and not note.is_read and is_open_to(db, user, note)
}

// `theirs` is the partner's position, if the user may see it. Without that right, a label would
// show how far they've got, so there's only what the user was entitled to when the note was read.
pub fn label(user: User, note: Note, theirs: Position?) -> Label? {
  if note.author_id != user.id { return none }
  if note.receipt is some(receipt) and receipt.was_in_sight { return :seen(receipt.day) }
  position = try theirs
  if note.is_read { return :seen(note.receipt?.day) }
  if position.has_reached(note.position) { :unread } else { :sealed }
}
