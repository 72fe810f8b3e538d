// NOTES.md's rules, as facts about the saved rows, for claims to name. They call none of the code
// that they judge, so that the two can't share a mistake. `Reading.outlook` has its own claims.
import time { Date }
import server/private_rows { Private }
import ./note { Label, Note, NoteText }
import ./pairing { Pairing }
import ./reading { Progress, has_stopped_reading }
import ./reading_break { is_ended_on }
import ./state { State }

// ## Progress

pub spec fn is_on_page(db: State, reader_id: Str, book_id: Str, page: Int, pages: Int) -> Bool {
  db.readings.row((reader_id, book_id)) is some(saved)
    and saved.position.page == page
    and saved.position.pages == pages
}

// Whether the reader's current break has ended today if `is_back`, and else no break has changed.
pub spec fn ends_break_if(
  is_back: Bool,
  before: State,
  after: State,
  reader_id: Str,
  book_id: Str,
  today: Date,
) -> Bool {
  was = before.readings.row((reader_id, book_id)) else return false
  saved = after.readings.row((reader_id, book_id)) else return false
  if is_back { is_ended_on(was.breaks, saved.breaks, today) } else { saved.breaks == was.breaks }
}

// Your progress in a book is shown only to you, to your partners in it, to those who have your
// invitation to answer, and, while you're available, to its other readers. It's never
// shown to someone whom you've turned away.
pub spec fn may_see_progress(
  db: State,
  user_id: Str,
  book_id: Str,
  reader_id: Str,
  today: Date,
) -> Bool {
  if has_turned_away(db, reader_id, book_id, user_id) { return false }
  user_id == reader_id or is_available_to(db, user_id, book_id, reader_id, today) or any id: Text {
    db.pairings.row(id) is some(pair)
      and is_between(pair, book_id, user_id, reader_id)
      and (pair.stage == :agreed or is_open_invitation_to(db, user_id, pair))
  }
}

// Whether this is that reader's real progress, and the user may see it.
pub spec fn is_fairly_shown(
  db: State,
  user_id: Str,
  book_id: Str,
  reader_id: Str,
  shown: Progress,
  today: Date,
) -> Bool {
  may_see_progress(db, user_id, book_id, reader_id, today)
    and db.readings.row((reader_id, book_id)) is some(saved)
    and shown == Progress {
      format: saved.format,
      position: saved.position,
      outlook: saved.outlook(today),
      current_break: saved.breaks.first_where(it => it.covers(today.day_number())),
      last_read_on: if saved.position.page == 0 or saved.position.page == saved.position.pages {
        none
      } else {
        saved.moved_on
      },
    }
}

// ## Partners

pub spec fn is_in_pair(db: State, user_id: Str, pairing_id: Str) -> Bool {
  db.pairings.row(pairing_id) is some(pair)
    and (user_id == pair.first_id or user_id == pair.second_id)
}

pub spec fn is_partner_in(db: State, user_id: Str, pairing_id: Str) -> Bool {
  is_in_pair(db, user_id, pairing_id) and db.pairings.row(pairing_id)?.stage == :agreed
}

pub spec fn is_between(pair: Pairing, book_id: Str, one_id: Str, other_id: Str) -> Bool {
  pair.book_id == book_id
    and ((pair.first_id == one_id and pair.second_id == other_id)
      or (pair.first_id == other_id and pair.second_id == one_id))
}

pub spec fn other_in(pair: Pairing, user_id: Str) -> Text {
  if user_id == pair.first_id { pair.second_id } else { pair.first_id }
}

pub spec fn is_disabled(db: State, reader_id: Str) -> Bool {
  db.disabled_since.row(reader_id) is not none
}

// Whether the user, who is in this pair, has an invitation to answer. They have none while its
// sender is disabled.
pub spec fn is_open_invitation_to(db: State, user_id: Str, pair: Pairing) -> Bool {
  pair.stage == :invited and pair.moved_by != user_id and not is_disabled(db, pair.moved_by)
}

// Whether one reader has turned the other down or left them. That lasts until they invite them
// again, which is the only move that `State.rules` then allows.
pub spec fn has_turned_away(db: State, one_id: Str, book_id: Str, other_id: Str) -> Bool {
  any id: Text {
    db.pairings.row(id) is some(pair)
      and is_between(pair, book_id, one_id, other_id)
      and pair.stage is :declined | :ended
      and pair.moved_by == one_id
  }
}

// Whether both have the book, and the reader is still reading it and looking for a partner.
pub spec fn is_available_to(
  db: State,
  user_id: Str,
  book_id: Str,
  reader_id: Str,
  today: Date,
) -> Bool {
  reader_id != user_id
    and not is_disabled(db, reader_id)
    and db.readings.row((user_id, book_id)) is not none
    and db.readings.row((reader_id, book_id)) is some(theirs)
    and theirs.is_looking
    and theirs.position.page < theirs.position.pages
    and not has_stopped_reading(theirs, today)
}

// An available reader can be invited, unless they're already invited or a partner, or have turned
// the user down or left them.
pub spec fn may_invite(db: State, user_id: Str, book_id: Str, reader_id: Str, today: Date) -> Bool {
  is_available_to(db, user_id, book_id, reader_id, today) and every id: Text {
    if db.pairings.row(id) is some(pair) and is_between(pair, book_id, user_id, reader_id) {
      pair.stage == :canceled or (pair.stage is :declined | :ended and pair.moved_by == user_id)
    }
  }
}

// Whether the user has no partner in a book, and no open invitation either way.
pub spec fn has_no_company(db: State, user_id: Str, book_id: Str) -> Bool {
  every id: Text { not is_live(db, user_id, book_id, id) }
}

pub spec fn is_live(db: State, user_id: Str, book_id: Str, pairing_id: Str) -> Bool {
  is_in_pair(db, user_id, pairing_id)
    and db.pairings.row(pairing_id) is some(pair)
    and pair.book_id == book_id
    and pair.stage is :invited | :agreed
}

// ## Notes

// Whether the user wrote this note, or is at a fraction of the book that's at least the note's.
pub spec fn is_open_to(db: State, user_id: Str, note: Note) -> Bool {
  db.pairings.row(note.pairing_id) is some(pair)
    and (user_id == pair.first_id or user_id == pair.second_id)
    and (user_id == note.author_id
      or (db.readings.row((user_id, pair.book_id)) is some(mine)
        and mine.position.page * note.position.pages >= note.position.page * mine.position.pages))
}

pub spec fn is_new_to(db: State, user_id: Str, note: Note) -> Bool {
  is_open_to(db, user_id, note) and user_id != note.author_id and not note.is_read
}

// Only its author gets a note's label, and only if they may see its reader's progress, or could
// when it was read.
pub spec fn label_for(db: State, user_id: Str, note: Note, today: Date) -> Label? {
  pair = try db.pairings.row(note.pairing_id)
  reader_id = other_in(pair, user_id)
  sees_progress = db.readings.row((reader_id, pair.book_id)) is not none
    and may_see_progress(db, user_id, pair.book_id, reader_id, today)
  may_know = user_id == note.author_id and (sees_progress or note.receipt?.was_in_sight == true)
  if not may_know { return none }
  if note.is_read { return :seen(note.receipt?.day) }
  if is_open_to(db, reader_id, note) { :unread } else { :sealed }
}

// A reader can write 500 notes a day, and keep 1,000 in each pair. This shares the two indexes with
// the code, so notes.tests checks what they count.
pub spec fn has_room(db: State, user_id: Str, pairing_id: Str, now: Moment) -> Bool {
  db.notes.count_by(it => it.author_on_day, (user_id, time.date(now))) < 500
    and db.notes.count_by(it => it.author_in_pairing, (user_id, pairing_id)) < 1_000
}

pub spec fn is_text_of(db: State, note_id: Str, text: NoteText) -> Bool {
  db.note_texts.row(note_id) is some(saved) and saved == Private(saved.owner, text)
}

// Whether the only difference is in one note and its text.
pub spec fn changes_only_note(before: State, after: State, id: Str) -> Bool {
  identical(after, State { ..before, notes: after.notes, note_texts: after.note_texts })
    and after.notes.differs_only_at(before.notes, id)
    and after.note_texts.differs_only_at(before.note_texts, id)
}
