// The notes that partners leave each other.
import calls { Edit, Seen }
import time
import server/backend { Now, ServerZone, Tx, User }
import server/private_rows { Private }
import ../share/position { PageCount, PageNumber, Position }
import ./access
import ./calendar
import ./note { Label, Note, NoteText, Receipt, max_notes_a_day, max_notes_in_pairing }
import ./promises
import ./shelf
import ./state { State }

// `text` and `version` are none while the note is sealed.
pub data ShownNote {
  key id: Text,
  is_mine: Bool,
  position: Position,
  written_at: Moment,
  text: NoteText?,
  version: Int?,
  is_new: Bool,
  label: Label?,
}

// A pair's notes in the order of the book, and oldest first at any one place.
export query list(
  user: User,
  db: State,
  now: Now,
  zone: ServerZone,
  pairing_id: Text,
) -> List<ShownNote> {
  claim succeeds == promises.is_in_pair(db, user.id, pairing_id)

  // Each one is a note of this pair's, with its own place and time. It has a text just when it's
  // open, and that's its own text.
  claim if succeeds {
    every it in result {
      db.notes.row(it.id) is some(note)
        and note.pairing_id == pairing_id
        and it.is_mine == (note.author_id == user.id)
        and it.position == note.position
        and it.written_at == note.written_at
        and it.is_new == promises.is_new_to(db, user.id, note)
        and it.version
          == (if promises.is_open_to(db, user.id, note) { some(note.version) } else { none })
        and (it.text is not none)
          == (db.note_texts.has(it.id) and promises.is_open_to(db, user.id, note))
        and if it.text is some(text) { promises.is_text_of(db, it.id, text) }
    }
  }

  claim if succeeds {
    every it in result {
      db.notes.row(it.id) is some(note)
        and it.label == promises.label_for(db, user.id, note, calendar.today(now, zone))
    }
  }

  // Someone who has been turned down or left isn't told what the other has reached or read since.
  claim if succeeds
      and db.pairings.row(pairing_id) is some(pair)
      and pair.stage is :declined | :ended
      and pair.moved_by != user.id {
    every it in result {
      it.label is none or db.notes.row(it.id)?.receipt?.was_in_sight == true
    }
  }

  // None is left out, or listed twice.
  claim if succeeds {
    result.all_distinct(it => it.id) and every id: Text {
      if db.notes.row(id)?.pairing_id == pairing_id { result.any(it => it.id == id) }
    }
  }

  claim if succeeds {
    every i in 1..result.size { result[i].position.has_reached(result[i - 1].position) }
  }

  pairing = access.pairing(db, user, pairing_id)
  theirs = access.their_reading(db, user, pairing, calendar.today(now, zone))?.position
  var shown = access.notes(db, user, pairing_id).map(((id, note)) => ShownNote {
    id,
    is_mine: note.author_id == user.id,
    position: note.position,
    written_at: note.written_at,
    text: access.note_text(db, user, id),
    version: if access.is_open_to(db, user, note) { note.version } else { none },
    is_new: access.is_new_to(db, user, note),
    label: access.label(user, note, theirs),
  })

  shown.sort_with((a, b) => not a.position.has_reached(b.position))
  shown
}

// `pages` is the page count that the writer's screen showed. Returns the note's id.
export mutation pin(
  user: User,
  edit db: State,
  edit tx: Tx,
  pairing_id: Text,
  pages: PageCount,
  page: PageNumber,
  text: NoteText,
) -> Text {
  // A partner can pin a note to any page of their own edition, and that's where it's saved.
  claim succeeds
    == (promises.is_partner_in(old db, user.id, pairing_id)
      and (old db).pairings.row(pairing_id) is some(pair)
      and (old db).readings.row((user.id, pair.book_id))?.position.pages == pages
      and 1 <= page <= pages
      and promises.has_room(old db, user.id, pairing_id, old tx.now))
  claim if succeeds {
    adds_note(old db, db, result, user.id, pairing_id, page, pages, text)
  }

  pairing = access.pairing_to_write_in(db, user, pairing_id)

  // Someone who hasn't opened the book has already reached page 0.
  if page == 0 {
    fail calls.invalid("Pin it to page 1 or later.", field: "page")
  }

  position = shelf.position_in(access.own_reading(db, user, pairing.book_id), page, pages)
  add(edit db, edit tx, user, pairing_id, position, text)
}

// A reply goes at exactly the note's position, which may be between two pages of the writer's
// edition.
export mutation reply(
  user: User,
  edit db: State,
  edit tx: Tx,
  note_id: Text,
  text: NoteText,
) -> Text {
  spec answered = (old db).notes.row(note_id)

  claim succeeds
    == (answered is some(it)
      and promises.is_partner_in(old db, user.id, it.pairing_id)
      and promises.is_open_to(old db, user.id, it)
      and promises.has_room(old db, user.id, it.pairing_id, old tx.now))
  claim if succeeds and answered is some(it) {
    adds_note(old db, db, result, user.id, it.pairing_id, it.position.page, it.position.pages, text)
  }

  note = access.note_to_answer(db, user, note_id)
  add(edit db, edit tx, user, note.pairing_id, note.position, text)
}

export mutation reword(
  user: User,
  edit db: State,
  note_id: Text,
  change: Edit<NoteText>,
) -> NoteText {
  // What was typed becomes this note's text, and no other's.
  claim if succeeds {
    access.note_text(old db, user, note_id) is some(was)
      and result == change.over(was)
      and promises.is_text_of(db, note_id, result)
      and promises.changes_only_note(old db, db, note_id)
  }

  // The same words change nothing, and new ones haven't been read.
  claim if succeeds {
    if access.note_text(old db, user, note_id) == result {
      identical(db, old db)
    } else {
      db.notes.row(note_id) is some(saved) and not saved.is_read and saved.receipt is none
    }
  }

  (note, old_text) = access.own_note(db, user, note_id)
  _ = access.pairing_to_write_in(db, user, note.pairing_id)
  text = change.over(old_text)
  if text != old_text {
    db.notes.put(note_id, Note { ..note, is_read: false, receipt: none, version: note.version + 1 })
    db.note_texts.put(note_id, Private(user.id, text))
  }

  text
}

export mutation delete(user: User, edit db: State, note_id: Text, seen: Seen<NoteText>) {
  claim if succeeds {
    db.notes.row(note_id) is none
      and db.note_texts.row(note_id) is none
      and promises.changes_only_note(old db, db, note_id)
  }

  (_, text) = access.own_note(db, user, note_id)
  seen.check_unchanged(text)
  db.notes.remove(note_id)
  db.note_texts.remove(note_id)
}

pub data Wording { note_id: Text, version: Int }

// The page names what it has shown, since notes may have come, opened or been reworded meanwhile.
export mutation mark_read(
  user: User,
  edit db: State,
  now: Now,
  zone: ServerZone,
  pairing_id: Text,
  wordings: List<Wording>,
) {
  claim succeeds == promises.is_in_pair(old db, user.id, pairing_id)

  // No note is added or deleted.
  claim every id: Text {
    (db.notes.row(id) is none) == ((old db).notes.row(id) is none)
  }

  // Nothing is marked that wasn't shown in the words that it has now.
  claim every note_id: Text {
    if (old db).notes.row(note_id) is some(was)
        and not wordings.has(Wording { note_id, version: was.version }) {
      db.notes.row(note_id) == was
    }
  }

  // Each of the pair's notes that was shown while it was new gets today's date, and no other does.
  claim if succeeds and (old db).pairings.row(pairing_id) is some(pair) {
    spec day = calendar.today(now, zone)
    spec author_id = promises.other_in(pair, user.id)
    spec author_may_see_progress =
      promises.may_see_progress(old db, author_id, pair.book_id, user.id, day)
    every note_id: Text {
      if (old db).notes.row(note_id) is some(was) {
        spec is_newly_read = was.pairing_id == pairing_id
          and promises.is_new_to(old db, user.id, was)
          and wordings.has(Wording { note_id, version: was.version })
        db.notes.row(note_id)
          == if is_newly_read {
            Note {
              ..was,
              is_read: true,
              receipt: Receipt { day, was_in_sight: author_may_see_progress },
            }
          } else {
            was
          }
      }
    }
  }

  today = calendar.today(now, zone)
  was_in_sight = access.shares_progress(db, user, access.pairing(db, user, pairing_id), today)
  shown = Set.of(wordings)
  notes = access.notes(db, user, pairing_id)
  for at, (id, note) in notes {
    invariant every other_id: Text {
      notes[..at].any(it => it.0 == other_id)
        or db.notes.row(other_id) == (old db).notes.row(other_id)
    }

    invariant every (done_id, was) in notes[..at] {
      db.notes.row(done_id)
        == if shown.has(Wording { note_id: done_id, version: was.version })
            and promises.is_new_to(old db, user.id, was) {
              Note { ..was, is_read: true, receipt: Receipt { day: today, was_in_sight } }
            } else {
              was
            }
    }

    if shown.has(Wording { note_id: id, version: note.version })
        and access.is_new_to(db, user, note) {
      db.notes.put(id, Note {
        ..note,
        is_read: true,
        receipt: Receipt { day: today, was_in_sight },
      })
    }
  }
}

fn add(
  edit db: State,
  edit tx: Tx,
  user: User,
  pairing_id: Str,
  position: Position,
  text: NoteText,
) -> Text {
  check_room(db, user, pairing_id, tx.now)
  id = tx.new_id()
  db.notes.insert(id, Note { pairing_id, author_id: user.id, position, written_at: tx.now })
  db.note_texts.insert(id, Private(user.id, text))
  id
}

fn check_room(db: State, user: User, pairing_id: Str, now: Moment) {
  if db.notes.count_by(it => it.author_in_pairing, (user.id, pairing_id)) >= max_notes_in_pairing {
    fail calls.invalid(
      "You've written {max_notes_in_pairing.with_commas()} notes here. Delete one to make room."
    )
  }

  if db.notes.count_by(it => it.author_on_day, (user.id, time.date(now))) >= max_notes_a_day {
    fail calls.invalid("You can write {max_notes_a_day} notes a day. Try again this time tomorrow.")
  }
}

// Whether the only difference is one new note, which has all of these.
spec fn adds_note(
  before: State,
  after: State,
  id: Str,
  author_id: Str,
  pairing_id: Str,
  page: Int,
  pages: Int,
  text: NoteText,
) -> Bool {
  before.notes.row(id) is none
    and after.notes.row(id) is some(saved)
    and saved.author_id == author_id
    and saved.pairing_id == pairing_id
    and saved.position.page == page
    and saved.position.pages == pages
    and promises.is_text_of(after, id, text)
    and promises.changes_only_note(before, after, id)
}
