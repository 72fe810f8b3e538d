// These tests break each rule in `State.rules` on purpose. The mutations never do, so nothing else
// would notice if a rule were weakened or removed.
import time { Date }
import ../share/position { place }
import ./book { BookDetails }
import ./helpers/dates { march }
import ./note { Receipt }
import ./pairing { Stage }
import ./reading_break { Break }

fn book_called(title: Str) -> Book {
  Book { details: BookDetails { title, author: "Jane Austen" } }
}

fn on_page(page: Int) -> Reading {
  Reading {
    format: :paperback,
    position: place(page, 300),
    started_on: march(1),
    moved_on: march(1),
  }
}

fn holiday(return_day: Date?) -> Break { Break { first_day: march(1), return_day } }

fn ann_and(other_id: Str, stage: Stage, moved_by: Str) -> Pairing {
  Pairing { book_id: "emma", first_id: "ann", second_id: other_id, stage, moved_by }
}

fn note_by(author_id: Str, pairing_id: Str = "ann-bo", page: Int = 50) -> Note {
  Note { pairing_id, author_id, position: place(page, 300), written_at: Moment.epoch() }
}

fn read_on(day: Int, was_in_sight: Bool = false) -> Note {
  Note { ..note_by("ann"), is_read: true, receipt: Receipt { day: march(day), was_in_sight } }
}

// Ann is Bo's partner, has invited Cy, and was turned down by Di. Bo has just reached her note
// "hello", read "earlier" before there were receipts and "dated" on March 1, and is short of
// "later". Cy has finished, and Ann is on a break.
fn sample_state() -> State {
  var sample = State {}
  sample.books.insert("emma", book_called("Emma"))
  sample.readings.insert(("ann", "emma"), Reading { ..on_page(10), breaks: [holiday(none)] })
  sample.readings.insert(("bo", "emma"), on_page(50))
  sample.readings.insert(("cy", "emma"), on_page(300))
  sample.pairings.insert("ann-bo", ann_and("bo", :agreed, "bo"))
  sample.pairings.insert("ann-cy", ann_and("cy", :invited, "ann"))
  sample.pairings.insert("ann-di", ann_and("di", :declined, "di"))
  sample.notes.insert("hello", note_by("ann"))
  sample.notes.insert("earlier", Note { ..note_by("ann", page: 5), is_read: true })
  sample.notes.insert("dated", read_on(1))
  sample.notes.insert("later", note_by("ann", page: 51))
  for id in ["hello", "earlier", "dated", "later"] {
    sample.note_texts.insert(id, Private("ann", "Hello"))
  }

  sample
}

// Returns whether the rules let `user_id` make this edit to the sample.
fn is_allowed(user_id: Str, role: Role = :reader, make_edit: fn(edit State)) -> Bool {
  before = sample_state()
  var after = copy before, tx = saved_state.fake_tx(user_id, Moment.epoch(), role.rank())
  make_edit(edit after)
  saved_state.run_rules(before, after, edit tx)
  tx.broken_rule is none
}

test "only a librarian can set someone else's name" {
  expect is_allowed("ann", db => db.names.put("ann", "Ann"))
  expect not is_allowed("bo", db => db.names.put("ann", "Ann"))
  expect is_allowed("bo", :librarian, db => db.names.put("ann", "Ann"))
}

test "only a librarian can disable or enable someone" {
  expect is_allowed("lib", :librarian, db => db.disabled_since.put("ann", Moment.epoch()))
  expect not is_allowed("bo", db => db.disabled_since.put("ann", Moment.epoch()))
}

test "only a librarian can list or change a book" {
  id = each("emma", "new")
  expect is_allowed("lib", :librarian, db => db.books.put(id, book_called("Persuasion")))
  expect not is_allowed("ann", db => db.books.put(id, book_called("Persuasion")))
}

test "a book is never deleted" {
  expect not is_allowed("lib", :admin, db => db.books.remove("emma"))
}

test "nobody can change another reader's progress" {
  role = each(Role.reader, Role.librarian, Role.admin)
  day = DayOfReading { position: place(1, 300) }
  further = Reading { ..on_page(20), breaks: [holiday(none)] }
  expect is_allowed("ann", db => db.readings.put(("ann", "emma"), further))
  expect not is_allowed("bo", role, db => db.readings.put(("ann", "emma"), further))
  expect not is_allowed("bo", role, db => db.readings.put(("di", "emma"), on_page(20)))
  expect not is_allowed("bo", role, db => db.readings.remove(("ann", "emma")))
  expect not is_allowed("bo", role, db => db.diary.put(("ann", "emma", march(1)), day))
}

test "a book keeps its finishing day for as long as it's finished" {
  page = each(299, 300)
  later = Reading { ..on_page(page), moved_on: march(2) }
  expect is_allowed("cy", db => db.readings.put(("cy", "emma"), later)) == (page == 299)
  expect is_allowed("bo", db => db.readings.put(("bo", "emma"), later))
}

test "a new page removes no break, unless it finishes the book" {
  page = each(9, 10, 11, 300)
  is_back = Reading { ..on_page(page), breaks: [holiday(march(2))] }
  expect is_allowed("ann", db => db.readings.put(("ann", "emma"), is_back))
  expect is_allowed("ann", db => db.readings.put(("ann", "emma"), on_page(page)))
    == (page is 10 | 300)
}

test "readers are partners only when both have agreed" {
  expect is_allowed("cy", db => db.pairings.put("ann-cy", ann_and("cy", :agreed, "cy")))
  mover = each("ann", "cy")
  expect not is_allowed("ann", db => db.pairings.put("ann-cy", ann_and("cy", :agreed, mover)))
  expect not is_allowed("ann", db => db.pairings.put("new", ann_and("ed", :agreed, "ann")))
}

test "nobody becomes the partner of a reader who is disabled" {
  disabled_id = each("ann", "bo", "cy")
  may_agree = is_allowed("cy", :librarian, db => {
    db.disabled_since.put(disabled_id, Moment.epoch())
    db.pairings.put("ann-cy", ann_and("cy", :agreed, "cy"))
  })

  expect may_agree == (disabled_id == "bo")
}

test "only its two readers move a pairing, a step at a time" {
  expect is_allowed("ann", db => db.pairings.put("new", ann_and("ed", :invited, "ann")))
  expect not is_allowed("ann", db => db.pairings.put("new", ann_and("ed", :invited, "ed")))
  expect not is_allowed("ann", db => db.pairings.put("ann-di", ann_and("di", :invited, "ann")))
  expect not is_allowed("ann", db => db.pairings.remove("ann-di"))
  expect not is_allowed("ann", db => db.pairings.put("ann-bo", ann_and("ed", :ended, "ann")))
  expect not is_allowed("lib", :admin, db => db.pairings.put("ann-bo", ann_and("bo", :ended, "bo")))
}

fn add_note(edit db: State, note: Note) {
  db.notes.insert("new", note)
  db.note_texts.insert("new", Private(note.author_id, "Hello"))
}

fn reword_hello(edit db: State, writer_id: Str) {
  db.notes.put("hello", Note { ..note_by("ann"), version: 1 })
  db.note_texts.put("hello", Private(writer_id, "Hi"))
}

fn delete_note(edit db: State, id: Str) {
  db.notes.remove(id)
  db.note_texts.remove(id)
}

test "only a partner writes or rewords a note, and only their own" {
  expect is_allowed("bo", db => add_note(edit db, note_by("bo")))
  expect not is_allowed("bo", db => add_note(edit db, note_by("ann")))
  expect not is_allowed("cy", db => add_note(edit db, note_by("cy")))
  expect not is_allowed("ann", db => add_note(edit db, note_by("ann", "ann-cy")))
  expect is_allowed("ann", db => reword_hello(edit db, "ann"))
  expect not is_allowed("bo", db => reword_hello(edit db, "bo"))
}

test "nobody saves another's text as a note of their own" {
  expect not is_allowed("bo", db => {
    db.notes.insert("new", note_by("bo"))
    db.note_texts.insert("new", db.note_texts.get("later") else panic("it's in the sample"))
  })
}

test "a note stays where it was pinned, until its author deletes it" {
  expect is_allowed("bo", db => db.notes.put("hello", Note { ..note_by("ann"), is_read: true }))
  expect not is_allowed(each("ann", "bo"), db => db.notes.put("hello", note_by("ann", page: 1)))
  expect not is_allowed("bo", db => db.notes.put("hello", note_by("bo")))
  expect is_allowed("ann", db => delete_note(edit db, "hello"))
  expect not is_allowed("bo", db => delete_note(edit db, "hello"))
}

test "a note and its text are saved and deleted together" {
  expect not is_allowed("ann", db => db.notes.put("new", note_by("ann")))
  expect not is_allowed("ann", db => db.notes.remove("hello"))
  expect not is_allowed(each("ann", "bo"), db => db.note_texts.remove("hello"))
}

// Has Bo write this many notes on each of a run of days.
fn add_notes_daily(edit db: State, counts: [Int]) {
  for day, count in counts {
    note = Note { ..note_by("bo"), written_at: Moment.epoch() + 24h * day }
    for i in 0..count {
      db.notes.insert("{day}-{i}", note)
      db.note_texts.insert("{day}-{i}", Private("bo", "Hello"))
    }
  }
}

test "nobody adds a note beyond their limits" {
  expect is_allowed("bo", db => add_notes_daily(edit db, [500, 500]))
  expect not is_allowed("bo", db => add_notes_daily(edit db, [501]))
  expect not is_allowed("bo", db => add_notes_daily(edit db, [500, 500, 1]))
}

fn set_read(edit db: State, id: Str, is_read: Bool) {
  _ = db.notes.update(id, saved => { saved.is_read = is_read })
}

test "only a partner who has reached a note marks it as read" {
  expect is_allowed("bo", db => set_read(edit db, "hello", true))
  expect not is_allowed("bo", db => set_read(edit db, "later", true))
  expect not is_allowed("cy", :admin, db => set_read(edit db, "hello", true))
  expect not is_allowed("ann", db => add_note(edit db, Note { ..note_by("ann"), is_read: true }))
  expect not is_allowed("ann", db => {
    db.readings.put(("ann", "emma"), on_page(300))
    set_read(edit db, "hello", true)
  })
}

test "a note becomes unread just when it's reworded" {
  (is_read, version) = (each(false, true), each(0, 1))
  may_reword = is_allowed("ann", db => {
    db.note_texts.put("earlier", Private("ann", "Hi"))
    db.notes.put("earlier", Note { ..note_by("ann", page: 5), is_read, version })
  })

  expect may_reword == (not is_read and version == 1)
  expect not is_allowed("ann", db => db.notes.put("hello", Note { ..note_by("ann"), version: 1 }))
  expect not is_allowed("ann", db => db.note_texts.put("earlier", Private("ann", "Hi")))
  expect not is_allowed(each("ann", "bo", "cy"), db => set_read(edit db, "earlier", false))
}

test "a note keeps its receipt for as long as it's read" {
  expect is_allowed("bo", db => db.notes.put("hello", read_on(2)))
  user_id = each("ann", "bo")
  for note in [read_on(2), read_on(1, true), Note { ..read_on(1), receipt: none }] {
    expect not is_allowed(user_id, db => db.notes.put("dated", note))
  }

  expect not is_allowed(user_id, db => {
    _ = db.notes.update("earlier", saved => { saved.receipt = read_on(2).receipt })
  })
}
