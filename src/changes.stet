// Questions about one change to the saved data, from which `State.rules` makes its rules.
import time
import ./note { Note, max_notes_a_day, max_notes_in_pairing }
import ./pairing
import ./state { State }

pub fn touches_only_own_progress(before: State, after: State, user_id: Str) -> Bool {
  after.readings.all_changes(before.readings, (key, _, _) => key.0 == user_id)
    and after.diary.all_changes(before.diary, (key, _, _) => key.0 == user_id)
}

pub fn keeps_finishing_days(before: State, after: State) -> Bool {
  after.readings.all_changes(before.readings, (_, old_reading, new_reading) => {
    (some(previous), some(next)) = (old_reading, new_reading) else return true
    stays_finished = previous.position.is_the_end() and next.position.is_the_end()
    not stays_finished or next.moved_on == previous.moved_on
  })
}

// A new page may give a break a return day, so each is known by its first.
pub fn keeps_breaks_on_a_new_page(before: State, after: State) -> Bool {
  after.readings.all_changes(before.readings, (_, old_reading, new_reading) => {
    (some(previous), some(next)) = (old_reading, new_reading) else return true
    if next.position == previous.position or next.position.is_the_end() { return true }
    previous.breaks.all(was => next.breaks.any(it => it.first_day == was.first_day))
  })
}

pub fn steps_pairings_by_the_rules(before: State, after: State, user_id: Str) -> Bool {
  after.pairings.all_changes(before.pairings, (_, old_pairing, new_pairing) => {
    pairing.is_allowed_change(user_id, old_pairing, new_pairing)
  })
}

// This doesn't use `pairing.is_allowed_change`, so it would catch a mistake there.
pub fn pairs_only_by_consent(before: State, after: State, user_id: Str) -> Bool {
  after.pairings.all_changes(before.pairings, (_, old_pairing, new_pairing) => {
    if new_pairing?.stage != :agreed { return true }
    asked = old_pairing else return false
    asked.stage == :invited
      and user_id != asked.moved_by
      and (user_id == asked.first_id or user_id == asked.second_id)
  })
}

pub fn pairs_nobody_disabled(before: State, after: State) -> Bool {
  after.pairings.all_changes(before.pairings, (_, _, new_pairing) => {
    pair = new_pairing else return true
    pair.stage != :agreed
      or not (after.disabled_since.has(pair.first_id) or after.disabled_since.has(pair.second_id))
  })
}

pub fn writes_only_as_a_partner(before: State, after: State, user_id: Str) -> Bool {
  new_notes_pass = after.notes.all_changes(before.notes, (id, old_note, _) => {
    old_note is not none or may_write(after, user_id, id)
  })

  new_notes_pass and after.note_texts.all_changes(before.note_texts, (id, _, new_text) => {
    text = new_text else return true

    // Code can copy a text without reading it, and a copy would open with its new note.
    text.owner == user_id and may_write(after, user_id, id)
  })
}

// Whether this is the note's author, and they're still a partner in its pairing.
fn may_write(db: State, user_id: Str, note_id: Str) -> Bool {
  note = db.notes.get(note_id) else return false
  shared = db.pairings.get(note.pairing_id) else return false
  note.author_id == user_id and shared.stage == :agreed and shared.includes(user_id)
}

pub fn adds_notes_within_limits(before: State, after: State) -> Bool {
  after.notes.all_changes(before.notes, (_, old_note, new_note) => {
    if old_note is not none { return true }
    added = new_note else return true
    in_pairing =
      after.notes.count_by(it => it.author_in_pairing, (added.author_id, added.pairing_id))
    on_day =
      after.notes.count_by(it => it.author_on_day, (added.author_id, time.date(added.written_at)))
    in_pairing <= max_notes_in_pairing and on_day <= max_notes_a_day
  })
}

pub fn keeps_notes_in_place(before: State, after: State, user_id: Str) -> Bool {
  after.notes.all_changes(before.notes, (_, old_note, new_note) => {
    previous = old_note else return true
    next = new_note else return previous.author_id == user_id
    next == Note { ..previous, is_read: next.is_read, receipt: next.receipt, version: next.version }
  })
}

pub fn keeps_texts_with_notes(before: State, after: State) -> Bool {
  texts_follow = after.notes.all_changes(before.notes, (id, old_note, new_note) => {
    is_edit = old_note is not none and new_note is not none
    is_edit or after.note_texts.has(id) == (new_note is not none)
  })

  texts_follow and after.note_texts.all_changes(before.note_texts, (id, _, new_text) => {
    after.notes.has(id) == (new_text is not none)
  })
}

pub fn marks_read_only_what_was_reached(before: State, after: State, user_id: Str) -> Bool {
  after.notes.all_changes(before.notes, (_, old_note, new_note) => {
    next = new_note else return true
    not next.is_read or old_note?.is_read == true or has_reached_as_partner(after, user_id, next)
  })
}

// A former partner counts, since the notes that they were left still open.
fn has_reached_as_partner(db: State, user_id: Str, note: Note) -> Bool {
  shared = db.pairings.get(note.pairing_id) else return false
  theirs = db.readings.get((user_id, shared.book_id)) else return false
  user_id != note.author_id
    and shared.includes(user_id)
    and theirs.position.has_reached(note.position)
}

// A note that isn't read has no receipt, so only the change that marks one can give it a day.
pub fn keeps_receipts(before: State, after: State) -> Bool {
  after.notes.all_changes(before.notes, (_, old_note, new_note) => {
    (some(previous), some(next)) = (old_note, new_note) else return true
    not (previous.is_read and next.is_read) or next.receipt == previous.receipt
  })
}

// Its version changes just then too. `writes_only_as_a_partner` says who may reword it.
pub fn marks_unread_just_when_reworded(before: State, after: State) -> Bool {
  only_then = after.notes.all_changes(before.notes, (id, old_note, new_note) => {
    became_unread = old_note?.is_read == true and new_note?.is_read == false
    has_new_version =
      old_note is some(was) and new_note is some(next) and next.version != was.version
    not (became_unread or has_new_version) or after.note_texts.get(id) != before.note_texts.get(id)
  })

  only_then and after.note_texts.all_changes(before.note_texts, (id, _, _) => {
    next = after.notes.get(id) else return true
    if next.is_read { return false }
    previous = before.notes.get(id) else return true
    next.version > previous.version
  })
}
