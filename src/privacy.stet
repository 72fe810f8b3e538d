// Proves that a sealed note's text makes no difference to what a user is sent, even in a count, an
// order or a refusal. Each function here makes some calls, changes a text, and makes them again.
// Nothing calls this code. Add each new query that lists or counts notes.
import calls { Edit, Seen }
import server/backend { Now, ServerZone, User }
import server/private_rows { Private }
import ./note { NoteText }
import ./notes
import ./partners
import ./promises
import ./state { State }

type Outcome<T, E> = replied(T) | refused(E)

fn outcome<T, E>(call: fn() -> T fails E) -> Outcome<T, E> {
  :replied(call() catch failure { return :refused(failure) })
}

// This covers a partner who hasn't reached the note, and everyone outside its pair.
pub fn a_sealed_text_changes_no_list_of_notes(
  user: User,
  edit db: State,
  now: Now,
  zone: ServerZone,
  pairing_id: Text,
  note_id: Text,
  other_text: Private<NoteText>,
) -> ProofOnly<Bool> fails nothing {
  claim result

  spec is_open = db.notes.row(note_id) is some(note) and promises.is_open_to(db, user.id, note)
  before = outcome(() => notes.list(user, db, now, zone, pairing_id))
  db.note_texts.put(note_id, other_text)
  after = outcome(() => notes.list(user, db, now, zone, pairing_id))
  proof_only(is_open or identical(before, after))
}

pub fn no_text_changes_a_partnership(
  user: User,
  edit db: State,
  now: Now,
  zone: ServerZone,
  pairing_id: Text,
  note_id: Text,
  other_text: Private<NoteText>,
) -> ProofOnly<Bool> fails nothing {
  claim result

  all_before = outcome(() => partners.list(user, db, now, zone))
  one_before = outcome(() => partners.one(user, db, now, zone, pairing_id))
  db.note_texts.put(note_id, other_text)
  all_after = outcome(() => partners.list(user, db, now, zone))
  one_after = outcome(() => partners.one(user, db, now, zone, pairing_id))
  proof_only(identical(all_before, all_after) and identical(one_before, one_after))
}

// These two mutations compare what the caller sends with the saved text.
pub type Guess = reword(Edit<NoteText>) | delete(Seen<NoteText>)

fn send(guess: Guess, user: User, edit db: State, note_id: Text) {
  match guess {
    :reword(change) => _ = notes.reword(user, edit db, note_id, change)
    :delete(seen) => notes.delete(user, edit db, note_id, seen)
  }
}

// Anyone but its author is refused, and in the same words whether or not they guessed right.
pub fn a_guess_at_a_text_is_never_confirmed(
  guess: Guess,
  user: User,
  edit db: State,
  note_id: Text,
  other_text: Private<NoteText>,
) -> ProofOnly<Bool> fails nothing {
  claim result

  if db.notes.get(note_id)?.author_id == user.id { return proof_only(true) }
  var other_db = copy db

  // allow(lost-edit): Only the two replies matter.
  other_db.note_texts.put(note_id, other_text)
  before = outcome(() => send(guess, user, edit db, note_id))
  after = outcome(() => send(guess, user, edit other_db, note_id))
  proof_only(before is :refused(_) and identical(before, after))
}
