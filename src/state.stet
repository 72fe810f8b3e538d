// What the server saves, and the rules that it follows. Rows are held in memory, and each change is
// synced to a log on disk before the reply is sent.
import calls
import time { Date }
import server/members
import server/private_rows { Private }
import server/saved_state
import server/store
import ./book { Book }
import ./changes
import ./note { Note, NoteText }
import ./pairing { Pairing }
import ./reading { DayOfReading, Reading }
import ./roles { Role }

// A form shows the message that follows each `where`.
pub type UserName = Text
  where not it.is_blank() and it.char_count() <= 100, "Enter a name of up to 100 characters."

pub type State {
  // By user id. Show these to others, and not email addresses.
  pub names: store.Table<Text, UserName> = store.Table(),

  // The accounts that are disabled, by user id, so that a query can leave them out.
  pub disabled_since: store.Table<Text, Moment> = store.Table(),

  // By id.
  pub books: store.Table<Text, Book> = store.Table(),

  // By reader and book.
  pub readings: store.Table<(Text, Text), Reading, store.InMemory, ReadingIndexes> = store.Table(),

  // By reader, book and day.
  pub diary: store.Table<(Text, Text, Date), DayOfReading> = store.Table(),

  // By id.
  pub pairings: store.Table<Text, Pairing, store.InMemory, PairingIndexes> = store.Table(),

  // Both are by the note's id. A text's owner is its author.
  pub notes: store.Table<Text, Note, store.InMemory, NoteIndexes> = store.Table(),
  pub note_texts: store.Table<Text, Private<NoteText>> = store.Table(),
}

pub State is store.Tables

pub data ReadingIndexes { unfinished_book: store.Index<Text> }

pub ReadingIndexes is store.Indexes<(Text, Text), Reading> {
  fn add_keys(edit self, key: (Text, Text), reading: Reading) {
    if not reading.position.is_the_end() { @unfinished_book.add(key.1) }
  }
}

// `couple` is a book and its two readers, in either order.
pub data PairingIndexes { reader: store.Index<Text>, couple: store.Index<(Text, Text, Text)> }

pub PairingIndexes is store.Indexes<Text, Pairing> {
  fn add_keys(edit self, _id: Text, pairing: Pairing) {
    @reader.add(pairing.first_id)
    @reader.add(pairing.second_id)
    @couple.add_unique((pairing.book_id, pairing.first_id, pairing.second_id))
    @couple.add_unique((pairing.book_id, pairing.second_id, pairing.first_id))
  }
}

// The day is UTC's, since an index can't depend on the server's time zone.
pub data NoteIndexes {
  pairing: store.Index<Text>,
  author_in_pairing: store.Index<(Text, Text)>,
  author_on_day: store.Index<(Text, Date)>,
}

pub NoteIndexes is store.Indexes<Text, Note> {
  fn add_keys(edit self, _id: Text, note: Note) {
    @pairing.add(note.pairing_id)
    @author_in_pairing.add((note.author_id, note.pairing_id))
    @author_on_day.add((note.author_id, time.date(note.written_at)))
  }
}

pub fn State.book(self, id: Str) -> Book {
  @books.get(id) else fail calls.not_found("There's no such book.")
}

pub const database = saved_state.Database<State>.new()

// Users sign in with an email address that they've shown is theirs. Their session is in a cookie.
pub const store_options: saved_state.Options = saved_state.Options {
  members: members.Options {
    token_transport: :cookie,
    names: :confirmed_emails,
    // So that an admin who leaves can be removed by another. Any admin can then demote or disable
    // the rest.
    top_role: Role.admin.rank(),
  },
}

pub State is saved_state.Stored {
  keeps_members = true
  keeps_jobs = true
  staff_role = Role.librarian.rank()  // The lowest rank for an export that takes `Staff`.

  // This runs after every change, and nothing is saved if a rule is broken. Each `proved require`
  // also proves that no mutation can break its rule.
  fn rules(before: State, after: State, edit tx: saved_state.Tx) {
    // A new table won't compile until it's listed here. changes.stet tests those that say `_`.
    State {
      names,
      disabled_since,
      books,
      readings: _,
      diary: _,
      pairings: _,
      notes: _,
      note_texts: _,
    } = after

    is_librarian = tx.role >= Role.librarian.rank()

    only_own_name = names.all_changes(before.names, (member_id, _, _) => member_id == tx.user_id)
    tx.guard_rule("only a librarian can set someone else's name", only_own_name or is_librarian)

    accounts_are_untouched = disabled_since.all_changes(before.disabled_since, (_, _, _) => false)
    tx.guard_rule(
      "only a librarian can disable or enable someone",
      is_librarian or accounts_are_untouched,
    )

    books_are_untouched = books.all_changes(before.books, (_, _, _) => false)
    kept_catalog = tx.keeps_rule(
      "only a librarian can list or change a book",
      is_librarian or books_are_untouched,
    )
    proved require kept_catalog

    books_remain = books.all_changes(before.books, (_, _, book) => book is not none)
    kept_books = tx.keeps_rule("a book is never deleted", books_remain)
    proved require kept_books

    kept_progress = tx.keeps_rule(
      "nobody can change another reader's progress",
      changes.touches_only_own_progress(before, after, tx.user_id),
    )
    proved require kept_progress

    kept_finish = tx.keeps_rule(
      "a book keeps its finishing day for as long as it's finished",
      changes.keeps_finishing_days(before, after),
    )
    proved require kept_finish

    kept_breaks = tx.keeps_rule(
      "a new page removes no break, unless it finishes the book",
      changes.keeps_breaks_on_a_new_page(before, after),
    )
    proved require kept_breaks

    kept_steps = tx.keeps_rule(
      "only its two readers move a pairing, a step at a time",
      changes.steps_pairings_by_the_rules(before, after, tx.user_id),
    )
    proved require kept_steps

    kept_consent = tx.keeps_rule(
      "readers are partners only when both have agreed",
      changes.pairs_only_by_consent(before, after, tx.user_id),
    )
    proved require kept_consent

    kept_enabled = tx.keeps_rule(
      "nobody becomes the partner of a reader who is disabled",
      changes.pairs_nobody_disabled(before, after),
    )
    proved require kept_enabled

    kept_writers = tx.keeps_rule(
      "only a partner writes or rewords a note, and only their own",
      changes.writes_only_as_a_partner(before, after, tx.user_id),
    )
    proved require kept_writers

    kept_notes = tx.keeps_rule(
      "a note stays where it was pinned, until its author deletes it",
      changes.keeps_notes_in_place(before, after, tx.user_id),
    )
    proved require kept_notes

    kept_read = tx.keeps_rule(
      "only a partner who has reached a note marks it as read",
      changes.marks_read_only_what_was_reached(before, after, tx.user_id),
    )
    proved require kept_read

    kept_unread = tx.keeps_rule(
      "a note becomes unread just when it's reworded",
      changes.marks_unread_just_when_reworded(before, after),
    )
    proved require kept_unread

    kept_receipts = tx.keeps_rule(
      "a note keeps its receipt for as long as it's read",
      changes.keeps_receipts(before, after),
    )
    proved require kept_receipts

    kept_texts = tx.keeps_rule(
      "a note and its text are saved and deleted together",
      changes.keeps_texts_with_notes(before, after),
    )
    proved require kept_texts

    kept_limits = tx.keeps_rule(
      "nobody adds a note beyond their limits",
      changes.adds_notes_within_limits(before, after),
    )
    proved require kept_limits
  }
}
