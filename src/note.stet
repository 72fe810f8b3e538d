// A note in the margin. Its text is saved apart from it, where only access.stet can read it.
import time { Date }
import ../share/position { Position }

pub type NoteText = Text
  where not it.is_blank() and it.char_count() <= 2_000, "Write a note of up to 2,000 characters."

// These are for each author. They keep a pair's notes small enough to send, and one reader from
// filling the server.
pub const max_notes_in_pairing = 1_000
pub const max_notes_a_day = 500

// `day` is the library's day on which a note was first seen in its present words. `was_in_sight` is
// about the reader's progress, and says whether the note's author could see that just then.
pub data Receipt { day: Date, was_in_sight: Bool }

// `position` has its own page count, so a note stays in place when its author changes editions.
// `is_read` is whether their partner has seen its text, and `version` goes up with each rewording.
// A note that was read before there were receipts has none.
pub data Note {
  pairing_id: Text,
  author_id: Text,
  position: Position,
  written_at: Moment,
  is_read: Bool = false,
  version: Int = 0,
  receipt: Receipt? = none,
} where is_read or receipt is none

// What its author is told of a note. One that has no receipt was seen on an unknown day.
pub type Label = seen(Date?) | sealed | unread
