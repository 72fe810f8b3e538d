// Who may see and do what. Queries and mutations get their rows from these functions, and don't
// test the user themselves.
import calls
import server/backend { User }
import ./reading { Reading }
import ./state { State }

// ## Progress

// The user's readings, each with its book's id.
pub fn own_readings(db: State, user: User) -> List<(Text, Reading)> {
  db.readings.all().under(user.id).map(row => (row.key().1, row.value()))
}

pub fn find_own_reading(db: State, user: User, book_id: Str) -> Reading? {
  db.readings.get((user.id, book_id))
}

pub fn own_reading(db: State, user: User, book_id: Str) -> Reading {
  find_own_reading(db, user, book_id) else fail calls.not_found("That book isn't on your shelf.")
}
