import bytes
import ../share/position { place }

// A note as it was saved before there were receipts.
data OldNote {
  pairing_id: Text,
  author_id: Text,
  position: Position,
  written_at: Moment,
  is_read: Bool,
  version: Int,
}

test "a note that was saved before there were receipts loads with none, read or not" {
  (is_read, position, written_at) = (each(false, true), place(50, 300), Moment.epoch())
  var row = List<u8>()
  bytes.write_row(
    OldNote { pairing_id: "ann-bo", author_id: "ann", position, written_at, is_read, version: 2 },
    edit row,
  )
  expect bytes.read_row<Note>(row)
    == Note { pairing_id: "ann-bo", author_id: "ann", position, written_at, is_read, version: 2 }
}
