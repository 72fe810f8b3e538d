// What earlier versions saved still loads. Books that were listed twice are in catalog.tests.
import bytes
import test_tabs
import time { Date }
import server/rules
import server/saved_state
import server/scenarios { start }
import ../share/position { Position, place }
import ./helpers/accounts { id_of, signed_in }
import ./helpers/casts { Couple, ann_and_bo_agree }
import ./helpers/dates { february, march, skip_to }
import ./helpers/screens { labels, visit_notes }
import ./main { play_with, serve }
import ./note { Note }
import ./notes
import ./partners
import ./reading { Format, Reading }
import ./state { database }

// A reading as it was saved before there were breaks and starting pages.
data OldReading {
  format: Format,
  position: Position,
  started_on: Date,
  moved_on: Date,
  is_looking: Bool,
}

test "a reading that was saved before there were breaks loads with none, and can go quiet" {
  var row = List<u8>()
  bytes.write_row(
    OldReading {
      format: :paperback,
      position: place(100, 300),
      started_on: february(19),
      moved_on: march(1),
      is_looking: true,
    },
    edit row,
  )
  reading = bytes.read_row<Reading>(row) else panic("it didn't load")
  expect reading.breaks.is_empty() and reading.starting_page == 0
  expect reading.outlook(march(1)) == :due(march(21))
  expect not reading.is_quiet(march(14)) and reading.is_quiet(march(15))
}

// A note as it was saved before there were receipts.
data OldNote {
  pairing_id: Text,
  author_id: Text,
  position: Position,
  written_at: Moment,
  is_read: Bool,
  version: Int,
}

test "a note that was saved before there were receipts loads with none, read or not" {
  (is_read, position, written_at) = (each(false, true), place(50, 300), Moment.epoch())
  var row = List<u8>()
  bytes.write_row(
    OldNote { pairing_id: "ann-bo", author_id: "ann", position, written_at, is_read, version: 2 },
    edit row,
  )
  expect bytes.read_row<Note>(row)
    == Note { pairing_id: "ann-bo", author_id: "ann", position, written_at, is_read, version: 2 }
}

// Marks a note as read with no receipt, as the app once did.
fn mark_the_old_way(note_id: Text, reader_id: Text) {
  var opened = database.open(state.store_options)
  operator = opened.operator()
  with saved_state.Store = edit opened {
    database.change(rules.no_caller(), (db, tx) => {
      tx.act_for(operator, reader_id)
      _ = db.notes.update(note_id, saved => { saved.is_read = true })
    })

    database.close()
  }
}

fn serve_after_an_old_mark() -> u8 {
  if Env.get("NOTE") is some(note_id) and Env.get("READER") is some(reader_id) {
    mark_the_old_way("{note_id}", "{reader_id}") catch e { panic("{e}") }
  }

  serve()
}

test "a note that was read before there were receipts has no day, even after another visit"
    with scenarios, test_tabs {
  play_with(serve_after_an_old_mark, "UTC0", () => {
    Couple { ann, bo, pairing_id, .. } = ann_and_bo_agree()
    ids = ["Hm", "Oh"].map(text => ann.send(Server.notes.pin(pairing_id, 300, 50, text)))
    start(["NOTE={ids[0]}", "READER={id_of(signed_in("admin"), "bo")}"])
    hers = ann.open_tab("/partners/{pairing_id}")
    expect labels(hers) == ["Read by Bo", "Not read yet"]
    skip_to(march(2))
    visit_notes(bo, pairing_id)
    expect labels(hers) == ["Read by Bo", "Read by Bo on Mar 2, 2027"]

    // Nothing says that he read the first one while they were partners.
    bo.send(Server.partners.leave(pairing_id))
    expect labels(hers) == ["Read by Bo on Mar 2, 2027"]
  })
}
