// A pair's notes, gathered by the place where they're pinned.
import ../../share/position { Position }
import ../../src/notes { ShownNote }
import ../../src/partners { Partnership }
import ./note_card { OpenNote, SealedNote }
import ./note_forms { ReplyForm }
import ./notes_in_view { read_marker }

// The notes at one fraction of the book. Its id is that of the first.
data Thread { key id: Text, position: Position, notes: List<ShownNote> }

fn threads(in_order: [ShownNote]) -> List<Thread> {
  var found = List<Thread>()
  for note in in_order {
    if found.last() is some(last) and last.position.has_reached(note.position) {
      found[found.size - 1].notes.push(note)
    } else {
      found.push(Thread { id: note.id, position: note.position, notes: [note] })
    }
  }

  found
}

// `mine` is the reader's own position, or none if the book is no longer on their shelf.
pub view NoteList(all: List<ShownNote>, partnership: Partnership, mine: Position?) {
  live marker = read_marker(partnership.id, all)

  <div>
    if all.is_empty() { <p class="empty">"The margins are empty so far."</p> }
    <ol aria-label="Notes">
      for thread in threads(all) {
        <li>
          <h2>{place_name(thread.position, mine)}</h2>
          for note in thread.notes {
            if note.text is some(text) {
              <OpenNote
                note={note}
                text={text}
                partnership={partnership}
                has_new_badge={@marker.new_this_visit.has(note.id)}
              />
            } else {
              <SealedNote note={note} author={partnership.name} mine={mine}/>
            }
          }
          if partnership.standing == :partners
              and thread.notes.first_where(it => it.text is not none) is some(open) {
            <Reply note_id={open.id} place={place_name(thread.position, mine)}/>
          }
        </li>
      }
    </ol>
  </div>
}

fn place_name(position: Position, mine: Position?) -> Text {
  edition = mine else return "{position.percent()}% through"
  "Your page {position.page_in(edition.pages)}"
}

view Reply(note_id: Text, place: Str) {
  var is_writing = false

  if @is_writing {
    <ReplyForm note_id={note_id} on.close={@is_writing = false}/>
  } else {
    <button class="link" aria-label="Reply at {place}" on.click={@is_writing = true}>
      "Reply"
    </button>
  }
}
