// A pair's notes, gathered by the place where they're pinned.
import browser
import tab
import viewport
import ../../share/position { Position }
import ../../src/notes { ShownNote, Wording }
import ../../src/partners { Partnership }
import ./layout { bottom_bar_height }
import ./note_card { OpenNote, SealedNote, words_id }
import ./note_forms { ReplyForm }

// The notes at one fraction of the book. Its id is that of the first.
data Thread { key id: Text, position: Position, notes: List<ShownNote> }

fn threads(in_order: [ShownNote]) -> List<Thread> {
  var found = List<Thread>()
  for note in in_order {
    if found.last() is some(last) and last.position.has_reached(note.position) {
      found[found.size - 1].notes.push(note)
    } else {
      found.push(Thread { id: note.id, position: note.position, notes: [note] })
    }
  }

  found
}

// `mine` is the reader's own position, or none if the book is no longer on their shelf.
pub view NoteList(all: List<ShownNote>, partnership: Partnership, mine: Position?) {
  live unread = all
    .filter(note => note.is_new)
    .filter_map(note => { Wording { note_id: note.id, version: try note.version } })

  // The wordings that have been inside the window on this visit, and those of them that have been
  // above the bar at its foot.
  var entered = Set<Wording>()
  var seen = Set<Wording>()
  live to_mark = @unread.filter(wording => @seen.has(wording))

  // A note keeps its "New" badge for this visit, even once it's marked as read.
  var badged_ids = Set<Text>()

  // A new observer begins by reporting where each note is, so it sees one that's reworded in view.
  // The screen keeps its layout while it's hidden behind the form for signing in again.
  task watch {
    run while tab.visible and not Server.session_ended and not @unread.is_empty()
    restart on @unread, viewport.width

    for wording in @unread { @badged_ids.add(wording.note_id) }
    await next_draw()
    watched: Map<Text, Wording> = Map.of(@unread, it => ("{words_id(it.note_id)}", it))
    above_the_bar = IntersectionObserver(
      entries => {
        for entry in entries {
          if entry.is_intersecting and watched.get(entry.target.id) is some(it) { @seen.add(it) }
        }
      },
      root_margin: "0px 0px -{bottom_bar_height()}px 0px",
    )

    // Scrolling by a whole screenful can take a note from behind the bar straight off the top.
    whole_window = IntersectionObserver(entries => {
      for entry in entries {
        wording = watched.get(entry.target.id) else continue
        if entry.is_intersecting { @entered.add(wording) }
        if @entered.has(wording) and entry.bounding_client_rect.top < 0.0 { @seen.add(wording) }
      }
    })

    for id, _ in watched {
      words = document.get_element_by_id(id) else panic("a new note is open")
      above_the_bar.observe(words)
      whole_window.observe(words)
    }
  }

  task mark_read {
    run while tab.visible
    restart on @to_mark

    if not @to_mark.is_empty() { await Server.notes.mark_read(partnership.id, @to_mark) }
  }

  <div>
    if all.is_empty() { <p class="empty">"The margins are empty so far."</p> }
    <ol aria-label="Notes">
      for thread in threads(all) {
        <li>
          <h2>{place_name(thread.position, mine)}</h2>
          for note in thread.notes {
            if note.text is some(text) {
              <OpenNote
                note={note}
                text={text}
                partnership={partnership}
                is_new={@badged_ids.has(note.id)}
              />
            } else {
              <SealedNote note={note} author={partnership.name} mine={mine}/>
            }
          }
          if partnership.standing == :partners
              and thread.notes.first_where(it => it.text is not none) is some(open) {
            <Reply note_id={open.id} place={place_name(thread.position, mine)}/>
          }
        </li>
      }
    </ol>
  </div>
}

fn place_name(position: Position, mine: Position?) -> Text {
  edition = mine else return "{position.percent()}% through"
  "Your page {position.page_in(edition.pages)}"
}

view Reply(note_id: Text, place: Str) {
  var is_writing = false

  if @is_writing {
    <ReplyForm note_id={note_id} on.close={@is_writing = false}/>
  } else {
    <button class="link" aria-label="Reply at {place}" on.click={@is_writing = true}>
      "Reply"
    </button>
  }
}
