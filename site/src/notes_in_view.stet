// Which of a partner's notes have been read. A note is read once some of its present words have
// been in view: inside the window of a visible tab, and not behind the bar at the foot of a phone.
import browser
import page
import tab
import viewport
import ../../src/notes { ShownNote, Wording }

// Marks each new note as read when it comes into view. Draw each open note's text with `NoteWords`.
pub helper read_marker(pairing_id: Text, all: List<ShownNote>) {
  live unread = all
    .filter(note => note.is_new)
    .filter_map(note => { Wording { note_id: note.id, version: try note.version } })

  // The notes that have been new at any time on this visit, even if they've since been marked.
  pub var new_this_visit = Set<Text>()

  // The wordings that have been inside the window on this visit, and those of them that have come
  // out from behind the bar at its foot.
  var entered = Set<Wording>()
  var seen = Set<Wording>()
  live to_mark = @unread.filter(wording => @seen.has(wording))

  // A new observer begins by reporting where each note is, so it sees one that's reworded in view.
  // The screen keeps its layout while it's hidden behind the form for signing in again.
  task watch {
    run while tab.visible and not Server.session_ended and not @unread.is_empty()
    restart on @unread, viewport.width

    for wording in @unread { @new_this_visit.add(wording.note_id) }
    await next_draw()
    watched: Map<Text, Wording> = Map.of(@unread, it => ("{words_id(it.note_id)}", it))
    above_the_bar = IntersectionObserver(
      entries => {
        for entry in entries {
          if entry.is_intersecting and watched.get(entry.target.id) is some(it) { @seen.add(it) }
        }
      },
      root_margin: "0px 0px -{bottom_bar_height()}px 0px",
    )

    // Scrolling by a whole screenful can take a note from behind the bar straight off the top.
    whole_window = IntersectionObserver(entries => {
      for entry in entries {
        wording = watched.get(entry.target.id) else continue
        if entry.is_intersecting { @entered.add(wording) }
        if @entered.has(wording) and entry.bounding_client_rect.top < 0.0 { @seen.add(wording) }
      }
    })

    for id, _ in watched {
      words = document.get_element_by_id(id) else panic("a new note is open")
      above_the_bar.observe(words)
      whole_window.observe(words)
    }
  }

  task mark_read {
    run while tab.visible
    restart on @to_mark

    if not @to_mark.is_empty() { await Server.notes.mark_read(pairing_id, @to_mark) }
  }
}

// A note's text. Only the span is watched, so blank lines at either end, which show nothing of the
// note, are left outside it.
pub view NoteWords(note_id: Str, text: Str) {
  words = text.trim()
  start = text.size - text.trim_start().size

  {text[..start]}<span id={words_id(note_id)}>{words}</span>{text[start + words.size..]}
}

fn words_id(note_id: Str) -> HtmlName { "words-{note_id}" }

// How many pixels at the foot of the window are covered by the shell's nav. Stet's look moves that
// from the top to the foot on a phone. Asking which half of the window it's in tells the two apart,
// without repeating the width at which it moves.
fn bottom_bar_height() -> F64 {
  nav = page.rect(".shell > header > nav") else panic("the shell has a nav")
  is_at_the_foot = nav.y > F64(Window.size().1) / 2.0
  if is_at_the_foot { nav.height } else { 0.0 }
}
