// The margin that two partners share: their notes, and the forms for reading on and writing more.
import widgets/dialog
import ../../src/notes
import ../../src/partners { Partnership }
import ../../src/shelf
import ./bookmark { PageForm }
import ./layout { Shell }
import ./note_forms { PinForm }
import ./note_list { NoteList }
import ./track { Track }
import ./words

view MarginScreen(id: Text) at "/partners/{id}" in Shell {
  live partnership = await Server.partners.one(id)
  live shared_notes = await Server.notes.list(id)
  live entries = await Server.shelf.list()
  live mine = @entries.first_where(entry => entry.book_id == @partnership.book_id)

  <title>"{@partnership.title} with {@partnership.name}"</title>
  <header>
    <h1>
      <a href="/books/{@partnership.book_id}">{@partnership.title}</a>" with {@partnership.name}"
    </h1>
  </header>
  if @partnership.is_away {
    <div class="alert warning"><strong>{@partnership.name}</strong><p>{words.away}</p></div>
  }
  if @partnership.standing != :partners {
    <p class="alert">
      "You two aren't reading together now. Any notes that are left still open as you reach them."
    </p>
  } else if @mine is some(entry) and @partnership.progress is some(theirs) {
    <Track mine={entry} partner={@partnership.name} theirs={theirs} all={@shared_notes}/>
  }
  <div class="margin">
    <aside class="stack">
      if @mine is some(entry) {
        <div class="card">
          <PageForm book_id={entry.book_id} title={entry.book.title} position={entry.position}/>
        </div>
        if @partnership.standing == :partners {
          <PinForm partnership={@partnership} position={entry.position}/>
        }
      }
    </aside>
    <NoteList all={@shared_notes} partnership={@partnership} mine={@mine?.position}/>
  </div>
  if @partnership.standing == :partners {
    <footer class="row"><LeaveButton partnership={@partnership}/></footer>
  }
}

view LeaveButton(partnership: Partnership) {
  <button
    class="small end"
    on.click={
      is_sure = await dialog.confirm(
        "Stop reading with {partnership.name}?",
        detail: "You'll both keep the notes so far, but neither can write more.",
        accept: "Stop",
        is_destructive: true,
      )
      if is_sure { await Server.partners.leave(partnership.id) }
    }
  >
    "Stop reading together"
  </button>
}
