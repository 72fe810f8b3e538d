// One note, open or sealed.
import calls
import icons { Icon }
import locale
import widgets/dialog
import widgets/menus
import widgets/relative_time { RelativeTime }
import ../../share/position { Position }
import ../../src/note { Label, NoteText }
import ../../src/notes { ShownNote }
import ../../src/partners { Partnership }
import ./note_forms { RewordForm }
import ./notes_in_view { NoteWords }

// The "New" badge outlasts `note.is_new`, which ends as soon as the note is marked as read.
pub view OpenNote(note: ShownNote, text: NoteText, partnership: Partnership, has_new_badge: Bool) {
  var is_editing = false

  <article class="note" class.mine={note.is_mine}>
    <div class="row">
      <strong>
        if note.is_mine { "You" } else { {partnership.name} }
      </strong>
      <small class="muted"><RelativeTime at={note.written_at} is_past={true}/></small>
      if has_new_badge { <span class="badge primary">"New"</span> }
      if note.label is some(label) {
        <span class="badge">{label_text(label, partnership.name)}</span>
      }
      if note.is_mine {
        <NoteMenu
          note_id={note.id}
          text={text}
          may_reword={partnership.standing == :partners}
          on.reword={@is_editing = true}
        />
      }
    </div>
    if @is_editing {
      <RewordForm note_id={note.id} text={text} on.close={@is_editing = false}/>
    } else {
      <p class="text"><NoteWords note_id={note.id} text={text}/></p>
    }
  </article>
}

fn label_text(label: Label, reader: Str) -> Text {
  match label {
    :seen(some(day)) => "Read by {reader} on {locale.date(day)}"
    :seen(none) => "Read by {reader}"
    :sealed => "Still sealed for {reader}"
    :unread => "Not read yet"
  }
}

view NoteMenu(note_id: Text, text: NoteText, may_reword: Bool, on.reword) {
  live decision = calls.deciding_on(text)

  action delete() {
    skip if running

    if await dialog.confirm("Delete this note?", accept: "Delete", is_destructive: true) {
      await Server.notes.delete(note_id, @decision.seen)
    }
  }

  <menus.Menu class="ghost icon small end" aria-label="Change this note">
    view label() { <Icon name={icons.ellipsis}/> }
    if may_reword {
      <menus.MenuItem on.click={on.reword()}>"Reword"</menus.MenuItem>
    }
    <menus.MenuItem on.click={delete()}>"Delete…"</menus.MenuItem>
  </menus.Menu>
}

pub view SealedNote(note: ShownNote, author: Str, mine: Position?) {
  <article class="note sealed">
    <Icon name={icons.lock}/>
    <div>
      <strong>"A sealed note from {author}"</strong>
      <p class="muted">
        if mine is some(position) {
          pages_to_go = note.position.page_in(position.pages) - position.page
          "It opens in {pages_to_go.with_noun("page", "pages")}."
        } else {
          "Put the book back on your shelf to reach it."
        }
      </p>
    </div>
  </article>
}
