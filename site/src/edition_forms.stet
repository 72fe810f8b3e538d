// The forms in which a reader describes their copy of a book.
import calls { Edit }
import editing { Draft }
import form_state
import time { Date }
import widgets/dialog
import ../../share/position { Position }
import ../../src/reading { Format }
import ../../src/shelf { Correction, Edition, ShelfEntry }
import ./layout { Field }
import ./leap
import ./words

pub view StartForm(book_id: Text, today: Date) {
  // Someone who has read this book before may still have sealed notes in it.
  fn start(edition: Edition, is_looking: Bool) {
    unopened = Position { page: 0, pages: edition.pages }
    if await leap.confirm(book_id, unopened, edition.page, edition.pages) {
      await Server.shelf.start(book_id, edition, is_looking)
    }
  }

  // allow(unchecked-edit): Today's date is only a suggestion for a new reading.
  <form class="card" on.submit={await start(form)}>
    <h2>"Which edition do you have?"</h2>
    <div class="field-pairs">
      <label>"Format" <select name="format" value="paperback"><FormatOptions/></select></label>
      <Field label="Pages in your edition" name="pages" inputmode="numeric" required/>
      <Field label="Day you started" name="started_on" type="date" value={today} required/>
      <Field label="Page you're on" name="page" inputmode="numeric" value="0" required/>
    </div>
    <p class="muted">
      "Already partway through? Leave the day as today, and your pace counts only the pages after the one you're on. Give an earlier day, and it counts every page from the beginning, over the days since then."
    </p>
    <label>
      <input type="checkbox" role="switch" name="is_looking" checked/>
      {words.looking_switch}
    </label>
    <button class="primary">"Start reading"</button>
    <small class="muted">
      "With the switch off, only readers whom you invite see your name and progress. You can change it later."
    </small>
  </form>
}

pub view EditionDialog(entry: ShelfEntry, on.close) {
  live saved = Correction {
    format: entry.format,
    pages: entry.position.pages,
    page: entry.position.page,
    started_on: entry.started_on,
    starting_page: entry.starting_page,
  }

  var draft = Draft.of(@saved)

  fn save(change: Edit<Correction>) -> Bool {
    typed = form_state.typed(change)
    is_sure = await leap.confirm(entry.book_id, entry.position, typed.page, typed.pages)
    if is_sure { _ = await Server.shelf.change_edition(entry.book_id, change) }
    is_sure
  }

  <dialog.Dialog aria-label="Your edition" on.close={on.close()}>
    <form edits={edit @draft} key={entry.book_id} on.submit={if await save(form) { on.close() }}>
      <h2>"Your edition"</h2>
      <div class="field-pairs">
        <label>"Format" <select value={edit @draft.format}><FormatOptions/></select></label>
        <Field
          label="Pages in your edition"
          inputmode="numeric"
          value={edit @draft.pages}
          required
        />
        <Field label="Day you started" type="date" value={edit @draft.started_on} required/>
        <Field label="Page you're on" inputmode="numeric" value={edit @draft.page} required/>
        <Field
          label="Starting page"
          inputmode="numeric"
          value={edit @draft.starting_page}
          required
        />
      </div>
      <p class="muted">
        "Your pace counts only the pages past your starting page. Leave it alone, and it's adjusted to a new page count."
      </p>
      <p class="alert warning">
        "If you've switched copies, find your place in the new one first. The old page number could open notes too early."
      </p>
      <footer>
        <button type="button" on.click={on.close()}>"Cancel"</button>
        <button class="primary">"Save"</button>
      </footer>
    </form>
  </dialog.Dialog>
}

view FormatOptions() {
  for format in Format.all {
    <option value={format.name}>{words.format_name(format)}</option>
  }
}
