// A reader's own breaks from a book.
import calls
import locale
import time { Date }
import extra/data_table
import widgets/dialog
import ../../src/breaks
import ../../src/reading_break { Break }
import ../../src/shelf { ShelfEntry }
import ./layout { Field }
import ./words

pub view RecordBreakButton(entry: ShelfEntry, today: Date, ...button) {
  var is_open = false

  <button aria-label="Record a break from {entry.book.title}" on.click={@is_open = true} ...>
    "Record a break"
  </button>
  if @is_open {
    suggested = entry.missed_days else Break { first_day: today, return_day: none }
    <BreakDialog book_id={entry.book_id} suggested={suggested} on.close={@is_open = false}/>
  }
}

view BreakDialog(book_id: Text, suggested: Break, on.close) {
  <dialog.Dialog aria-label="Your break" on.close={on.close()}>
    // allow(unchecked-edit): These days are only a suggestion for a new break.
    <form
      on.submit={
        await Server.breaks.record(book_id, form)
        on.close()
      }
    >
      <h2>"Your break"</h2>
      <div class="field-pairs">
        <Field label="First day" name="first_day" type="date" value={suggested.first_day} required/>
        <Field
          label="Return day (optional)"
          name="return_day"
          type="date"
          value={suggested.return_day}
        />
      </div>
      <p class="muted">
        "The days before your return won't count against your pace, even if they've already passed. With no return day, you have no estimate and aren't offered as a partner until you're back."
      </p>
      <footer>
        <button type="button" on.click={on.close()}>"Cancel"</button>
        <button class="primary">"Save break"</button>
      </footer>
    </form>
  </dialog.Dialog>
}

// Tells a reader if they're on a break, or have gone quiet.
pub view BreakNotices(entry: ShelfEntry, today: Date) {
  if entry.current_break is some(current) { <OnABreak entry={entry} current={current}/> }
  if entry.is_quiet {
    <div class="alert warning">
      <div>
        <strong>"You've gone quiet"</strong>
        <p>
          "You have no estimate, and aren't offered as a partner. Update your page, or record the days that you were away as a break."
        </p>
        <RecordBreakButton class="small" entry={entry} today={today}/>
      </div>
    </div>
  }
}

view OnABreak(entry: ShelfEntry, current: Break) {
  live decision = calls.deciding_on(current)

  <div class="alert">
    <div class="row">
      <strong>{words.on_break(current)}</strong>
      <button
        class="small"
        aria-label="I'm back to {entry.book.title}"
        on.click={await Server.breaks.end(entry.book_id, @decision.seen)}
      >
        "I'm back"
      </button>
    </div>
  </div>
}

pub view BreakList(entry: ShelfEntry) {
  live columns = [
    data_table.column("first_day", "Began", sortable: false),
    data_table.column("return_day", "Return day", sortable: false),
    data_table.actions_column("Actions", width: 120),
  ]
  live table = data_table.table(entry.breaks, row => "{row.first_day}", @columns, is_paged: false)

  <div class="stack breaks">
    <h3>"Your breaks"</h3>
    <data_table.Table table={@table} label="Your breaks">
      view cell(row, field) {
        match field {
          "first_day" => "{locale.date(row.first_day)}"
          "return_day" => if row.return_day is some(day) { {locale.date(day)} } else { "Not set" }
          else => <DeleteButton book_id={entry.book_id} taken={row}/>
        }
      }
    </data_table.Table>
  </div>
}

view DeleteButton(book_id: Text, taken: Break) {
  live decision = calls.deciding_on(taken)

  <button
    class="ghost small"
    aria-label="Delete the break from {locale.date(taken.first_day)}"
    on.click={await Server.breaks.delete(book_id, taken.first_day, @decision.seen)}
  >
    "Delete"
  </button>
}
