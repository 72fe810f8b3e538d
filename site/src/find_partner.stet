// The readers whom someone could invite, on a book's screen.
import fields
import locale
import time { Date }
import extra/data_table { DataTable }
import widgets/toasts
import ../../src/matching { Candidate, Suggestion }
import ../../src/partners
import ../../src/reading { Progress }
import ../../src/shelf { ShelfEntry }
import ../../src/suggestions { Company }
import ./person { Activity, Person }
import ./words

pub view FindPartner(entry: ShelfEntry, company: Company) {
  <section class="stack">
    <hgroup><h2>"Readers at your pace"</h2><p>{introduction(entry, company)}</p></hgroup>
    if not company.suggested.is_empty() {
      <ul class="cards suggestions">
        for suggestion in company.suggested key suggestion.candidate.id {
          <SuggestionCard book_id={entry.book_id} suggestion={suggestion}/>
        }
      </ul>
    }
    if not company.others.is_empty() {
      <details open={company.suggested.is_empty()}>
        <summary>
          "{company.others.size.with_noun("other reader", "other readers")} you could invite"
        </summary>
        <OtherReaders book_id={entry.book_id} others={company.others}/>
      </details>
    }
    if not entry.position.is_the_end() { <LookingSwitch entry={entry}/> }
  </section>
}

fn introduction(entry: ShelfEntry, company: Company) -> Text {
  if not company.suggested.is_empty() { return "Their finishing dates are the nearest to yours." }
  if company.others.is_empty() { return "There's nobody else to invite just now." }
  match entry.outlook {
    :no_pace =>
      "We'll suggest partners once you have an estimate. You can still invite someone now."
    :due(_) if company.others.any(it => it.progress.outlook is :due(_)) =>
      "There's nobody new to suggest just now. You can still invite someone."
    :due(_) => "None of the other readers has an estimate yet. You can still invite one."
    :finished(_) => "You've finished, but you can still keep someone company."
  }
}

view SuggestionCard(book_id: Text, suggestion: Suggestion) {
  live reader = suggestion.candidate

  <li class="card stack">
    <Person name={@reader.name} progress={@reader.progress}/>
    <div>
      <h3>{gap(suggestion.days_later)}</h3>
      <p class="muted">{words.outlook(@reader.progress.outlook)}</p>
    </div>
    <InviteButton book_id={book_id} reader_id={@reader.id} name={@reader.name}/>
  </li>
}

fn gap(days_later: Int) -> Text {
  if days_later == 0 { return "The same day as you" }
  "{days_later.abs().with_noun("day", "days")} {if days_later > 0 { "after" } else { "before" }} you"
}

view InviteButton(book_id: Text, reader_id: Text, name: Text, ...button) {
  <button aria-label="Invite {name}" on.click={await invite(book_id, reader_id, name)} ...>
    "Invite"
  </button>
}

fn invite(book_id: Text, reader_id: Text, name: Text) {
  _ = await Server.partners.invite(book_id, reader_id)
  toasts.show("You've invited {name}.", kind: :success)
}

data ReaderRow { id: Text, name: Text, edition: Text, percent: Int, due: Date?, progress: Progress }
ReaderRow is fields.Fields

view OtherReaders(book_id: Text, others: List<Candidate>) {
  live rows = others.map(reader => ReaderRow {
    id: reader.id,
    name: reader.name,
    edition: words.format_name(reader.progress.format),
    percent: reader.progress.position.percent(),
    due: if reader.progress.outlook is :due(date) { date } else { none },
    progress: reader.progress,
  })

  live columns = [
    data_table.column("name", "Reader"),
    data_table.column("edition", "Edition"),
    data_table.column("due", "Likely to finish"),
    data_table.column("percent", "Read"),
    data_table.actions_column("Actions", width: 120),
  ]
  live table = data_table.table(@rows, row => row.id, @columns, default_sort: "due")

  <DataTable table={@table} label="Other readers">
    view cell(row, field) {
      match field {
        "percent" => <div>"{row.percent}%"<Activity progress={row.progress}/></div>
        "due" => if row.due is some(date) { {locale.date(date)} } else { {words.no_estimate} }
        "actions" => <InviteButton
          class="small"
          book_id={book_id}
          reader_id={row.id}
          name={row.name}
        />
        else => "{@table.cell_text(row, field)}"
      }
    }
  </DataTable>
}

view LookingSwitch(entry: ShelfEntry) {
  live is_looking =
    Server.shelf.set_looking.pending_for(entry.book_id)?.is_looking else entry.is_looking

  <label>
    <input
      type="checkbox"
      role="switch"
      checked={@is_looking}
      on.change={Server.shelf.set_looking(entry.book_id, checked)}
    />
    {words.looking_switch}
  </label>
}
