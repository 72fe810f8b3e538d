// The librarian's table of books. For a reader the query is refused, and they get the error page.
import icons { Icon }
import extra/data_table { DataTable }
import ../../src/catalog { CatalogEntry }
import ./book_dialogs { EditBookDialog, NewBookDialog }
import ./cover { Cover }
import ./layout { Shell }

view CatalogScreen() at "/catalog" in Shell {
  live entries = await Server.catalog.list()
  live columns = [
    data_table.column("details.title", "Book", cell_class: "wrap"),
    data_table.column("details.author", "Written by", cell_class: "wrap"),
    data_table.column("is_withdrawn", "Status"),
    data_table.actions_column("Actions", width: 200),
  ]
  live table =
    data_table.table(@entries, entry => entry.id, @columns, default_sort: "details.title")
  var is_adding = false
  var edited_id: Text? = none

  <title>"Catalog"</title>
  <header>
    <hgroup>
      <h1>"Catalog"</h1>
      <p>
        "List each book once, for all of its editions. If you withdraw one, its readers can still finish it."
      </p>
    </hgroup>
    <button class="primary" on.click={@is_adding = true}>
      <Icon name={icons.plus}/>"List a book"
    </button>
  </header>
  <DataTable table={@table} label="Books" empty="There are no books yet. List the first one.">
    view cell(entry, field) {
      match field {
        "details.title" => <BookTitle entry={entry}/>
        "is_withdrawn" => <Status is_withdrawn={entry.is_withdrawn}/>
        "actions" => <Actions entry={entry} on.open={@edited_id = entry.id}/>
        else => "{@table.cell_text(entry, field)}"
      }
    }
  </DataTable>

  if @is_adding { <NewBookDialog on.close={@is_adding = false}/> }
  if @entries.first_where(entry => entry.id == @edited_id) is some(edited) {
    <EditBookDialog entry={edited} on.close={@edited_id = none}/>
  }
}

view BookTitle(entry: CatalogEntry) {
  <div class="book-title"><Cover book={entry.details}/><strong>{entry.details.title}</strong></div>
}

view Status(is_withdrawn: Bool) {
  <span class="status" class.success={not is_withdrawn}>
    if is_withdrawn { "Withdrawn" } else { "Listed" }
  </span>
}

view Actions(entry: CatalogEntry, on.open) {
  live verb = if entry.is_withdrawn { "Relist" } else { "Withdraw" }

  <button class="ghost small" aria-label="Edit {entry.details.title}" on.click={on.open()}>
    "Edit"
  </button>
  <button
    class="ghost small"
    aria-label="{@verb} {entry.details.title}"
    on.click={await Server.catalog.set_withdrawn(entry.id, not entry.is_withdrawn)}
  >
    {@verb}
  </button>
}
