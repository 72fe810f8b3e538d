// The librarian's forms, which list a book and edit one.
import editing { Draft }
import widgets/dialog
import ../../src/book { BookDetails, Cloth }
import ../../src/catalog { CatalogEntry }
import ./layout { Field }

pub view NewBookDialog(on.close) {
  var draft = Draft<BookDetails>.blank()

  <dialog.Dialog aria-label="New book" on.close={on.close()}>
    <form
      edits={edit @draft}
      key={"new"}
      on.submit={
        _ = await Server.catalog.add(form)
        on.close()
      }
    >
      <h2>"New book"</h2>
      <BookFields book={edit @draft}/>
      <footer>
        <button type="button" on.click={on.close()}>"Cancel"</button>
        <button class="primary">"Add to the catalog"</button>
      </footer>
    </form>
  </dialog.Dialog>
}

pub view EditBookDialog(entry: CatalogEntry, on.close) {
  var draft = Draft.of(entry.details)

  <dialog.Dialog aria-label="Edit book" on.close={on.close()}>
    <form
      edits={edit @draft}
      key={entry.id}
      on.submit={
        await Server.catalog.update(entry.id, form)
        on.close()
      }
    >
      <h2>"Edit book"</h2>
      <BookFields book={edit @draft}/>
      <footer>
        <button type="button" on.click={on.close()}>"Cancel"</button>
        <button class="primary">"Save"</button>
      </footer>
    </form>
  </dialog.Dialog>
}

view BookFields(edit book: Draft<BookDetails>) {
  <Field label="Title" value={edit @book.title} required/>
  <Field label="Author" value={edit @book.author} required/>
  <div><label>"Description" <textarea rows="3" value={edit @book.blurb}></textarea></label></div>
  <label>
    "Cover color"
    <select value={edit @book.cloth}>
      for cloth in Cloth.all {
        <option value={cloth.name}>{cloth.name}</option>
      }
    </select>
  </label>
}
