// Where a reader is in a book, and the form that moves them on.
import ../../share/position { PageNumber, Position }
import ../../src/shelf
import ./leap

pub view ProgressBar(position: Position) {
  <div class="bar">
    <progress aria-label="Progress" value={position.page} max={position.pages}></progress>
    <small class="percent muted number">"{position.percent()}%"</small>
  </div>
}

// The field starts empty, so that a stray press on an old screen can't take the reader back. It's
// emptied again if they change editions, where the page that they typed is another place.
pub view PageForm(book_id: Text, title: Str, position: Position) {
  fn turn_to(page: PageNumber) {
    pages = position.pages
    if await leap.confirm(book_id, position, page, pages) {
      await Server.shelf.turn_to(book_id, pages, page)
    }
  }

  <form
    class="row"
    key={position.pages}
    on.submit={
      await turn_to(form)
      form.reset()
    }
  >
    <span>"On page"</span>
    <input
      name="page"
      aria-label="Your page in {title}"
      inputmode="numeric"
      autocomplete="off"
      placeholder="{position.page}"
      required
    />
    <span class="muted">"of {position.pages}"</span>
    <button aria-label="Update your page in {title}">"Update"</button>
  </form>
}
