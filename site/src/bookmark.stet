// Where a reader is in a book, and the form that moves them on.
import ../../share/position { Position }
import ../../src/shelf

pub view ProgressBar(position: Position) {
  <div class="bar">
    <progress aria-label="Progress" value={position.page} max={position.pages}></progress>
    <small class="percent muted number">"{position.percent()}%"</small>
  </div>
}

// The field starts empty, so that a stray press on an old screen can't take the reader back.
pub view PageForm(book_id: Text, title: Str, position: Position) {
  <form
    class="row"
    on.submit={
      await Server.shelf.turn_to(book_id, position.pages, form)
      form.reset()
    }
  >
    <span>"On page"</span>
    <input
      name="page"
      aria-label="Your page in {title}"
      inputmode="numeric"
      autocomplete="off"
      placeholder="{position.page}"
      required
    />
    <span class="muted">"of {position.pages}"</span>
    <button aria-label="Update your page in {title}">"Update"</button>
  </form>
}
