// Where a reader is in a book, and the form that moves them on.
import widgets/dialog
import ../../share/position { PageNumber, Position }
import ../../src/partners
import ../../src/shelf

pub view ProgressBar(position: Position) {
  <div class="bar">
    <progress aria-label="Progress" value={position.page} max={position.pages}></progress>
    <small class="percent muted number">"{position.percent()}%"</small>
  </div>
}

// The field starts empty, so that a stray press on an old screen can't take the reader back.
pub view PageForm(book_id: Text, title: Str, position: Position) {
  live partnerships = Server.partners.list()

  // A slip such as 412 for 142 would open notes that can't be unread, so a big leap is confirmed.
  fn turn_to(page: PageNumber) {
    is_big_leap = page <= position.pages and (page - position.page) * 4 > position.pages
    may_open_notes =
      @partnerships?.any(it => it.book_id == book_id and it.sealed_count > 0) else true
    if is_big_leap and may_open_notes {
      is_sure = await dialog.confirm(
        "Go from page {position.page} to page {page}?",
        detail: "That's a big leap, and any sealed notes on the way will open.",
        accept: "Yes, I've read that far",
      )
      if not is_sure { return }
    }

    await Server.shelf.turn_to(book_id, position.pages, page)
  }

  <form
    class="row"
    on.submit={
      await turn_to(form)
      form.reset()
    }
  >
    <span>"On page"</span>
    <input
      name="page"
      aria-label="Your page in {title}"
      inputmode="numeric"
      autocomplete="off"
      placeholder="{position.page}"
      required
    />
    <span class="muted">"of {position.pages}"</span>
    <button aria-label="Update your page in {title}">"Update"</button>
  </form>
}
