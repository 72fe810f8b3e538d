// A slip such as 412 for 142 would open notes that can't be unread, so each form that moves a
// reader has them confirm a big leap.
import widgets/dialog
import ../../share/position { PageCount, PageNumber, Position }
import ../../src/partners
import ./words

// Returns whether to go on and save the page. One that's past the end is left for the server to
// refuse.
pub fn confirm(book_id: Text, from: Position, page: PageNumber, pages: PageCount) -> Bool {
  if page > pages { return true }
  to = Position { page, pages }
  if not is_over_a_quarter(from, to) { return true }

  partnerships = await Server.partners.list()
  if not partnerships.any(it => it.book_id == book_id and it.sealed_count > 0) { return true }
  await dialog.confirm(
    question(from, to),
    detail: "That's a big leap, and any sealed notes on the way will open.",
    accept: "Yes, I've read that far",
  )
}

fn is_over_a_quarter(from: Position, to: Position) -> Bool {
  (to.page * from.pages - from.page * to.pages) * 4 > from.pages * to.pages
}

fn question(from: Position, to: Position) -> Text {
  if from.pages == to.pages { return "Go from page {from.page} to page {to.page}?" }
  "Go from {words.page_of(from)} to {words.page_of(to)}?"
}
