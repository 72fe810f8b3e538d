// A clothbound cover, drawn from a book's title. Whatever holds it sets its width.
import ../../src/book { BookDetails }

pub view Cover(book: BookDetails) {
  // The title is always beside the cover too, so a screen reader skips this.
  <div class="cover cloth-{book.cloth.name}" aria-hidden="true">
    <div class="frame">
      <span class="title">{book.title}</span>
      <span class="author">{book.author}</span>
    </div>
  </div>
}
