// The books that a reader can choose from.
import text_search
import ../../src/books { ListedBook }
import ./cover { Cover }
import ./layout { Shell }
import ../../src/account

view LibraryScreen(edit search: Text = "") at "/books" in Shell {
  live listed = await Server.books.list()
  live is_librarian = await Server.account.is_staff()
  live found = @listed.filter(book => {
    text_search.contains("{book.details.title} {book.details.author}", @search.trim())
  })

  <title>"Library"</title>
  <header>
    <hgroup><h1>"Library"</h1><p>"Pick a book. Any edition will do."</p></hgroup>
    <input type="search" aria-label="Search" placeholder="Title or author" value={edit @search}/>
  </header>
  if @listed.is_empty() {
    <div class="empty">
      <p>"The librarian hasn't listed any books yet."</p>
      if @is_librarian {
        <a class="button primary" href="/catalog">"Go to the catalog"</a>
      }
    </div>
  } else if @found.is_empty() {
    <p class="empty">"No book matches that. You could ask the librarian to list it."</p>
  }
  <ul class="books">
    for book in @found { <BookTile book={book}/> }
  </ul>
}

view BookTile(book: ListedBook) {
  <li>
    <a href="/books/{book.id}" aria-label={book.details.title}>
      <Cover book={book.details}/>
      <h2>{book.details.title}</h2>
    </a>
    <small class="muted">{book.details.author}</small>
    <div class="row">
      if book.is_on_shelf { <span class="badge primary">"On your shelf"</span> }
      if book.available_count > 0 {
        <span class="badge">"{book.available_count} looking for a partner"</span>
      }
    </div>
  </li>
}
