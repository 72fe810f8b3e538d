// The books that a reader can choose from.
import ../../src/books
import ./layout { Shell }

view LibraryScreen() at "/books" in Shell {
  live listed = await Server.books.list()

  <title>"Library"</title>
  <h1>"Library"</h1>
  if @listed.is_empty() {
    <p class="empty">"The librarian hasn't listed any books yet."</p>
  }
  <ul>
    for book in @listed { <li>{book.details.title}</li> }
  </ul>
}
