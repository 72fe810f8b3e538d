// The first screen, which has the books that a reader has started.
import ./layout { Shell }

view ShelfScreen() at "/" in Shell {
  <title>"My shelf"</title>
  <h1>"My shelf"</h1>
  <a class="button primary" href="/books">"Choose a book"</a>
}
