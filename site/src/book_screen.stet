// One book, with the reader's progress in it, or else the form that starts it.
import ../../src/books { ListedBook }
import ../../src/partners
import ../../src/shelf
import ../../src/suggestions
import ./cover { Cover }
import ./edition_forms { StartForm }
import ./find_partner { FindPartner }
import ./how_it_works { HowItWorks }
import ./layout { Shell }
import ./partner_cards { PartnerCards }
import ./progress_panel { ProgressPanel }

view BookScreen(id: Text) at "/books/{id}" in Shell {
  live book = await Server.books.one(id)
  live mine = await Server.shelf.find(id)
  live diary = await Server.shelf.diary(id)
  live today = await Server.shelf.current_date()
  live company = await Server.suggestions.for_book(id)
  live all_partnerships = await Server.partners.list()
  live partnerships = @all_partnerships.filter(it => it.book_id == id)

  <title>{@book.details.title}</title>
  <BookHeading book={@book}/>
  if @mine is some(entry) {
    <ProgressPanel entry={entry} diary={@diary} today={@today}/>
    if not @partnerships.is_empty() { <PartnerCards partnerships={@partnerships}/> }
    <FindPartner entry={entry} company={@company}/>
  } else if @book.is_withdrawn {
    <p class="empty">"The librarian has withdrawn this book."</p>
  } else {
    <section class="columns starting">
      <StartForm book_id={id} today={@today}/><HowItWorks/>
    </section>
  }
}

view BookHeading(book: ListedBook) {
  <div class="with-cover">
    <Cover book={book.details}/>
    <div class="stack">
      <hgroup><h1>{book.details.title}</h1><p class="lead">{book.details.author}</p></hgroup>
      if not book.details.blurb.is_blank() { <p class="blurb">{book.details.blurb}</p> }
      <p>
        <span class="badge">
          if book.available_count == 0 {
            "Nobody is looking for a partner"
          } else {
            "{book.available_count.with_noun("reader", "readers")} looking for a partner"
          }
        </span>
      </p>
    </div>
  </div>
}
