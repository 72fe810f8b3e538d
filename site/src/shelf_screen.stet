// The first screen, which has the books that a reader has started.
import avatar { Avatar }
import time { Date }
import ../../src/partners { Partnership }
import ../../src/shelf { ShelfEntry }
import ./bookmark { PageForm, ProgressBar }
import ./break_forms { BreakNotices }
import ./cover { Cover }
import ./how_it_works { HowItWorks }
import ./layout { Shell }
import ./partner_cards { InvitationBanner, NoteBadges }
import ./words

view ShelfScreen() at "/" in Shell {
  live entries = await Server.shelf.list()
  live partnerships = await Server.partners.list()
  live today = await Server.shelf.current_date()
  live put_away = @partnerships.filter(it => not @entries.any(entry => entry.book_id == it.book_id))

  <title>"My shelf"</title>
  <header>
    <h1>"My shelf"</h1>
    <a class="button" class.primary={@entries.is_empty()} href="/books">"Choose a book"</a>
  </header>
  for invitation in @partnerships if invitation.standing == :asked_by_them {
    <InvitationBanner invitation={invitation}/>
  }
  if @entries.is_empty() {
    <div class="card stack"><h2>"Your shelf is waiting for its first book"</h2><HowItWorks/></div>
  }
  <ul class="shelf">
    for entry in @entries.sorted_by(it => it.position.is_the_end()) {
      <ShelfCard
        entry={entry}
        partnerships={@partnerships.filter(it => it.book_id == entry.book_id)}
        today={@today}
      />
    }
  </ul>
  if not @put_away.is_empty() { <PutAwayNotes partnerships={@put_away}/> }
}

// These are here and not on the book's screen, since nothing leads to that once it's withdrawn.
view PutAwayNotes(partnerships: List<Partnership>) {
  <section class="stack">
    <h2>"Notes from books that you've put away"</h2>
    <ul>
      for partnership in partnerships {
        <li>
          <a href="/partners/{partnership.id}">"{partnership.title} with {partnership.name}"</a>
        </li>
      }
    </ul>
  </section>
}

view ShelfCard(entry: ShelfEntry, partnerships: List<Partnership>, today: Date) {
  <li class="card stack">
    <div class="with-cover">
      <Cover book={entry.book}/>
      <div class="stack">
        <hgroup>
          <h2><a href="/books/{entry.book_id}">{entry.book.title}</a></h2>
          <p>"{entry.book.author} · {words.format_name(entry.format)}"</p>
        </hgroup>
        <ProgressBar position={entry.position}/>
        <p class="outlook">{words.outlook(entry.outlook)}</p>
      </div>
    </div>
    <BreakNotices entry={entry} today={today}/>
    if not entry.position.is_the_end() {
      <PageForm book_id={entry.book_id} title={entry.book.title} position={entry.position}/>
    }
    <Companions
      entry={entry}
      partnerships={partnerships.filter(it => it.standing is :partners | :asked_by_me)}
    />
  </li>
}

view Companions(entry: ShelfEntry, partnerships: List<Partnership>) {
  for partnership in partnerships {
    <div class="row companion">
      <Avatar class="wide-only" name={partnership.name}/>
      if partnership.standing == :partners {
        <a href="/partners/{partnership.id}">"Notes with {partnership.name}"</a>
        <NoteBadges partnership={partnership}/>
      } else {
        <span class="muted">"Waiting for {partnership.name} to answer"</span>
      }
    </div>
  }
  if partnerships.is_empty() and not entry.position.is_the_end() {
    <div class="row companion"><a href="/books/{entry.book_id}">"Find a reading partner"</a></div>
  }
}
