import tasks
import test_tabs { css }
import server/members
import server/saved_state
import server/scenarios
import ./books
import ./helpers/accounts { invited, joined, signed_in }
import ./helpers/readers { listed }
import ./main { play, play_with, serve }
import ./roles { Role }
import ./state { database }

const already_listed = "That book is already in the catalog."

test "a librarian lists a book, corrects it, withdraws it and relists it"
    with scenarios, test_tabs {
  play(() => {
    (tab, ann) = (invited("lib", :librarian).0.open_tab("/catalog"), joined("ann"))
    tab.click("List a book")
    tab.type("Title", "Ema")
    tab.type("Author", "Jane Austen")
    tab.click("Add to the catalog")
    tab.click("Edit Ema")
    tab.type("Title", "Emma")
    tab.click("Save")
    expect tab.texts(css(".book-title strong")) == ["Emma"]

    tab.click("Withdraw Emma")
    expect tab.is_visible("Withdrawn") and ann.send(Server.books.list()).is_empty()
    tab.click("Relist Emma")
    expect tab.is_visible("Listed") and ann.send(Server.books.list()).size == 1
  })
}

test "a book can't be listed twice, by adding it or by renaming another" with scenarios, test_tabs {
  play(() => {
    _ = (listed("Emma"), listed("Persuasion"))
    tab = signed_in("admin").open_tab("/catalog")
    (opening, saving) = each(("List a book", "Add to the catalog"), ("Edit Persuasion", "Save"))
    tab.click(opening)
    tab.type("Title", " EMMA")
    tab.type("Author", "jane austen")
    tab.click(saving)
    expect tab.is_visible(already_listed)
  })
}

test "a stray space inside a title or an author doesn't list a book again" with scenarios {
  play(() => {
    _ = listed("Mansfield Park")
    gap = each("  ", "\u{a0}", " \t")
    for (title, author) in [
      (Text("Mansfield{gap}Park"), Text("Jane Austen")),
      (Text("Mansfield Park"), Text("Jane{gap}Austen")),
    ] {
      expect listed(title, author) fails e and e.message == already_listed
    }
  })
}

fn edit_book(id: Str, was: BookDetails, next: BookDetails) {
  _ = signed_in("admin").send(Server.catalog.update(id, Edit.of(was, next)))
}

test "closing up initials or curling an apostrophe doesn't list a book again" with scenarios {
  (title, author) =
    each<(Text, Text)>(("the hobbit", "J.R.R. Tolkien"), ("The Handmaid’s Tale", "Margaret Atwood"))
  play(() => {
    _ = (listed("The Hobbit", "J. R. R. Tolkien"), listed("The Handmaid's Tale", "Margaret Atwood"))
    expect listed(title, author) fails e and e.message == already_listed
    emma = BookDetails { title: "Emma", author: "Jane Austen" }
    expect edit_book(listed("Emma"), emma, BookDetails { title, author }) fails e
      and e.message == already_listed
    _ = listed("The Hobbit", "C. Tolkien")
  })
}

test "of two spellings that are listed at once, just one is saved" with scenarios {
  play(() => {
    librarians = [signed_in("admin"), invited("lib", :librarian).0]
    listings =
      hobbits.map(((_, author)) => Server.catalog.add(BookDetails { title: "The Hobbit", author }))
    simulate(only: [], () => {
      statuses = tasks.map_index(2, i => librarians[i].post_call(listings[i]).status())
      expect statuses.sorted() == [200, 400] and librarians[0].send(Server.books.list()).size == 1
    })
  })
}

test "a reader isn't offered the catalog, and can't use it" with scenarios, test_tabs {
  play(() => {
    (ann, emma) = (joined("ann"), listed("Emma"))
    expect not ann.open_tab("/").is_visible("Catalog")

    details = BookDetails { title: "Emma", author: "Jane Austen" }
    change = Edit.of(details, BookDetails { ..details, title: "Mine" })
    expect ann.send(Server.catalog.add(details)) fails e and e.kind is :forbidden
    expect ann.send(Server.catalog.update(emma, change)) fails e and e.kind is :forbidden
    expect ann.send(Server.catalog.set_withdrawn(emma, true)) fails e and e.kind is :forbidden
  })
}

// ## Books that are already listed twice

const hobbits: [(Str, Str)] = [("spaced", "J. R. R. Tolkien"), ("closed-up", "J.R.R. Tolkien")]

// Saves both, as the app once allowed. Only staff may, so it's done as the first admin is added.
fn list_the_old_way() {
  with saved_state.Store = database.open(state.store_options) {
    rank = Role.admin.rank()
    members.add_admin_from_env_with("ADMIN_EMAIL", "ADMIN_PASSWORD", database, rank, (draft, _) => {
      for (id, author) in hobbits {
        draft.state.books.insert(id, Book { details: BookDetails { title: "The Hobbit", author } })
      }
    })

    database.close()
  }
}

fn serve_two_hobbits() -> u8 {
  list_the_old_way() catch e { panic("{e}") }
  serve()
}

test "a book that's already listed twice loads, and either can be described or withdrawn"
    with scenarios {
  (id, author) = hobbits[each(0, 1)]
  play_with(serve_two_hobbits, "UTC0", () => {
    (ann, was) = (joined("ann"), BookDetails { title: "The Hobbit", author })
    expect ann.send(Server.books.list()).size == 2
    edit_book(id, was, BookDetails { ..was, blurb: "There and back again." })
    expect ann.send(Server.books.one(id)).details.blurb == "There and back again."
    signed_in("admin").send(Server.catalog.set_withdrawn(id, true))
    expect ann.send(Server.books.list()).size == 1
  })
}

// ## However a book is spelled

// No two of these are the same book, though each is close to another.
table Work    | title: Str  | author: Str {
  hobbit      | "TheHobbit" | "J.R.R.Tolkien"
  sons_hobbit | "TheHobbit" | "C.Tolkien"
  well        | "We'll"     | "EdnaO'Brién"
  other_well  | "Well"      | "EdnaO'Brién"
  unaccented  | "We'll"     | "EdnaO'Brien"
  run_on      | "We'llEdna" | "O'Brién"
}

table Gap  | text: Str {
  closed   | ""
  space    | " "
  doubled  | "  "
  no_break | "\u{a0}"
  tab      | "\t"
}

table Apostrophe | text: Str {
  straight       | "'"
  right          | "’"
  left           | "‘"
  letter         | "ʼ"
}

// How one character is typed. A spelling's strokes are used in turn.
data Stroke { gap_before: Gap, is_capital: Bool, apostrophe: Apostrophe }
type Strokes = List<Stroke> where 1 <= it.size <= 5

fn spelled(name: Str, strokes: Strokes) -> Text {
  var typed = "", count = 0
  for character in name.chars {
    stroke = strokes[count % strokes.size]
    count += 1
    letter: Text = if character == '\'' { stroke.apostrophe.text } else { "{character}" }
    typed.add(stroke.gap_before.text)
    typed.add(if stroke.is_capital { unicode.upper(letter) } else { unicode.lower(letter) })
  }

  typed
}

// It edits one of the books that are there, or with none it lists another.
data Filing { edited: u8?, work: Work, strokes: Strokes }
type Filings = List<Filing> where it.size <= 12

test "a listing or an edit is refused just when it would make a new double" (filings: Filings)
    with scenarios {
  play_with(serve_two_hobbits, "UTC0", () => {
    admin = signed_in("admin")
    var model = hobbits.map(((id, _)) => (Text(id), Work.hobbit))
    for Filing { edited, work, strokes } in filings {
      details = BookDetails {
        title: spelled(work.title, strokes),
        author: spelled(work.author, strokes),
      }

      is_listed = model.any(it => it.1 == work)
      if edited is some(number) {
        at = Int(number) % model.size
        id = copy model[at].0
        was = admin.send(Server.books.one(id)).details
        if is_listed and model[at].1 != work {
          expect edit_book(id, was, details) fails e and e.message == already_listed
        } else {
          edit_book(id, was, details)
          model[at].1 = work
        }
      } else if is_listed {
        expect admin.send(Server.catalog.add(details)) fails e and e.message == already_listed
      } else {
        model.push((admin.send(Server.catalog.add(details)), work))
      }
    }
  })
}
