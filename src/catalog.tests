import test_tabs { css }
import server/scenarios
import ./account { joined, signed_in }
import ./main { play }
import ./people { invited }
import ./books

// Has the admin list a book, and returns its id.
pub fn listed(title: Str, author: Str = "Jane Austen") -> Text {
  signed_in("admin").send(Server.catalog.add(BookDetails { title, author }))
}

test "a librarian lists a book, corrects it, withdraws it and relists it"
    with scenarios, test_tabs {
  play(() => {
    (tab, ann) = (invited("lib", :librarian).0.open_tab("/catalog"), joined("ann"))
    tab.click("List a book")
    tab.type("Title", "Ema")
    tab.type("Author", "Jane Austen")
    tab.click("Add to the catalog")
    tab.click("Edit Ema")
    tab.type("Title", "Emma")
    tab.click("Save")
    expect tab.texts(css(".book-title strong")) == ["Emma"]

    tab.click("Withdraw Emma")
    expect tab.is_visible("Withdrawn") and ann.send(Server.books.list()).is_empty()
    tab.click("Relist Emma")
    expect tab.is_visible("Listed") and ann.send(Server.books.list()).size == 1
  })
}

test "a book can't be listed twice, by adding it or by renaming another" with scenarios, test_tabs {
  play(() => {
    _ = (listed("Emma"), listed("Persuasion"))
    tab = signed_in("admin").open_tab("/catalog")
    (opening, saving) = each(("List a book", "Add to the catalog"), ("Edit Persuasion", "Save"))
    tab.click(opening)
    tab.type("Title", " EMMA")
    tab.type("Author", "jane austen")
    tab.click(saving)
    expect tab.is_visible("That book is already in the catalog.")
  })
}

test "a stray space inside a title or an author doesn't list a book again" with scenarios {
  play(() => {
    _ = listed("Mansfield Park")
    gap = each("  ", "\u{a0}", " \t")
    for (title, author) in [
      (Text("Mansfield{gap}Park"), Text("Jane Austen")),
      (Text("Mansfield Park"), Text("Jane{gap}Austen")),
    ] {
      expect listed(title, author) fails e and e.message == "That book is already in the catalog."
    }
  })
}

fn edit_book(id: Str, was: BookDetails, next: BookDetails) {
  _ = signed_in("admin").send(Server.catalog.update(id, Edit.of(was, next)))
}

test "closing up initials or curling an apostrophe doesn't list a book again" with scenarios {
  (title, author) =
    each<(Text, Text)>(("the hobbit", "J.R.R. Tolkien"), ("The Handmaid’s Tale", "Margaret Atwood"))
  play(() => {
    _ = (listed("The Hobbit", "J. R. R. Tolkien"), listed("The Handmaid's Tale", "Margaret Atwood"))
    expect listed(title, author) fails e and e.message == "That book is already in the catalog."
    emma = BookDetails { title: "Emma", author: "Jane Austen" }
    expect edit_book(listed("Emma"), emma, BookDetails { title, author }) fails e
      and e.message == "That book is already in the catalog."
    _ = listed("The Hobbit", "C. Tolkien")
  })
}

test "a reader isn't offered the catalog, and can't use it" with scenarios, test_tabs {
  play(() => {
    (ann, emma) = (joined("ann"), listed("Emma"))
    expect not ann.open_tab("/").is_visible("Catalog")

    details = BookDetails { title: "Emma", author: "Jane Austen" }
    change = Edit.of(details, BookDetails { ..details, title: "Mine" })
    expect ann.send(Server.catalog.add(details)) fails e and e.kind is :forbidden
    expect ann.send(Server.catalog.update(emma, change)) fails e and e.kind is :forbidden
    expect ann.send(Server.catalog.set_withdrawn(emma, true)) fails e and e.kind is :forbidden
  })
}
