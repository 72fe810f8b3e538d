import test_tabs { css, role }
import server/scenarios { TestClient }
import ../share/position { place }
import ./books { ListedBook }
import ./helpers/accounts { id_of, joined, signed_in }
import ./helpers/casts {
  Circle, Couple, Rebuff, ann_and_bo_agree, ann_rebuffs_bo, five_readers, invitation,
}
import ./helpers/readers { listed, paperback, reader_of, suggested_to }
import ./main { play }
import ./partners
import ./people
import ./shelf

// Ann has 20 days to go. Bo is on her page but has 38, and Cy is far ahead in pages and has 20. Di
// has 18, Ed 23 and Flo 10, and Gus hasn't begun. Returns Ann.
fn crowd(book_id: Str) -> TestClient {
  others = [
    ("Bo", 100, 480), ("Cy", 200, 600), ("Di", 100, 280), ("Ed", 100, 330), ("Flo", 150, 300),
    ("Gus", 0, 300),
  ]
  for (name, page, pages) in others { _ = reader_of(book_id, name, page, pages) }
  reader_of(book_id, "Ann", 100, 300)
}

test "the three nearest dates are suggested, whether they're earlier or later" with scenarios {
  play(() => {
    emma = listed("Emma")
    _ = reader_of(listed("Persuasion"), "Hal", 100, 300)
    ann = crowd(emma)
    expect suggested_to(ann, emma) == ["Cy 0", "Di -2", "Ed 3"]
    others = ann.send(Server.suggestions.for_book(emma)).others.map(it => it.name)
    expect others.sorted() == ["Bo", "Flo", "Gus"]
  })
}

test "of four readers who tie, three are suggested and the fourth can still be invited"
    with scenarios {
  play(() => {
    emma = listed("Emma")
    for (name, pages) in [("Bo", 280), ("Cy", 320), ("Di", 280), ("Ed", 320)] {
      _ = reader_of(emma, name, 100, pages)
    }

    company = reader_of(emma, "Ann", 100, 300).send(Server.suggestions.for_book(emma))
    expect company.suggested.map(it => it.days_later.abs()) == [2, 2, 2]
    everyone = company.suggested.map(it => it.candidate) + company.others
    expect everyone.map(it => it.name).sorted() == ["Bo", "Cy", "Di", "Ed"]
  })
}

test "a spare place goes to a date that's centuries off, and never to a reader with no estimate"
    with scenarios {
  play(() => {
    emma = listed("Emma")
    _ = (reader_of(emma, "Bo", 1, 99_999), reader_of(emma, "Cy", 0, 300))

    // At ten days a page, Bo has 999,980 days to go, and Ann has 20.
    expect suggested_to(reader_of(emma, "Ann", 100, 300), emma) == ["Bo 999960"]
  })
}

test "nobody is suggested who has been invited, has stopped looking or has been disabled"
    with scenarios {
  play(() => {
    (emma, admin) = (listed("Emma"), signed_in("admin"))
    ann = crowd(emma)
    reader_of(emma, "Shy", 100, 300).send(Server.shelf.set_looking(emma, false))
    _ = invitation(ann, emma, "cy")
    admin.send(Server.people.set_disabled(id_of(admin, "di"), true))
    expect suggested_to(ann, emma) == ["Ed 3", "Flo -10", "Bo 18"]
    admin.send(Server.people.set_disabled(id_of(admin, "di"), false))
    expect suggested_to(ann, emma) == ["Di -2", "Ed 3", "Flo -10"]
  })
}

test "a reader with no pace gets no suggestions, and someone who isn't reading sees nobody"
    with scenarios {
  play(() => {
    emma = listed("Emma")
    _ = reader_of(emma, "Bo", 100, 300)
    company = reader_of(emma, "Ann", 0, 300).send(Server.suggestions.for_book(emma))
    expect company.suggested.is_empty() and company.others.size == 1
    expect joined("cy").send(Server.suggestions.for_book(emma)) == Company {}
  })
}

test "someone who isn't looking shows their progress to a partner, until they part" with scenarios {
  play(() => {
    Couple { ann, bo, emma, pairing_id } = ann_and_bo_agree()
    bo.send(Server.shelf.set_looking(emma, false))
    expect ann.send(Server.partners.one(pairing_id)).progress?.position.page == 120
    bo.send(Server.partners.leave(pairing_id))
    expect ann.send(Server.partners.one(pairing_id)).progress is none
    _ = invitation(bo, emma, "ann")
    ann.send(Server.shelf.set_looking(emma, false))
    expect ann.send(Server.partners.one(pairing_id)).progress is not none
    expect bo.send(Server.partners.one(pairing_id)).progress is none
  })
}

test "a reader who was turned away gives their place to the next, and can still be invited"
    with scenarios {
  how = each(Rebuff.all)
  play(() => {
    Circle { ann, bo, emma, .. } = five_readers()
    expect suggested_to(ann, emma) == ["Bo 0", "Cy -5", "Di -10"]
    _ = ann_rebuffs_bo(how, ann, bo, emma)
    expect suggested_to(ann, emma) == ["Cy -5", "Di -10", "Ed -15"]
    expect ann.send(Server.suggestions.for_book(emma)).others.map(it => it.name) == ["Bo"]

    ann.send(Server.partners.cancel(invitation(ann, emma, "bo")))
    expect suggested_to(ann, emma) == ["Bo 0", "Cy -5", "Di -10"]
  })
}

test "turning someone down is for one book, and lasts until they're invited" with scenarios {
  play(() => {
    (Circle { ann, bo, emma, .. }, persuasion) = (five_readers(), listed("Persuasion"))
    for reader in [copy ann, copy bo] {
      reader.send(Server.shelf.start(persuasion, paperback(10, 200)))
    }

    id = ann_rebuffs_bo(:declines, ann, bo, emma)
    expect suggested_to(bo, emma) == ["Cy -5", "Di -10", "Ed -15"]
    expect suggested_to(ann, persuasion) == ["Bo 0"] and suggested_to(bo, persuasion) == ["Ann 0"]

    _ = invitation(ann, emma, "bo")
    expect bo.send(Server.partners.one(id)).progress?.position == place(100, 300)
    bo.send(Server.partners.accept(id))
    expect ann.send(Server.partners.one(id)).standing == :partners
  })
}

test "a canceled invitation puts no distance between two readers" with scenarios {
  play(() => {
    Circle { ann, bo, emma, .. } = five_readers()
    ann.send(Server.partners.cancel(invitation(ann, emma, "bo")))
    expect suggested_to(ann, emma)[0] == "Bo 0" and suggested_to(bo, emma)[0] == "Ann 0"
  })
}

test "with nobody to suggest, the screen says that nobody has an estimate only if that's so"
    with scenarios, test_tabs {
  play(() => {
    emma = listed("Emma")
    (ann, bo) = (reader_of(emma, "Ann", 100, 300), reader_of(emma, "Bo", 100, 300))
    _ = ann_rebuffs_bo(:declines, ann, bo, emma)
    tab = ann.open_tab("/books/{emma}")
    expect tab.count(css(".suggestions")) == 0 and tab.is_visible("1 other reader you could invite")
    expect tab.texts(css("tbody td"))
      == ["Bo", "Paperback", "Mar 21, 2027", "33% Last read Mar 1, 2027", "Invite"]
    expect tab.is_visible("There's nobody new to suggest just now. You can still invite someone.")

    bo.send(Server.shelf.turn_to(emma, 300, 0))
    tab.reload()
    expect tab.is_visible(
      "None of the other readers has an estimate yet. You can still invite one."
    )
  })
}

test "a reader who starts hidden gets suggestions, and is seen once they turn looking on"
    with scenarios, test_tabs {
  play(() => {
    Circle { ann, bo, cy, di, ed, emma } = five_readers()
    watchers = [copy ann, bo, cy, di, ed, signed_in("admin")]
    before = watchers.map(watcher => view_of(watcher, emma))

    tab = joined("Flo").open_tab("/books/{emma}")
    tab.type("Pages in your edition", "30")
    tab.type("Day you started", "2027-02-19")
    tab.type("Page you're on", "100")
    tab.click(role(:switch))

    // Neither a refusal nor a reload turns the switch back on.
    tab.click("Start reading")
    expect tab.is_visible("Your edition ends at page 30.")
    tab.type("Pages in your edition", "300")
    tab.reload()
    tab.click("Start reading")
    expect tab.is_visible("5 readers looking for a partner") and not tab.is_checked(role(:switch))
    expect watchers.map(watcher => view_of(watcher, emma)) == before
    names = tab.texts(css(".suggestions strong"))
    expect names[..2].sorted() == ["Ann", "Bo"] and names[2] == "Cy"

    tab.click(role(:switch))
    expect tab.is_visible("6 readers looking for a partner")
    for_ann = suggested_to(ann, emma)
    expect for_ann[..2].sorted() == ["Bo 0", "Flo 0"] and for_ann[2] == "Cy -5"
  })
}

fn view_of(reader: TestClient, book_id: Str) -> (List<ListedBook>, Company) {
  (reader.send(Server.books.list()), reader.send(Server.suggestions.for_book(book_id)))
}

test "a reader who starts hidden is seen by the one whom they invite, and no other" with scenarios {
  play(() => {
    (Circle { ann, bo, emma, .. }, flo) = (five_readers(), joined("Flo"))
    before = view_of(bo, emma)
    flo.send(Server.shelf.start(emma, paperback(100, 300), false))
    id = invitation(flo, emma, "ann")
    expect ann.send(Server.partners.one(id)).progress?.position == place(100, 300)
    expect view_of(bo, emma) == before
  })
}

test "a book's screen shows each suggestion's date, and the rest in a table"
    with scenarios, test_tabs {
  play(() => {
    emma = listed("Emma")
    tab = crowd(emma).open_tab("/books/{emma}")
    expect tab.texts(css(".suggestions strong")) == ["Cy", "Di", "Ed"]
    expect tab.texts(css(".suggestions h3"))
      == ["The same day as you", "2 days before you", "3 days after you"]
    expect tab.texts(css(".suggestions p"))
      == [21, 19, 24].map(day => "Likely to finish Mar {day}, 2027")

    tab.click("3 other readers you could invite")
    expect tab.texts(css("tbody td")) == [
      "Flo", "Paperback", "Mar 11, 2027", "50% Last read Mar 1, 2027", "Invite",
      "Bo", "Paperback", "Apr 8, 2027", "20% Last read Mar 1, 2027", "Invite",
      "Gus", "Paperback", "No estimate yet", "0%", "Invite",
    ]
  })
}
