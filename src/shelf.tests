import json
import test_tabs { BrowserTab, css }
import server/scenarios { TestClient, wait }
import ../share/position { place }
import ./catalog
import ./helpers/accounts { joined, signed_in }
import ./helpers/casts { invitation }
import ./helpers/dates { february, march, skip_to }
import ./helpers/readers { edition_change, from_page, listed, only_entry, paperback, reader_of }
import ./helpers/screens { update_page }
import ./main { play, play_in_zone }
import ./notes
import ./partners

test "the estimate follows the reader's page, and the days that pass" with scenarios {
  play(() => {
    emma = listed("Emma")
    ann = reader_of(emma, "ann", 100, 300)
    expect only_entry(ann).outlook == :due(march(21))
    ann.send(Server.shelf.turn_to(emma, 300, 150))
    expect only_entry(ann).outlook == :due(march(11))
    wait(24h)
    expect only_entry(ann).outlook == :due(march(13))

    ann.send(Server.shelf.turn_to(emma, 300, 300))
    wait(24h)
    ann.send(Server.shelf.turn_to(emma, 300, 300))
    expect only_entry(ann).outlook == :finished(march(2))
  })
}

test "correcting a finished book's page count keeps the day that it was finished" with scenarios {
  play(() => {
    emma = listed("Emma")
    ann = reader_of(emma, "ann", 300, 300)
    wait(72h)
    correction = edition_change(paperback(300, 300), paperback(310, 310))
    _ = ann.send(Server.shelf.change_edition(emma, correction))
    expect only_entry(ann).outlook == :finished(march(1))
  })
}

test "nothing that another reader or an admin does to their shelf changes Ann's" with scenarios {
  play(() => {
    emma = listed("Emma")
    ann = reader_of(emma, "ann", 100, 300)
    before = only_entry(ann)
    for other in [joined("bo"), signed_in("admin")] {
      expect other.send(Server.shelf.turn_to(emma, 300, 5)) fails e
        and e.message == "That book isn't on your shelf."
      other.send(Server.shelf.start(emma, paperback(1, 300)))
      other.send(Server.shelf.turn_to(emma, 300, 5))
      other.send(Server.shelf.remove(emma, Seen.of(place(5, 300))))
    }

    expect only_entry(ann) == before
  })
}

test "an impossible page or starting day is refused, in a new edition or a changed one"
    with scenarios {
  play(() => {
    (emma, persuasion) = (listed("Emma"), listed("Persuasion"))
    ann = reader_of(emma, "ann", 1, 300)
    mistakes = [
      (paperback(301, 300), "Your edition ends at page 300."),
      (Edition { ..paperback(1, 300), started_on: march(2) }, "That day hasn't come yet."),
      (
        Edition { ..paperback(1, 300), started_on: Date { year: 27, month: 2, day: 1 } },
        "Enter a year from 2000 on.",
      ),
    ]
    for (edition, reason) in mistakes {
      change = edition_change(paperback(1, 300), edition)
      expect ann.send(Server.shelf.start(persuasion, edition)) fails e and e.message == reason
      expect ann.send(Server.shelf.change_edition(emma, change)) fails e and e.message == reason
    }
  })
}

test "a change of edition with several mistakes is refused for the first of them" with scenarios {
  (started_on, page, reason, field) = each<(Date, Int, Text, Text)>(
    (march(4), 311, "That day hasn't come yet.", "started_on"),
    (march(2), 311, "Your edition ends at page 310.", "page"),
    (march(2), 310, "That's after the day that you finished.", "started_on"),
    (march(1), 310, "Your edition ends at page 310.", "starting_page"),
  )
  play(() => {
    emma = listed("Emma")
    ann = reader_of(emma, "ann", 300, 300)
    skip_to(march(3))
    typed = from_page(311, Edition { ..paperback(page, 310), started_on })
    change = Edit.of(from_page(0, paperback(300, 300)), typed)
    expect ann.send(Server.shelf.change_edition(emma, change)) fails e
      and e.message == reason
      and e.field == field
  })
}

test "an edition has 1 to 99,999 pages, whatever a browser sends" with scenarios {
  play(() => {
    (emma, ann) = (listed("Emma"), joined("ann"))
    for (page, pages, status) in [
      (0, 0, 400), (0, 100_000, 400), (-1, 300, 400), (1, 99_999, 200),
    ] {
      edition = json.object()
        .text("format", "ebook")
        .text("started_on", "2000-01-01")
        .int("page", page)
        .int("pages", pages)
      body = json.object().text("book_id", emma).object("edition", edition).finish()
      expect ann.post("/_calls/shelf/start", body).status() == status
    }

    expect only_entry(ann).position == place(1, 99_999)
  })
}

test "a screen that's out of date can't restart, misplace or remove a reading" with scenarios {
  play(() => {
    emma = listed("Emma")
    ann = reader_of(emma, "ann", 160, 480)
    _ = ann.send(
      Server.shelf.change_edition(emma, edition_change(paperback(160, 480), paperback(100, 300)))
    )
    expect ann.send(Server.shelf.start(emma, paperback(0, 300))) fails e
      and e.message == "This book is already on your shelf."
    expect ann.send(Server.shelf.turn_to(emma, 480, 290)) fails e
      and e.message.contains("changed editions")
    expect ann.send(Server.shelf.remove(emma, Seen.of(place(160, 480)))) fails e
      and e.code == "changed_elsewhere"
    expect only_entry(ann).position == place(100, 300)
  })
}

test "a withdrawn book takes no new readers, and keeps the ones that it has" with scenarios {
  play(() => {
    emma = listed("Emma")
    ann = reader_of(emma, "ann", 100, 300)
    signed_in("admin").send(Server.catalog.set_withdrawn(emma, true))
    ann.send(Server.shelf.turn_to(emma, 300, 120))
    expect joined("bo").send(Server.shelf.start(emma, paperback(0, 300))) fails e
      and e.message == "The librarian has withdrawn this book."
  })
}

test "days are counted in the library's time zone" with scenarios {
  play_in_zone("HST10", () => {
    ann = reader_of(listed("Emma"), "ann", 100, 300)

    // It's still February 28 in Hawaii, so 100 pages took 9 days, and the rest will take 18.
    expect only_entry(ann).outlook == :due(march(18))
  })
}

test "the starting page is the one that's given with today's date, and 0 with an earlier one"
    with scenarios {
  (started_on, starting_page) = each((march(1), 200), (february(28), 0))
  play(() => {
    di = reader_of(listed("Emma"), "di", 200, 400, started_on: started_on)
    expect only_entry(di).starting_page == starting_page
  })
}

test "in a shorter edition, a starting page is carried over if it's left alone, and else has to fit"
    with scenarios {
  (read_to, carried_over) = each((200, 80), (210, 75))
  (typed, saved) = each((200, some(carried_over)), (0, some(0)), (151, some(151)), (152, none))
  play(() => {
    (emma, di) = (listed("Emma"), joined("di"))
    long = Edition { ..paperback(200, 400), started_on: march(1) }
    di.send(Server.shelf.start(emma, long))
    di.send(Server.shelf.turn_to(emma, 400, read_to))
    was = Edition { ..long, page: read_to }
    change = Edit.of(from_page(200, was), from_page(typed, paperback(80, 151)))
    reply = di.post_call(Server.shelf.change_edition(emma, change))
    expect (reply.status() == 200) == (saved is not none)
    expect only_entry(di).starting_page == (saved else 200)
  })
}

// ## Through the page

test "a reader starts a book, and has a date once they've read on and a day has passed"
    with scenarios, test_tabs {
  play(() => {
    tab = joined("ann").open_tab("/books/{listed("Emma")}")
    tab.type("Format", "Large print")
    tab.type("Pages in your edition", "480")
    tab.click("Start reading")
    expect tab.is_visible("Large print, started Mar 1, 2027")
    expect tab.is_visible("1 reader looking for a partner")

    tab.click("My shelf")
    update_page(tab, 481)
    expect tab.is_visible("Your edition ends at page 480.")
    update_page(tab, 60)
    expect tab.texts(css(".percent, .outlook")) == ["12%", "No estimate yet"]

    tab.hide()
    wait(24h)
    tab.show()
    expect tab.texts(css(".outlook")) == ["Likely to finish Mar 9, 2027"]
  })
}

test "a reader corrects their edition, finishes, and takes the book off their shelf"
    with scenarios, test_tabs {
  play(() => {
    emma = listed("Emma")
    tab = reader_of(emma, "ann", 125, 250).open_tab("/books/{emma}")
    expect tab.texts(css(".stats dd")) == ["Mar 11, 2027", "12.5"]
    tab.click("Change edition")
    tab.type("Pages in your edition", "375")
    tab.type("Day you started", "2027-02-24")
    tab.click("Save")
    expect tab.texts(css(".stats dd")) == ["Mar 11, 2027", "25"] and tab.is_visible("33%")

    update_page(tab, 375)
    expect tab.texts(css(".stats dt, .stats dd")) == ["Finished", "Mar 1, 2027"]
    tab.click("Take off my shelf")
    tab.click("Take it off")
    expect tab.is_visible("Start reading")
  })
}

test "the chart has each day's last page, and runs on to the estimated date"
    with scenarios, test_tabs {
  play(() => {
    emma = listed("Emma")
    ann = reader_of(emma, "ann", 40, 200)
    ann.send(Server.shelf.turn_to(emma, 200, 50))
    wait(24h)
    ann.send(Server.shelf.turn_to(emma, 200, 120))
    wait(24h)

    // 120 pages in 12 days makes the whole book 20 days, so each day is 50 units wide.
    tab = ann.open_tab("/books/{emma}")
    expect tab.attribute(css(".so-far"), "points") == "0,1000 500,750 550,400 600,400"
    expect tab.attribute(css(".ahead"), "points") == "600,400 1000,0"
    expect tab.texts(css("figcaption small")) == ["Feb 19, 2027", "Mar 11, 2027"]

    ann.send(Server.shelf.remove(emma, Seen.of(place(120, 200))))
    expect ann.send(Server.shelf.diary(emma)).is_empty()
  })
}

test "a reader who joins partway is paced from their starting page, and opens notes as anyone does"
    with scenarios, test_tabs {
  play(() => {
    (emma, di) = (listed("Emma"), joined("Di"))
    tab = di.open_tab("/books/{emma}")
    expect tab.screen().contains("your pace counts only the pages after the one you're on")
    tab.type("Pages in your edition", "400")
    tab.type("Page you're on", "200")
    tab.click("Start reading")
    bo = reader_of(emma, "Bo", 100, 300)
    pairing_id = invitation(bo, emma, "di")
    di.send(Server.partners.accept(pairing_id))
    _ = bo.send(Server.notes.pin(pairing_id, 300, 150, "Halfway"))

    skip_to(march(2))
    expect only_entry(di).outlook == :no_pace
    expect di.send(Server.notes.list(pairing_id))[0].text == "Halfway"

    skip_to(march(3))
    tab.reload()
    update_page(tab, 240)
    expect tab.texts(css(".stats dd")) == ["Mar 11, 2027", "20"]
    expect tab.attribute(css(".so-far"), "points") == "0,500 0,500 200,400"

    tab.click("Change edition")
    expect tab.value("Starting page") == "200"
    tab.type("Pages in your edition", "615")
    tab.type("Page you're on", "369")
    tab.click("Save")
    expect tab.texts(css(".stats dd")) == ["Mar 11, 2027", "31"]

    tab.click("Change edition")
    expect tab.value("Starting page") == "307"
    tab.type("Starting page", "616")
    tab.click("Save")
    expect tab.is_visible("Your edition ends at page 615.") and tab.is_focused("Starting page")
    tab.type("Starting page", "369")
    tab.click("Save")
    expect tab.texts(css(".stats dd"))[0] == "No estimate yet"
    expect di.send(Server.notes.list(pairing_id))[0].text == "Halfway"
  })
}

fn change_count(tab: BrowserTab, pages: Int, page: Int) {
  tab.click("Change edition")
  tab.type("Pages in your edition", "{pages}")
  tab.type("Page you're on", "{page}")
  tab.click("Save")
}

test "correcting a mistyped page count gives no pace to a reader who has read nothing"
    with scenarios, test_tabs {
  play(() => {
    emma = listed("Emma")
    cy = reader_of(emma, "Cy", 100, 3_000, started_on: march(1))
    tab = cy.open_tab("/books/{emma}")
    change_count(tab, 300, 100)
    expect only_entry(cy).starting_page == 100

    skip_to(march(2))
    expect only_entry(cy).pages_a_day is none and only_entry(cy).outlook == :no_pace
    update_page(tab, 120)
    expect tab.texts(css(".stats dd")) == ["Mar 11, 2027", "20"]
  })
}

test "in a new edition, a starting page follows a reader who wasn't past it, unless it's 0"
    with scenarios, test_tabs {
  (first_page, read_to, given, starting_page) = each(
    (100, 100, 167, 167),
    (100, 150, 250, 166),
    (100, 101, 169, 166),
    (100, 25, 42, 42),
    (0, 0, 40, 0),
  )
  play(() => {
    emma = listed("Emma")
    cy = reader_of(emma, "Cy", first_page, 300, started_on: march(1))
    cy.send(Server.shelf.turn_to(emma, 300, read_to))
    change_count(cy.open_tab("/books/{emma}"), 500, given)
    skip_to(march(2))
    expect only_entry(cy).starting_page == starting_page
    expect (only_entry(cy).outlook == :no_pace) == (starting_page == given)
  })
}

test "a later page that's given in Change edition counts as read, if the page count is the same"
    with scenarios, test_tabs {
  play(() => {
    emma = listed("Emma")
    cy = reader_of(emma, "Cy", 100, 300, started_on: march(1))
    change_count(cy.open_tab("/books/{emma}"), 300, 150)
    expect only_entry(cy).starting_page == 100
    skip_to(march(2))
    expect only_entry(cy).pages_a_day == 50.0 and only_entry(cy).outlook == :due(march(5))
  })
}

test "a reader whose starting page has become 0 no longer counts as having joined partway"
    with scenarios, test_tabs {
  play(() => {
    emma = listed("Emma")
    cy = reader_of(emma, "Cy", 100, 300, started_on: march(1))
    tab = cy.open_tab("/books/{emma}")
    for (pages, page) in [(500, 0), (400, 40)] {
      change_count(tab, pages, page)
      expect only_entry(cy).position == place(page, pages) and only_entry(cy).starting_page == 0
    }

    skip_to(march(2))
    expect only_entry(cy).pages_a_day == 40.0 and only_entry(cy).outlook == :due(march(11))
  })
}
