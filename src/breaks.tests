import tasks
import test_tabs { BrowserTab, css, role }
import server/scenarios { TestClient }
import ../share/position { place }
import ./books
import ./helpers/casts { Couple, Trio, ann_and_bo_agree, invitation, three_readers }
import ./helpers/dates { april, february, march, skip_to }
import ./helpers/readers {
  edition_change, listed, only_entry, paperback, reader_of, suggested_to, take_break,
}
import ./helpers/screens { update_page }
import ./main { play }
import ./notes
import ./partners
import ./shelf { Edition }
import ./suggestions

fn breaks_of(reader: TestClient) -> List<(Date, Date?)> {
  only_entry(reader).breaks.map(it => (it.first_day, it.return_day))
}

// The names of everyone whom this reader could invite.
fn offered_to(reader: TestClient, book_id: Str) -> List<Text> {
  company = reader.send(Server.suggestions.for_book(book_id))
  (company.suggested.map(it => it.candidate) + company.others).map(it => it.name).sorted()
}

const overlapping = "That overlaps a break that you've already recorded."

test "a break that's out of bounds or overlaps another is refused, and one beside it isn't"
    with scenarios {
  play(() => {
    Trio { ann, emma, .. } = three_readers()
    take_break(ann, emma, february(22), february(25))
    expect only_entry(ann).outlook == :due(march(15))
    mistakes: [(Date, Date?, Str)] = [
      (february(18), february(20), "That's before the day that you started."),
      (march(2), none, "That day hasn't come yet."),
      (february(26), february(26), "Enter a day after the break's first day."),
      (february(24), february(27), overlapping),
      (february(22), february(25), overlapping),
      (february(20), none, overlapping),
      (march(1), Date { year: 2028, month: 3, day: 1 }, "Enter a day within 365 days of today."),
    ]
    for (first_day, return_day, reason) in mistakes {
      expect take_break(ann, emma, first_day, return_day) fails e and e.message == reason
    }

    take_break(ann, emma, february(25), february(27))
    expect only_entry(ann).outlook == :due(march(11))

    longest = Break { first_day: march(1), return_day: Date { year: 2028, month: 2, day: 29 } }
    ann.send(Server.breaks.record(emma, longest))
    ann.send(Server.breaks.end(emma, Seen.of(longest)))
    expect breaks_of(ann) == [(february(22), february(25)), (february(25), february(27))]

    ann.send(Server.shelf.turn_to(emma, 300, 300))
    expect take_break(ann, emma, february(19), february(22)) fails e
      and e.message == "You've already finished this book."
  })
}

test "a book has room for 50 breaks, which are listed in order" with scenarios {
  play(() => {
    (emma, days) = (listed("Emma"), Date { year: 2027, month: 1, day: 1 }.through(march(1)))
    ann = reader_of(emma, "ann", 90, 300, started_on: days[0])
    for i in reverse 0..50 { take_break(ann, emma, days[i], days[i + 1]) }
    expect breaks_of(ann).map(it => it.0) == days[..50] and only_entry(ann).pages_a_day == 10.0
    expect take_break(ann, emma, march(1), none) fails e
      and e.message == "You can record 50 breaks in a book. Delete one to make room."

    ann.send(Server.breaks.delete(emma, days[7], Seen.of(only_entry(ann).breaks[7])))
    take_break(ann, emma, march(1), none)
    expect only_entry(ann).pages_a_day == 9.0
  })
}

test "only the part of a break from the starting day on counts" with scenarios {
  play(() => {
    emma = listed("Emma")
    ed = reader_of(emma, "ed", 0, 400, started_on: march(1))
    skip_to(march(20))
    ed.send(Server.shelf.turn_to(emma, 400, 100))
    expect only_entry(ed).outlook == :due(Date { year: 2027, month: 5, day: 16 })

    take_break(ed, emma, march(1), march(15))
    expect only_entry(ed).pages_a_day == 20.0 and only_entry(ed).outlook == :due(april(4))
    for (started_on, pace, due) in [(march(10), 20.0, april(4)), (march(16), 25.0, april(1))] {
      was = Edition { ..paperback(100, 400), started_on: only_entry(ed).started_on }
      _ = ed.send(Server.shelf.change_edition(emma, edition_change(was, Edition {
        ..was,
        started_on,
      })))

      expect only_entry(ed).pages_a_day == pace and only_entry(ed).outlook == :due(due)
    }
  })
}

type Move = turn(Int) | edition(Int, Int)

test "finishing ends a break, as does a later page from its second day, and no other move does"
    with scenarios {
  (move, ends_older, ends_todays) = each(
    (Move.turn(101), true, false),
    (Move.turn(299), true, false),
    (Move.turn(300), true, true),
    (Move.edition(400, 400), true, true),
    (Move.edition(100, 100), true, true),
    (Move.turn(100), false, false),
    (Move.turn(99), false, false),
    (Move.edition(399, 400), false, false),
    (Move.edition(101, 300), false, false),
  )
  (first_day, return_day) = each<(Date, Date?)>(
    (february(27), march(9)),
    (february(28), none),
    (march(1), march(2)),
    (march(1), none),
  )
  is_back = if first_day == march(1) { ends_todays } else { ends_older }
  play(() => {
    emma = listed("Emma")
    ann = reader_of(emma, "ann", 100, 300)
    take_break(ann, emma, first_day, return_day)
    match move {
      :turn(page) => ann.send(Server.shelf.turn_to(emma, 300, page))
      :edition(page, pages) => {
        change = edition_change(paperback(100, 300), paperback(page, pages))
        _ = ann.send(Server.shelf.change_edition(emma, change))
      }
    }

    if not is_back {
      expect breaks_of(ann) == [(first_day, return_day)]
    } else if first_day == march(1) {
      expect breaks_of(ann).is_empty()
    } else {
      expect breaks_of(ann) == [(first_day, march(1))]
    }
  })
}

test "this morning's pages leave a holiday that begins today, and tomorrow's end it"
    with scenarios {
  reads_tomorrow = each(false, true)
  play(() => {
    Couple { ann, emma, .. } = ann_and_bo_agree()
    take_break(ann, emma, march(1), march(15))
    ann.send(Server.shelf.turn_to(emma, 300, 105))
    expect breaks_of(ann) == [(march(1), march(15))] and only_entry(ann).outlook == :due(april(3))
    if reads_tomorrow {
      skip_to(march(2))
      ann.send(Server.shelf.turn_to(emma, 300, 110))
      expect breaks_of(ann) == [(march(1), march(2))] and only_entry(ann).outlook == :due(march(20))
    } else {
      skip_to(march(15))
      expect not only_entry(ann).is_quiet and only_entry(ann).outlook == :due(april(3))
    }
  })
}

test "on its first day, a break with no return day outlasts any page but the last" with scenarios {
  play(() => {
    Couple { ann, emma, .. } = ann_and_bo_agree()
    take_break(ann, emma, march(1), none)
    ann.send(Server.shelf.turn_to(emma, 300, 105))
    expect only_entry(ann).current_break == Break { first_day: march(1), return_day: none }
    expect only_entry(ann).outlook == :no_pace
    ann.send(Server.shelf.turn_to(emma, 300, 300))
    expect breaks_of(ann).is_empty() and only_entry(ann).outlook == :finished(march(1))
  })
}

test "a screen that's out of date can't end or delete a break that it didn't show" with scenarios {
  play(() => {
    Trio { ann, emma, .. } = three_readers()
    seen = Seen.of(Break { first_day: march(1), return_day: none })
    ann.send(Server.breaks.end(emma, seen))
    expect ann.send(Server.breaks.delete(emma, march(1), seen)) fails e and e.kind is :not_found

    take_break(ann, emma, march(1), march(15))
    expect ann.send(Server.breaks.end(emma, seen)) fails e and e.code == "changed_elsewhere"
    expect ann.send(Server.breaks.delete(emma, march(1), seen)) fails e
      and e.code == "changed_elsewhere"
    expect breaks_of(ann) == [(march(1), march(15))]
  })
}

test "of two overlapping breaks that are sent at once, just one is saved" with scenarios {
  play(() => {
    emma = listed("Emma")
    ann = reader_of(emma, "ann", 100, 300)
    sent = [20, 21].map(day => Break { first_day: february(day), return_day: none })
    simulate(only: [], () => {
      worked =
        tasks.map_index(2, i => ann.post_call(Server.breaks.record(emma, sent[i])).status() == 200)
      expect worked[0] != worked[1] and only_entry(ann).breaks == [sent[Int(worked[1])]]
    })
  })
}

test "taking a book off the shelf forgets its breaks, and no other book's" with scenarios {
  play(() => {
    (Trio { ann, emma, .. }, persuasion) = (three_readers(), listed("Persuasion"))
    ann.send(Server.shelf.start(persuasion, paperback(10, 200)))
    for book_id in [copy emma, copy persuasion] { take_break(ann, book_id, march(1), none) }
    ann.send(Server.shelf.remove(emma, Seen.of(place(100, 300))))
    ann.send(Server.shelf.start(emma, paperback(100, 300)))
    expect ann.send(Server.shelf.find(emma))?.breaks.size == 0
    expect ann.send(Server.shelf.find(persuasion))?.breaks.size == 1
  })
}

// ## Through the page

// Leaves a field as the form has it if its day is none.
fn record_by_form(tab: BrowserTab, first_day: Date?, return_day: Date?) {
  tab.click("Record a break from Emma")
  if first_day is some(day) { tab.type("First day", "{day}") }
  if return_day is some(day) { tab.type("Return day (optional)", "{day}") }
  tab.click("Save break")
}

test "a reader records breaks, sees them listed and shaded, comes back, and deletes one"
    with scenarios, test_tabs {
  play(() => {
    emma = listed("Emma")
    tab = reader_of(emma, "ann", 100, 200).open_tab("/books/{emma}")
    record_by_form(tab, february(18), none)
    expect tab.is_visible("That's before the day that you started.")
    tab.type("First day", "2027-02-24")
    tab.click("Save break")
    expect tab.is_visible("On a break")
    expect tab.texts(css(".stats dd"))
      == ["No estimate yet", "You'll have one when you're reading again.", "20"]
    expect tab.texts(css(".breaks td")) == ["Feb 24, 2027", "Not set", "Delete"]
    expect tab.attribute(css(".break"), "points") == "500,0 1000,0 1000,1000 500,1000"
    expect tab.count(css(".ahead")) == 0

    tab.click("My shelf")
    tab.click("I'm back to Emma")
    expect tab.is_visible("Likely to finish Mar 6, 2027") and not tab.is_visible("On a break")
    tab.back()
    expect tab.texts(css(".breaks td")) == ["Feb 24, 2027", "Mar 1, 2027", "Delete"]
    tab.click("Delete the break from Feb 24, 2027")
    expect tab.texts(css(".stats dd")) == ["Mar 11, 2027", "10"]
    expect tab.count(css(".breaks, .break")) == 0

    // The chart has 10 days of reading, 20 away, and 10 more of reading.
    record_by_form(tab, none, march(21))
    expect tab.is_visible("On a break until Mar 21, 2027")
    expect tab.attribute(css(".break"), "points") == "250,0 750,0 750,1000 250,1000"
    expect tab.attribute(css(".resting"), "points") == "250,500 750,500"
    expect tab.attribute(css(".ahead"), "points") == "750,500 1000,0"

    update_page(tab, 200)
    expect not tab.is_visible("Record a break from Emma") and tab.count(css(".breaks")) == 0
  })
}

test "the chart shades only the part of a break from the starting day on"
    with scenarios, test_tabs {
  play(() => {
    emma = listed("Emma")
    ann = reader_of(emma, "ann", 100, 200)
    take_break(ann, emma, february(19), february(21))
    take_break(ann, emma, february(22), february(25))
    later = Edition { ..paperback(100, 200), started_on: february(23) }
    _ = ann.send(Server.shelf.change_edition(emma, edition_change(paperback(100, 200), later)))
    tab = ann.open_tab("/books/{emma}")
    expect tab.texts(css("figcaption small")) == ["Feb 23, 2027", "Mar 5, 2027"]
    expect tab.attribute(css(".break"), "points") == "0,0 200,0 200,1000 0,1000"
  })
}

test "a break with a return day moves a reader's date, and ends by itself"
    with scenarios, test_tabs {
  play(() => {
    Trio { ann, bo, cy, emma, pairing_id } = three_readers()
    take_break(ann, emma, march(1), march(15))
    expect suggested_to(cy, emma) == ["Ann 1", "Bo -13"]
    tabs = [
      bo.open_tab("/books/{emma}"),
      bo.open_tab("/partners/{pairing_id}"),
      cy.open_tab("/books/{emma}"),
    ]
    for day in [1, 8, 15] {
      skip_to(march(day))
      expect only_entry(ann).pages_a_day == 10.0 and only_entry(ann).outlook == :due(april(4))
      for tab in tabs {
        tab.reload()
        expect tab.is_visible("On a break until Mar 15, 2027") == (day < 15)
      }
    }

    skip_to(march(16))
    expect only_entry(ann).outlook == :due(april(7))
  })
}

test "a break with no return day hides a reader until she reads on, though not from her partner"
    with scenarios, test_tabs {
  play(() => {
    Trio { ann, bo, cy, emma, pairing_id } = three_readers()
    take_break(ann, emma, march(1), none)
    expect only_entry(ann).outlook == :no_pace and only_entry(ann).is_looking
    expect cy.send(Server.books.one(emma)).available_count == 2 and offered_to(cy, emma) == ["Bo"]
    expect invitation(cy, emma, "ann") fails e
      and e.message == "That reader isn't available as a partner for this book."
    expect bo.open_tab("/books/{emma}").is_visible("On a break")
    _ = bo.send(Server.notes.pin(pairing_id, 300, 110, "A twist!"))

    skip_to(march(5))
    ann.send(Server.shelf.turn_to(emma, 300, 95))
    expect breaks_of(ann) == [(march(1), none)]
    expect ann.send(Server.notes.list(pairing_id))[0].text is none

    skip_to(march(11))
    ann.send(Server.shelf.turn_to(emma, 300, 120))
    expect breaks_of(ann) == [(march(1), march(11))]
    expect ann.send(Server.notes.list(pairing_id))[0].text == "A twist!"
    expect cy.send(Server.books.one(emma)).available_count == 3
    expect only_entry(ann).pages_a_day == 12.0 and only_entry(ann).outlook == :due(march(26))
  })
}

test "a reader on a break can accept and invite, and stays hidden from those she's hidden from"
    with scenarios, test_tabs {
  play(() => {
    Trio { ann, bo, cy, emma, pairing_id } = three_readers()
    (with_cy, di) = (invitation(cy, emma, "ann"), reader_of(emma, "Di", 100, 300))
    take_break(ann, emma, march(1), none)
    expect cy.send(Server.partners.one(with_cy)).progress is none
    ann.send(Server.partners.accept(with_cy))
    expect cy.open_tab("/books/{emma}").is_visible("On a break")
    with_di = invitation(ann, emma, "di")
    expect di.open_tab("/").is_visible("On a break")
    ann.send(Server.partners.cancel(with_di))

    _ = ann.send(Server.notes.pin(pairing_id, 300, 105, "A twist!"))
    ann.send(Server.partners.leave(pairing_id))
    ann.send(Server.breaks.end(emma, Seen.of(only_entry(ann).breaks[0])))
    take_break(ann, emma, march(1), march(15))
    expect bo.send(Server.partners.list()).map(it => it.progress) == [none]
    expect offered_to(bo, emma) == ["Cy", "Di"] and offered_to(di, emma).has("Ann")

    ann.send(Server.shelf.set_looking(emma, false))
    skip_to(march(15))
    expect only_entry(ann).current_break is none and not offered_to(di, emma).has("Ann")
  })
}

test "a quiet reader is hidden until she records a break or reads on" with scenarios, test_tabs {
  play(() => {
    Trio { ann, bo, cy, emma, .. } = three_readers()
    skip_to(march(14))
    expect only_entry(ann).outlook == :due(april(29)) and offered_to(cy, emma).has("Ann")
    bo.send(Server.shelf.turn_to(emma, 300, 200))

    skip_to(march(15))
    expect only_entry(ann).outlook == :no_pace and only_entry(ann).is_looking
    expect offered_to(cy, emma) == ["Bo"] and cy.send(Server.books.list())[0].available_count == 1
    expect invitation(cy, emma, "ann") fails e and e.message.contains("isn't available")
    expect bo.open_tab("/books/{emma}").texts(css(".partners small"))
      == ["Paperback, page 100 of 300", "Last read Mar 1, 2027"]

    tab = ann.open_tab("/")
    expect tab.is_visible("You've gone quiet")
    record_by_form(tab, march(2), march(15))
    expect tab.is_visible("Likely to finish Apr 6, 2027")
      and not tab.is_visible("You've gone quiet")
    expect offered_to(cy, emma) == ["Ann", "Bo"]

    tab.visit("/books/{emma}")
    tab.click("Delete the break from Mar 2, 2027")
    expect tab.is_visible("You've gone quiet") and tab.is_visible("Record a break from Emma")
    expect offered_to(cy, emma) == ["Bo"]

    update_page(tab, 120)
    expect tab.texts(css(".stats dd")) == ["Apr 20, 2027", "5"]
    expect offered_to(cy, emma) == ["Ann", "Bo"]
  })
}

test "turning looking off and on again isn't reading" with scenarios, test_tabs {
  play(() => {
    Couple { ann, bo, emma, .. } = ann_and_bo_agree()
    skip_to(march(15))
    tab = ann.open_tab("/books/{emma}")
    for is_looking in [false, true] {
      tab.click(role(:switch))
      expect only_entry(ann).is_looking == is_looking and tab.is_visible("You've gone quiet")

      // She got a third of the way in 10 of these 24 days.
      expect tab.attribute(css(".so-far"), "points") == "0,1000 416,667 1000,667"
    }

    expect ann.send(Server.shelf.diary(emma)).map(it => it.day) == [march(1)]
    expect bo.open_tab("/books/{emma}").is_visible("Last read Mar 1, 2027")
  })
}

// Opens the form for a break, and returns the two days that it has.
fn suggested_days(tab: BrowserTab) -> (Text, Text) {
  tab.click("Record a break from Emma")
  (tab.value("First day"), tab.value("Return day (optional)"))
}

test "the quiet notice's form has the days that were missed, unless they overlap a break"
    with scenarios, test_tabs {
  play(() => {
    Couple { ann, bo, emma, .. } = ann_and_bo_agree()
    skip_to(march(5))
    take_break(bo, emma, march(5), march(7))
    skip_to(march(20))
    address: Text = if each(true, false) { "/" } else { "/books/{emma}" }
    (hers, his) = (ann.open_tab(address), bo.open_tab(address))
    expect his.is_visible("You've gone quiet") and suggested_days(his) == ("2027-03-20", "")
    expect suggested_days(hers) == ("2027-03-02", "2027-03-20")
    hers.click("Save break")
    expect not hers.is_visible("You've gone quiet") and hers.screen().contains("Apr 11, 2027")
    expect breaks_of(ann) == [(march(2), march(20))]

    hers.visit("/books/{emma}")
    expect suggested_days(hers) == ("2027-03-20", "")
  })
}

test "quiet readers can still invite, accept and write, and their notes stay as they were"
    with scenarios {
  play(() => {
    Trio { ann, bo, cy, emma, pairing_id } = three_readers()
    with_cy = invitation(cy, emma, "ann")
    for page in [100, 101] {
      _ = bo.send(Server.notes.pin(pairing_id, 300, page, "Page {page}"))
    }

    skip_to(march(15))
    ann.send(Server.partners.accept(with_cy))
    _ = (reader_of(emma, "Di", 100, 300), invitation(ann, emma, "di"))
    _ = ann.send(Server.notes.pin(pairing_id, 300, 200, "Still here"))
    expect only_entry(ann).is_quiet
    expect ann.send(Server.partners.list()).map(it => it.standing)
      == [:partners, :partners, :asked_by_me]
    expect ann.send(Server.notes.list(pairing_id)).map(it => it.text else "sealed")
      == ["Page 100", "sealed", "Still here"]
  })
}

test "each place that shows another's progress has their break and their last-read day"
    with scenarios, test_tabs {
  play(() => {
    Trio { ann, bo, cy, emma, pairing_id } = three_readers()
    (di, ed) = (reader_of(emma, "Di", 0, 300), reader_of(emma, "Ed", 0, 300))
    _ = invitation(ann, emma, "di")
    skip_to(march(2))
    ann.send(Server.shelf.turn_to(emma, 300, 110))
    skip_to(march(4))
    take_break(ann, emma, march(3), march(9))
    places: [(TestClient, Text)] = [
      (copy bo, "/books/{emma}"),  // a partner's card
      (bo, "/partners/{pairing_id}"),
      (cy, "/books/{emma}"),  // a suggestion
      (di, "/"),              // an invitation
      (ed, "/books/{emma}"),  // the table of other readers
    ]
    for (reader, address) in places {
      tab = reader.open_tab(address)
      expect tab.is_visible("On a break until Mar 9, 2027")
        and tab.is_visible("Last read Mar 2, 2027")
      tab.close()
    }
  })
}

test "a reader's own lane has their break and their date, and only a partner's has a last-read day"
    with scenarios, test_tabs {
  play(() => {
    Couple { ann, bo, emma, pairing_id } = ann_and_bo_agree()
    take_break(ann, emma, march(1), march(15))
    (hers, his) = (ann.open_tab("/partners/{pairing_id}"), bo.open_tab("/partners/{pairing_id}"))
    expect hers.texts(css(".mine .caption > *")) == [
      "You",
      "Paperback, page 100 of 300",
      "On a break until Mar 15, 2027",
      "Likely to finish Apr 4, 2027",
    ]
    expect his.texts(css(".theirs .caption > *")) == [
      "Ann",
      "Paperback, page 100 of 300",
      "On a break until Mar 15, 2027",
      "Last read Mar 1, 2027",
      "Likely to finish Apr 4, 2027",
    ]
  })
}
