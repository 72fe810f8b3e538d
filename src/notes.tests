import calls { Edit, Seen }
import json
import tasks
import test_tabs { BrowserTab, css }
import server/scenarios { TestClient, kill, move_clock, start, wait }
import ../share/position { place }
import ./helpers/accounts { signed_in }
import ./helpers/casts { Couple, ann_and_bo_agree, ann_invites_bo, invitation }
import ./helpers/dates { march, skip_to }
import ./helpers/readers { edition_change, only_entry, paperback, reader_of }
import ./helpers/screens { labels, update_page, visit_notes }
import ./main { play, play_in_zone }
import ./partners
import ./shelf

fn texts(reader: TestClient, pairing_id: Str) -> List<Text> {
  reader.send(Server.notes.list(pairing_id)).map(note => "{note.text else "sealed"}")
}

test "a note opens at the same fraction of another edition, and closes if the reader goes back"
    with scenarios {
  play(() => {
    Couple { ann, bo, emma, pairing_id } = ann_and_bo_agree()
    _ = ann.send(Server.notes.pin(pairing_id, 300, 102, "at 163.2"))
    _ = ann.send(Server.notes.pin(pairing_id, 300, 100, "at 160"))
    expect texts(ann, pairing_id) == ["at 160", "at 163.2"]

    steps = [
      (159, "sealed, sealed"), (160, "at 160, sealed"), (163, "at 160, sealed"),
      (164, "at 160, at 163.2"), (159, "sealed, sealed"),
    ]
    for (page, expected) in steps {
      bo.send(Server.shelf.turn_to(emma, 480, page))
      expect texts(bo, pairing_id).join(", ") == expected
    }
  })
}

test "a note stays in place when its author changes editions" with scenarios {
  play(() => {
    Couple { ann, bo, emma, pairing_id } = ann_and_bo_agree()
    _ = ann.send(Server.notes.pin(pairing_id, 300, 100, "A twist!"))
    _ = ann.send(
      Server.shelf.change_edition(emma, edition_change(paperback(100, 300), paperback(300, 900)))
    )
    expect texts(bo, pairing_id) == ["sealed"]
  })
}

test "nobody outside the pair reads or writes its notes, even an admin or another partner"
    with scenarios {
  play(() => {
    Couple { ann, emma, pairing_id, .. } = ann_and_bo_agree()
    _ = ann.send(Server.notes.pin(pairing_id, 300, 1, "Just for Bo"))
    cy = reader_of(emma, "Cy", 300, 300)
    with_cy = invitation(cy, emma, "ann")
    ann.send(Server.partners.accept(with_cy))
    expect texts(cy, with_cy).is_empty()
    for stranger in [cy, signed_in("admin")] {
      expect texts(stranger, pairing_id) fails e and e.kind is :not_found
      expect stranger.send(Server.notes.pin(pairing_id, 300, 1, "Hi")) fails e
        and e.kind is :not_found
    }
  })
}

test "notes are written only while both agree, and those that are left still open in turn"
    with scenarios {
  play(() => {
    Couple { ann, bo, emma, pairing_id } = ann_invites_bo()
    pinning = Server.notes.pin(pairing_id, 300, 150, "Halfway")
    expect ann.send(pinning) fails e and e.kind is :forbidden
    bo.send(Server.partners.accept(pairing_id))
    _ = ann.send(pinning)
    bo.send(Server.shelf.remove(emma, Seen.of(place(120, 480))))
    expect ann.send(pinning) fails e and e.kind is :forbidden

    expect texts(bo, pairing_id) == ["sealed"]
    bo.send(Server.shelf.start(emma, paperback(100, 200)))
    expect texts(bo, pairing_id) == ["Halfway"]
  })
}

test "a note has to be on a page of its author's edition" with scenarios {
  play(() => {
    Couple { ann, pairing_id, .. } = ann_and_bo_agree()
    for (pages, page, reason) in [
      (300, 0, "page 1 or later"), (300, 301, "ends at page 300"), (900, 90, "changed editions"),
    ] {
      expect ann.send(Server.notes.pin(pairing_id, pages, page, "Hm")) fails e
        and e.message.contains(reason)
    }
  })
}

test "a note has 1 to 2,000 characters, whatever a browser sends" with scenarios {
  play(() => {
    Couple { ann, pairing_id, .. } = ann_and_bo_agree()
    longest = "é".repeat(2_000)
    for (text, status) in [(Text(" "), 400), ("{longest}é", 400), (copy longest, 200)] {
      body = json.object()
        .text("pairing_id", pairing_id)
        .int("pages", 300)
        .int("page", 1)
        .text("text", text)
        .finish()
      expect ann.post("/_calls/notes/pin", body).status() == status
    }

    expect texts(ann, pairing_id) == [longest]
  })
}

test "a reader can write 500 notes a day, and keep 1,000 with one partner" with scenarios {
  set_time_limit(5m)
  play(() => {
    Couple { ann, bo, pairing_id, .. } = ann_and_bo_agree()
    pinning = Server.notes.pin(pairing_id, 300, 1, "Hm")
    first_id = ann.send(pinning)
    writing = [copy pinning, Server.notes.reply(first_id, "Oh")]
    for i in 1..500 { _ = ann.send(writing[i % 2]) }
    for call in writing {
      expect ann.send(call) fails e and e.message.contains("500 notes")
    }

    wait(24h)
    for i in 0..500 { _ = ann.send(writing[i % 2]) }
    wait(24h)
    for call in writing {
      expect ann.send(call) fails e and e.message.contains("1,000 notes")
    }

    // Ann hasn't used up Bo's room, and can make more of her own.
    _ = bo.send(writing[1])
    ann.send(Server.notes.delete(first_id, Seen.of("Hm")))
    _ = ann.send(pinning)
    expect bo.send(Server.notes.list(pairing_id)).size == 1_001
  })
}

test "a note is saved once and stays sealed, through crashes and a restart" with scenarios {
  set_time_limit(5m)
  play(() => {
    Couple { ann, bo, pairing_id, .. } = ann_and_bo_agree()
    same_call = ann.with_header("idempotency-key", "first-note")
    pinning = Server.notes.pin(pairing_id, 300, 100, "A twist!")
    _ = simulate(() => same_call.post_call(pinning))
    kill()
    start([])
    _ = same_call.send(pinning)
    expect texts(ann, pairing_id) == ["A twist!"] and texts(bo, pairing_id) == ["sealed"]
  })
}

test "a reply goes at its note's exact place, and can't be made to a sealed note" with scenarios {
  play(() => {
    Couple { ann, bo, emma, pairing_id } = ann_and_bo_agree()
    ann.send(Server.shelf.turn_to(emma, 300, 102))
    replying = Server.notes.reply(ann.send(Server.notes.pin(pairing_id, 300, 102, "Well?")), "Wow")
    expect bo.send(replying) fails e and e.message == "You haven't reached that note yet."

    // Bo's page 164 is a little past Ann's 102, so a note pinned there would be sealed for her.
    bo.send(Server.shelf.turn_to(emma, 480, 164))
    _ = bo.send(replying)
    expect texts(ann, pairing_id) == ["Well?", "Wow"]
  })
}

test "only its author changes a note, and after a parting they can only delete it" with scenarios {
  play(() => {
    Couple { ann, bo, pairing_id, .. } = ann_and_bo_agree()
    id = ann.send(Server.notes.pin(pairing_id, 300, each(1, 300), "Hello"))
    rewording = Server.notes.reword(id, Edit.of("Hello", "Goodbye"))
    deleting = Server.notes.delete(id, Seen.of("Hello"))
    expect bo.send(rewording) fails e and e.message == "Only its author can change a note."
    expect bo.send(deleting) fails e and e.message == "Only its author can change a note."

    bo.send(Server.partners.leave(pairing_id))
    expect ann.send(rewording) fails e and e.kind is :forbidden
    expect ann.send(Server.notes.reply(id, "Come back")) fails e and e.kind is :forbidden
    expect bo.send(Server.partners.list()).size == 1
    ann.send(deleting)
    expect bo.send(Server.partners.list()).is_empty()
  })
}

test "a note is new from when it opens until it's been shown, and again if it's reworded"
    with scenarios {
  play(() => {
    Couple { ann, bo, emma, pairing_id } = ann_and_bo_agree()
    ids = [10, 20, 100].map(page => ann.send(Server.notes.pin(pairing_id, 300, page, "Hm")))
    wordings = ids.map(note_id => Wording { note_id, version: 0 })
    ann.send(Server.notes.mark_read(pairing_id, wordings))
    bo.send(Server.notes.mark_read(pairing_id, wordings[1..]))
    bo.send(Server.shelf.turn_to(emma, 480, 160))
    expect bo.send(Server.notes.list(pairing_id)).map(it => it.is_new) == [true, false, true]
    _ = ann.send(Server.notes.reword(ids[1], Edit.of("Hm", "Aha")))
    expect bo.send(Server.partners.one(pairing_id)).new_count == 3
  })
}

// ## Through the page

test "Ann pins a note, and Bo reads up to it and replies" with scenarios, test_tabs {
  play(() => {
    couple = ann_and_bo_agree()
    (ann, bo) = (couple.ann.open_tab("/"), couple.bo.open_tab("/"))
    ann.click("Notes with Bo")
    ann.type("Your note", "A twist!")
    ann.click("Pin note")
    expect ann.is_visible("Your page 100") and ann.is_visible("Still sealed for Bo")

    wait(4s)
    expect bo.texts(css(".badge")) == ["1 sealed"]
    bo.click("Notes with Ann")
    expect bo.is_visible("Your page 160") and bo.is_visible("It opens in 40 pages.")
    expect not bo.screen().contains("twist") and not bo.is_visible("Reply")
    update_page(bo, 160)
    expect bo.is_visible("A twist!") and bo.is_visible("New")
    expect bo.value("Pin it to your page") == "160"

    bo.click("Reply at Your page 160")
    bo.type("Your reply", "I gasped.")
    bo.click("Send reply")
    wait(4s)
    expect ann.texts(css("ol h2, .note strong, .note .text"))
      == ["Your page 100", "You", "A twist!", "Bo", "I gasped."]
    expect not ann.is_visible("Still sealed for Bo")
    bo.click("My shelf")
    expect bo.count(css(".badge")) == 0
  })
}

test "notes at one fraction share a heading, which is a percentage once the book is off the shelf"
    with scenarios, test_tabs {
  play(() => {
    Couple { ann, bo, emma, pairing_id } = ann_and_bo_agree()
    _ = ann.send(Server.notes.pin(pairing_id, 300, 100, "Hm"))
    _ = bo.send(Server.notes.pin(pairing_id, 480, 160, "Oh"))
    thread = css("ol h2, .note p, ol .link")
    expect ann.open_tab("/partners/{pairing_id}").texts(thread)
      == ["Your page 100", "Hm", "Oh", "Reply"]

    bo.send(Server.shelf.remove(emma, Seen.of(place(120, 480))))
    expect bo.open_tab("/partners/{pairing_id}").texts(thread)
      == ["33% through", "Put the book back on your shelf to reach it.", "Oh"]
  })
}

test "the shelf counts a partner's new and sealed notes, and not the reader's own"
    with scenarios, test_tabs {
  play(() => {
    Couple { ann, bo, pairing_id, .. } = ann_and_bo_agree()
    for page in [75, 76, 300] { _ = ann.send(Server.notes.pin(pairing_id, 300, page, "Hm")) }
    for page in [1, 480] { _ = bo.send(Server.notes.pin(pairing_id, 480, page, "Oh")) }
    expect bo.open_tab("/").texts(css(".badge")) == ["1 new", "2 sealed"]
  })
}

test "a note that has been shown is new just if it's reworded, however late its mark comes"
    with scenarios, test_tabs {
  play(() => {
    Couple { ann, bo, pairing_id, .. } = ann_and_bo_agree()
    tab = bo.open_tab("/partners/{pairing_id}")
    tab.set_network(each(:ok, :late_request(10s), :lost_request(3), :lost_reply(3), :repeat(10s)))
    id = ann.send(Server.notes.pin(pairing_id, 300, 10, "Hm"))
    wait(1s)
    expect tab.is_visible("Hm")
    tab.hide()
    wording = each("Hm", "Aha")
    _ = ann.send(Server.notes.reword(id, Edit.of("Hm", wording)))
    wait(20s)
    expect bo.send(Server.partners.one(pairing_id)).new_count
      == if wording == "Aha" { 1 } else { 0 }
    tab.show()
    wait(5s)
    expect tab.is_visible(wording) and bo.send(Server.partners.one(pairing_id)).new_count == 0
  })
}

test "a note is pinned once, whatever the network does" with scenarios, test_tabs {
  play(() => {
    Couple { ann, pairing_id, .. } = ann_and_bo_agree()
    tab = ann.open_tab("/partners/{pairing_id}")
    tab.type("Your note", "A twist!")
    tab.set_network(each(:lost_request(1), :lost_reply(1), :repeat(5s)))
    tab.click("Pin note")
    wait(45s)
    expect texts(ann, pairing_id) == ["A twist!"] and tab.value("Your note") == ""
  })
}

test "a reader rewords a note, stops reading together, and deletes it" with scenarios, test_tabs {
  play(() => {
    Couple { ann, pairing_id, .. } = ann_and_bo_agree()
    _ = ann.send(Server.notes.pin(pairing_id, 300, 10, "Helo"))
    tab = ann.open_tab("/partners/{pairing_id}")
    tab.click("Change this note")
    tab.click("Reword")
    tab.type("New wording", "Hello")
    tab.click("Save")
    tab.click("Stop reading together")
    tab.click("Stop")
    expect tab.is_visible("Hello")
      and not tab.is_visible("Pin note")
      and not tab.is_visible("Reply")
    tab.click("Change this note")
    tab.click("Delete…")
    tab.click("Delete")
    expect tab.is_visible("The margins are empty so far.")
  })
}

test "the track draws both readers and their notes by fraction" with scenarios, test_tabs {
  play(() => {
    Couple { ann, bo, pairing_id, .. } = ann_and_bo_agree()
    _ = ann.send(Server.notes.pin(pairing_id, 300, 240, "Late"))
    _ = bo.send(Server.notes.pin(pairing_id, 480, 300, "Earlier"))
    tab = ann.open_tab("/partners/{pairing_id}")
    drawn = [
      (".mine .read", "33.3%"),
      (".theirs .read", "25"),
      (".mine .pin", "80"),
      (".theirs .pin.closed", "62.5%"),
    ]
    for (part, extent) in drawn {
      expect (tab.attribute(css(part), "style") else "").contains(extent)
    }

    expect tab.texts(css(".caption span")) == [
      "Paperback, page 100 of 300", "Likely to finish Mar 21, 2027",
      "Paperback, page 120 of 480", "Likely to finish Mar 31, 2027",
    ]
    expect tab.texts(css("ol h2")) == ["Your page 188", "Your page 240"]
  })
}

test "a mistyped page doesn't open notes until the reader confirms it" with scenarios, test_tabs {
  play(() => {
    Couple { ann, bo, pairing_id, .. } = ann_and_bo_agree()
    _ = ann.send(Server.notes.pin(pairing_id, 300, 200, "A twist!"))
    (tab, answer) =
      (bo.open_tab("/partners/{pairing_id}"), each("Cancel", "Yes, I've read that far"))
    update_page(tab, 412)
    expect tab.is_visible("Go from page 120 to page 412?") and texts(bo, pairing_id) == ["sealed"]
    tab.click(answer)
    expect tab.is_visible("A twist!") == (answer != "Cancel")
  })
}

test "a page that's mistyped while changing editions doesn't open notes unasked"
    with scenarios, test_tabs {
  play(() => {
    Couple { ann, bo, emma, pairing_id } = ann_and_bo_agree()
    _ = ann.send(Server.notes.pin(pairing_id, 300, 200, "A twist!"))
    tab = bo.open_tab("/books/{emma}")
    tab.click("Change edition")
    tab.type("Page you're on", "412")
    tab.click("Save")
    expect texts(bo, pairing_id) == ["sealed"]
  })
}

type PlaceForm = page_form | edition_dialog | start_form

// Has Bo, who is on page 120 of 480, give a new place on the book's screen.
fn give_place(tab: BrowserTab, form: PlaceForm, page: Int, pages: Int) {
  match form {
    :page_form => return update_page(tab, page)
    :edition_dialog => tab.click("Change edition")
    :start_form => {
      tab.click("Take off my shelf")
      tab.click("Take it off")
    }
  }

  tab.type("Pages in your edition", "{pages}")
  tab.type("Page you're on", "{page}")
  tab.click(if form == :start_form { "Start reading" } else { "Save" })
}

test "every form that moves a reader with sealed notes asks just when it's by over a quarter"
    with scenarios, test_tabs {
  // Each of these pages is exactly a quarter of the book further on. Starting again goes from 0.
  (form, quarter_on, pages) = each(
    (PlaceForm.page_form, 240, 480),
    (PlaceForm.edition_dialog, 240, 480),
    (PlaceForm.edition_dialog, 90, 180),
    (PlaceForm.edition_dialog, 450, 900),
    (PlaceForm.start_form, 50, 200),
  )
  (is_over, says_yes) = each((false, false), (true, false), (true, true))
  page = if is_over { quarter_on + 1 } else { quarter_on }
  play(() => {
    Couple { ann, bo, emma, pairing_id } = ann_and_bo_agree()
    _ = ann.send(Server.notes.pin(pairing_id, 300, 300, "A twist!"))
    tab = bo.open_tab("/books/{emma}")
    give_place(tab, form, page, pages)
    yes = "Yes, I've read that far"
    expect tab.is_visible(yes) == is_over
    if says_yes { tab.click(yes) } else { tab.press("escape") }
    has_moved = bo.send(Server.shelf.find(emma))?.position == place(page, pages)
    expect has_moved == (says_yes or not is_over)
    expect not tab.screen().contains("may not have been saved")
  })
}

test "a note that was typed for the last page isn't pinned early by a change of edition"
    with scenarios, test_tabs {
  play(() => {
    Couple { ann, bo, emma, pairing_id } = ann_and_bo_agree()
    tab = ann.open_tab("/partners/{pairing_id}")
    tab.type("Your note", "She marries him!")
    tab.type("Pin it to your page", "300")
    to_ebook = edition_change(paperback(100, 300), paperback(1_000, 3_000))
    _ = ann.send(Server.shelf.change_edition(emma, to_ebook))
    wait(5s)
    tab.click("Pin note")
    expect texts(bo, pairing_id) == []
    expect tab.screen().contains("She marries him!")
  })
}

test "a typed page is saved just when the page count hasn't changed since, in either form"
    with scenarios, test_tabs {
  (field, button) =
    each(("Pin it to your page", "Pin note"), ("Your page in Emma", "Update your page in Emma"))
  pages = each(200, 300, 900)
  play(() => {
    Couple { ann, emma, pairing_id, .. } = ann_and_bo_agree()
    tab = ann.open_tab("/partners/{pairing_id}")
    tab.type("Your note", "Hm")
    tab.type(field, "120")
    change = edition_change(paperback(100, 300), paperback(101, pages))
    _ = ann.send(Server.shelf.change_edition(emma, change))
    wait(5s)
    tab.click(button)
    saved = ann.send(Server.notes.list(pairing_id)).map(it => it.position)
      + ann.send(Server.shelf.list()).map(it => it.position)
    expect saved.has(place(120, pages)) == (pages == 300)
  })
}

test "Change edition keeps a typed page if the page count changes elsewhere, and warns once"
    with scenarios, test_tabs {
  play(() => {
    Couple { bo, emma, .. } = ann_and_bo_agree()
    tab = bo.open_tab("/books/{emma}")
    tab.click("Change edition")
    tab.type("Page you're on", "150")
    change = edition_change(paperback(120, 480), paperback(120, 300))
    _ = bo.send(Server.shelf.change_edition(emma, change))
    wait(5s)
    tab.click("Save")
    expect tab.value("Page you're on") == "150" and only_entry(bo).position == place(120, 300)
    tab.click("Save")
    expect only_entry(bo).position == place(150, 300)
  })
}

// ## Whether a note has been read

fn reword_to(tab: BrowserTab, text: Str) {
  tab.click("Change this note")
  tab.click("Reword")
  tab.type("New wording", text)
  tab.click("Save")
}

test "a note is sealed, then not read yet, then read on the day that it first comes into view"
    with scenarios, test_tabs {
  play(() => {
    Couple { ann, bo, emma, pairing_id } = ann_and_bo_agree()
    _ = ann.send(Server.notes.pin(pairing_id, 300, 100, "A twist!"))
    hers = ann.open_tab("/partners/{pairing_id}")
    expect labels(hers) == ["Still sealed for Bo"]
    bo.send(Server.shelf.turn_to(emma, 480, 159))
    visit_notes(bo, pairing_id)
    expect labels(hers) == ["Still sealed for Bo"]

    skip_to(march(2))
    his = bo.open_tab("/")
    update_page(his, 160)
    expect labels(hers) == ["Not read yet"]

    skip_to(march(3))
    his.click("Notes with Ann")
    expect labels(hers) == ["Read by Bo on Mar 3, 2027"]
    expect his.texts(css(".note .badge")) == ["New"]

    skip_to(march(5))
    his.reload()
    expect labels(hers) == ["Read by Bo on Mar 3, 2027"]
    expect his.is_visible("A twist!") and his.count(css(".note .badge")) == 0
  })
}

test "rewording starts a label over, and the same words or a late mark change nothing"
    with scenarios, test_tabs {
  play(() => {
    Couple { ann, bo, pairing_id, .. } = ann_and_bo_agree()
    note_id = ann.send(Server.notes.pin(pairing_id, 300, 50, "Hm"))
    visit_notes(bo, pairing_id)
    skip_to(march(2))
    marking = Server.notes.mark_read(pairing_id, [Wording { note_id, version: 0 }])
    bo.send(marking)
    hers = ann.open_tab("/partners/{pairing_id}")
    reword_to(hers, "Hm")
    _ = ann.send(Server.notes.reword(note_id, Edit.of("Hm", "Hm")))
    expect labels(hers) == ["Read by Bo on Mar 1, 2027"]

    reword_to(hers, "Aha")
    expect labels(hers) == ["Not read yet"]
    bo.send(marking)
    ann.send(Server.notes.mark_read(pairing_id, [Wording { note_id, version: 1 }]))
    expect labels(hers) == ["Not read yet"]

    skip_to(march(4))
    visit_notes(bo, pairing_id)
    expect labels(hers) == ["Read by Bo on Mar 4, 2027"]
  })
}

test "a reply has a label too, and a note stays read if its reader goes back"
    with scenarios, test_tabs {
  play(() => {
    Couple { ann, bo, emma, pairing_id } = ann_and_bo_agree()
    _ = ann.send(Server.notes.pin(pairing_id, 300, 50, "Hm"))
    his = bo.open_tab("/partners/{pairing_id}")
    his.click("Reply at Your page 80")
    his.type("Your reply", "Oh")
    his.click("Send reply")
    expect labels(his) == ["Not read yet"]

    skip_to(march(2))
    hers = ann.open_tab("/partners/{pairing_id}")
    expect labels(his) == ["Read by Ann on Mar 2, 2027"]

    bo.send(Server.shelf.turn_to(emma, 480, 10))
    expect labels(hers) == ["Read by Bo on Mar 1, 2027"]
    expect his.is_visible("A sealed note from Ann")
    reword_to(hers, "Aha")
    expect labels(hers) == ["Still sealed for Bo"]
  })
}

test "a hidden tab reads nothing, and the day is the library's, even after a restart"
    with scenarios, test_tabs {
  play_in_zone("JST-9", () => {
    Couple { ann, bo, pairing_id, .. } = ann_and_bo_agree()
    his = bo.open_tab("/partners/{pairing_id}")
    his.hide()
    _ = ann.send(Server.notes.pin(pairing_id, 300, 50, "Hm"))
    hers = ann.open_tab("/partners/{pairing_id}")
    expect labels(hers) == ["Not read yet"]

    move_clock(7h)  // to 16:00 UTC
    expect labels(hers) == ["Not read yet"]
    his.show()
    expect labels(hers) == ["Read by Bo on Mar 2, 2027"]

    kill()
    start([each("TZ=JST-9", "TZ=UTC0")])
    hers.reload()
    expect labels(hers) == ["Read by Bo on Mar 2, 2027"]
  })
}

test "a note that's marked and reworded at once isn't read in its new words" with scenarios {
  play(() => {
    Couple { ann, bo, pairing_id, .. } = ann_and_bo_agree()
    note_id = ann.send(Server.notes.pin(pairing_id, 300, 50, "Hm"))
    marking = Server.notes.mark_read(pairing_id, [Wording { note_id, version: 0 }])
    calls = [
      bo.new_call(marking),
      ann.new_call(Server.notes.reword(note_id, Edit.of("Hm", "Aha"))),
      ann.new_call(marking),
    ]
    simulate(only: [], () => {
      expect tasks.map_index(3, i => calls[i].send().status()) == [200, 200, 200]
      expect ann.send(Server.notes.list(pairing_id)).map(it => (it.text, it.label))
        == [("Aha", :unread)]
    })
  })
}

type Hiding = leaves | restarts_hidden | stops_looking_once_left

test "labels don't show how far a former partner has got while his progress is hidden"
    with scenarios, test_tabs {
  hiding = each(Hiding.all)
  play(() => {
    Couple { ann, bo, emma, pairing_id } = ann_and_bo_agree()
    for page in [50, 100, 300] { _ = ann.send(Server.notes.pin(pairing_id, 300, page, "Hm")) }
    visit_notes(bo, pairing_id)
    if hiding != :leaves { ann.send(Server.partners.leave(pairing_id)) }
    match hiding {
      :leaves => bo.send(Server.partners.leave(pairing_id))
      :restarts_hidden => {
        bo.send(Server.shelf.remove(emma, Seen.of(place(120, 480))))
        bo.send(Server.shelf.start(emma, paperback(120, 480), false))
      }
      :stops_looking_once_left => bo.send(Server.shelf.set_looking(emma, false))
    }

    skip_to(march(2))
    bo.send(Server.shelf.turn_to(emma, 480, 160))
    visit_notes(bo, pairing_id)
    hers = ann.open_tab("/partners/{pairing_id}")
    expect labels(hers) == ["Read by Bo on Mar 1, 2027"]

    skip_to(march(3))
    if hiding == :leaves {
      _ = invitation(bo, emma, "ann")
    } else {
      bo.send(Server.shelf.set_looking(emma, true))
    }

    expect labels(hers)
      == ["Read by Bo on Mar 1, 2027", "Read by Bo on Mar 2, 2027", "Still sealed for Bo"]
  })
}

test "a former partner who is still available leaves a label, which stays once he has finished"
    with scenarios, test_tabs {
  play(() => {
    Couple { ann, bo, emma, pairing_id } = ann_and_bo_agree()
    _ = ann.send(Server.notes.pin(pairing_id, 300, 50, "Hm"))
    ann.send(Server.partners.leave(pairing_id))
    hers = ann.open_tab("/partners/{pairing_id}")
    expect labels(hers) == ["Not read yet"]
    visit_notes(bo, pairing_id)
    bo.send(Server.shelf.turn_to(emma, 480, 480))
    expect labels(hers) == ["Read by Bo on Mar 1, 2027"]
  })
}
