import calls { Seen }
import tasks
import test_tabs { css, role }
import server/scenarios { TestClient, wait }
import ../share/position { place }
import ./books
import ./catalog
import ./helpers/accounts { disable, enable, id_of, joined, signed_in }
import ./helpers/casts {
  Circle, Couple, Rebuff, ann_and_bo_agree, ann_invites_bo, ann_rebuffs_bo, five_readers,
  invitation,
}
import ./helpers/readers { listed, paperback, reader_of }
import ./helpers/screens { update_page }
import ./main { play }
import ./notes
import ./people
import ./shelf

fn standings(reader: TestClient) -> List<Standing> {
  reader.send(Server.partners.list()).map(it => it.standing)
}

const unavailable = "That reader isn't available as a partner for this book."

test "only the reader who was invited can accept" with scenarios {
  play(() => {
    Couple { ann, bo, emma, pairing_id } = ann_invites_bo()
    accepting = Server.partners.accept(pairing_id)
    expect ann.send(accepting) fails e and e.message.contains("waiting for an answer")
    expect invitation(ann, emma, "bo") == pairing_id
    for stranger in [reader_of(emma, "cy", 1, 300), signed_in("admin")] {
      expect stranger.send(accepting) fails e and e.kind is :not_found
      expect stranger.send(Server.partners.one(pairing_id)) fails e and e.kind is :not_found
    }

    expect standings(ann) == [:asked_by_me] and standings(bo) == [:asked_by_them]
    bo.send(accepting)
    expect standings(ann) == [:partners] and standings(bo) == [:partners]
  })
}

test "two readers who invite each other at once become partners, just once" with scenarios {
  play(() => {
    (emma, admin) = (listed("Emma"), signed_in("admin"))
    readers = ["ann", "bo"].map(name => reader_of(emma, name, 1, 300))
    others = ["bo", "ann"].map(name => id_of(admin, name))
    simulate(only: [], () => {
      ids = tasks.map_index(2, i => readers[i].send(Server.partners.invite(emma, others[i])))
      expect ids[0] == ids[1] and standings(readers[0]) == [:partners]
    })
  })
}

test "of an acceptance and a cancellation at once, exactly one takes effect" with scenarios {
  play(() => {
    Couple { ann, bo, pairing_id, .. } = ann_invites_bo()
    moves = [
      (copy bo, Server.partners.accept(pairing_id)),
      (copy ann, Server.partners.cancel(pairing_id)),
    ]
    simulate(only: [], () => {
      worked = tasks.map_index(2, i => moves[i].0.post_call(moves[i].1).status() == 200)
      expect worked[0] != worked[1]
      expect (standings(ann) == [:partners]) == worked[0]
    })
  })
}

test "after a refusal or a parting, only the one who said no can ask again" with scenarios {
  play(() => {
    has_agreed = each(false, true)
    Couple { ann, bo, emma, pairing_id } = if has_agreed {
      ann_and_bo_agree()
    } else {
      ann_invites_bo()
    }

    bo.send(
      if has_agreed {
        Server.partners.leave(pairing_id)
      } else {
        Server.partners.decline(pairing_id)
      }
    )
    expect standings(ann).is_empty()
    expect invitation(ann, emma, "bo") fails e and e.message == unavailable
    expect invitation(bo, emma, "ann") == pairing_id and standings(ann) == [:asked_by_them]
  })
}

test "a reader who was turned away gets no progress until they're invited again" with scenarios {
  how = each(Rebuff.all)
  play(() => {
    Circle { ann, bo, emma, .. } = five_readers()
    id = ann_rebuffs_bo(how, ann, bo, emma)
    expect bo.send(Server.partners.one(id)).progress is none
    expect ann.send(Server.partners.one(id)).progress is not none
    expect bo.send(Server.books.one(emma)).available_count == 5

    // Starting the book afresh doesn't get him around it.
    bo.send(Server.shelf.remove(emma, Seen.of(place(100, 300))))
    bo.send(Server.shelf.start(emma, paperback(1, 200)))
    expect bo.send(Server.partners.one(id)).progress is none

    ann.send(Server.partners.cancel(invitation(ann, emma, "bo")))
    expect bo.send(Server.partners.one(id)).progress?.position == place(100, 300)
  })
}

test "an invitation goes from a reader of the book to another who is looking and hasn't finished"
    with scenarios {
  play(() => {
    emma = listed("Emma")
    (ann, shy) = (reader_of(emma, "ann", 1, 300), reader_of(emma, "shy", 1, 300))
    (_, browser) = (reader_of(emma, "done", 300, 300), joined("browser"))
    shy.send(Server.shelf.set_looking(emma, false))
    for name in ["ann", "shy", "done", "browser"] {
      expect invitation(ann, emma, name) fails e and e.message == unavailable
    }

    expect invitation(browser, emma, "ann") fails e
      and e.message == "That book isn't on your shelf."
  })
}

test "giving up a book ends its partnerships and invitations, and no other book's" with scenarios {
  play(() => {
    Couple { ann, bo, emma, .. } = ann_and_bo_agree()
    (cy, di) = (reader_of(emma, "cy", 1, 300), reader_of(emma, "di", 1, 300))
    persuasion = listed("Persuasion")
    for reader in [copy ann, copy bo] {
      reader.send(Server.shelf.start(persuasion, paperback(1, 200)))
    }

    _ = (
      invitation(ann, emma, "cy"),
      invitation(di, emma, "ann"),
      invitation(ann, persuasion, "bo"),
    )

    ann.send(Server.shelf.remove(emma, Seen.of(place(100, 300))))
    expect standings(cy).is_empty() and standings(di).is_empty()
    expect standings(bo) == [:asked_by_them]
  })
}

test "a former partner who asks again, and is then disabled, is still a former partner"
    with scenarios {
  play(() => {
    Couple { ann, bo, emma, pairing_id } = ann_and_bo_agree()
    _ = ann.send(Server.notes.pin(pairing_id, 300, 200, "A twist!"))
    bo.send(Server.partners.leave(pairing_id))
    bo.send(Server.shelf.set_looking(emma, false))
    parted = ann.send(Server.partners.one(pairing_id))
    _ = invitation(bo, emma, "ann")
    disable("bo")
    expect ann.send(Server.partners.list()) == [parted]
    expect ann.send(Server.partners.one(pairing_id)) == parted
  })
}

test "giving up a book declines an invitation whose sender is disabled" with scenarios {
  play(() => {
    Couple { bo, emma, pairing_id, .. } = ann_invites_bo()
    disable("ann")
    bo.send(Server.shelf.remove(emma, Seen.of(place(120, 480))))
    enable("ann")
    expect standings(bo).is_empty() and standings(signed_in("ann")).is_empty()
    expect bo.send(Server.partners.accept(pairing_id)) fails e
      and e.message == "That invitation has been declined."
  })
}

test "an invitation that's accepted just as either reader is disabled is agreed or still waits"
    with scenarios {
  name = each("ann", "bo")
  play(() => {
    (Couple { bo, pairing_id, .. }, admin) = (ann_invites_bo(), signed_in("admin"))
    moves = [
      (copy bo, Server.partners.accept(pairing_id)),
      (copy admin, Server.people.set_disabled(id_of(admin, name), true)),
    ]
    simulate(only: [], () => {
      statuses = tasks.map_index(2, i => moves[i].0.post_call(moves[i].1).status())
      expect statuses[1] == 200
      expect statuses[0] is 200 | 400 or (statuses[0] == 401 and name == "bo")
      enable(name)
      expect standings(signed_in("bo"))
        == [if statuses[0] == 200 { Standing.partners } else { :asked_by_them }]
    })
  })
}

// ## Through the page

test "an invitation appears on the other reader's shelf, where they accept it"
    with scenarios, test_tabs {
  play(() => {
    emma = listed("Emma")
    bo = reader_of(emma, "Bo", 120, 480).open_tab("/")
    ann = reader_of(emma, "Ann", 100, 300).open_tab("/books/{emma}")
    ann.click("Invite Bo")
    expect ann.is_visible("Waiting for an answer")
    wait(4s)
    expect bo.is_visible("Ann would like to read Emma with you.")
    bo.click("Accept Ann")
    wait(4s)
    expect ann.texts(css(".partners small, .partners p, .partners a")) == [
      "Paperback, page 120 of 480",
      "Last read Mar 1, 2027",
      "Likely to finish Mar 31, 2027",
      "Open notes",
    ]
  })
}

test "someone who accepts too late is told why" with scenarios, test_tabs {
  play(() => {
    Couple { ann, bo, emma, .. } = ann_invites_bo()
    (anns_tab, bos_tab) = (ann.open_tab("/books/{emma}"), bo.open_tab("/"))
    bos_tab.set_network(:late_request(2s))
    bos_tab.click("Accept Ann")
    anns_tab.click("Cancel your invitation to Bo")
    wait(5s)
    expect bos_tab.is_visible("That invitation has been canceled.") and standings(bo).is_empty()
  })
}

test "an invitation is neither accepted nor shown until its disabled sender is enabled again"
    with scenarios, test_tabs {
  play(() => {
    Circle { ann, cy, emma, .. } = five_readers()
    _ = invitation(cy, emma, "ann")
    old_tab = ann.open_tab("/")
    old_tab.set_network(:late_request(2s))
    old_tab.click("Accept Cy")
    disable("cy")
    wait(5s)
    expect standings(ann).is_empty() and old_tab.is_visible(unavailable)
    expect invitation(ann, emma, "cy") fails e and e.message == unavailable

    tab = ann.open_tab("/")
    expect not tab.screen().contains("Cy")
    tab.click("Emma")
    expect not tab.screen().contains("Cy")

    enable("cy")
    tab.click("My shelf")
    wait(4s)
    expect tab.is_visible("Cy would like to read Emma with you.")
    tab.click("Accept Cy")
    expect standings(ann) == [:partners] and standings(signed_in("cy")) == [:partners]
  })
}

const away = "Can't read or answer just now"

test "a disabled reader's partner and inviter are told so, and carry on as before"
    with scenarios, test_tabs {
  play(() => {
    Circle { ann, bo, cy, di, emma, .. } = five_readers()
    with_cy = invitation(cy, emma, "ann")
    for id in [copy with_cy, invitation(bo, emma, "ann")] { ann.send(Server.partners.accept(id)) }
    _ = (cy.send(Server.notes.pin(with_cy, 300, 110, "A twist!")), invitation(di, emma, "cy"))
    disable("cy")

    (anns_tab, dis_tab) = (ann.open_tab("/books/{emma}"), di.open_tab("/books/{emma}"))
    for tab in [copy anns_tab, copy dis_tab] {
      cards = tab.texts(css(".partners li")).filter(card => card.contains(away))
      expect cards.size == 1 and cards[0].contains("Cy")
    }

    dis_tab.click("Cancel your invitation to Cy")
    expect standings(di).is_empty()

    anns_tab.click("Open notes with Cy")
    expect anns_tab.is_visible(away)
    for page in [109, 110] {
      update_page(anns_tab, page)
      expect anns_tab.is_visible("A twist!") == (page == 110)
    }

    _ = ann.send(Server.notes.pin(with_cy, 300, 50, "Come back soon"))
    enable("cy")
    wait(4s)
    expect anns_tab.is_visible("Come back soon") and not anns_tab.is_visible(away)
  })
}

test "a reader can leave a disabled partner, and is then no longer told" with scenarios, test_tabs {
  play(() => {
    Couple { ann, pairing_id, .. } = ann_and_bo_agree()
    _ = ann.send(Server.notes.pin(pairing_id, 300, 200, "A twist!"))
    disable("bo")
    tab = ann.open_tab("/partners/{pairing_id}")
    tab.click("Stop reading together")
    tab.click("Stop")
    expect not tab.is_visible(away)
    tab.click("Emma")
    expect tab.is_visible("No longer partners") and not tab.is_visible(away)
  })
}

test "a reader who was left sees no page or date of the other's, whose notes still open"
    with scenarios, test_tabs {
  play(() => {
    Circle { ann, bo, emma, .. } = five_readers()
    _ = ann_rebuffs_bo(:leaves, ann, bo, emma)
    tab = bo.open_tab("/books/{emma}")
    expect tab.texts(css(".partners strong, .partners small, .partners p"))
      == ["Ann", "No longer partners"]
    expect tab.texts(css(".suggestions strong, summary")) == ["Cy", "Di", "Ed"]

    tab.click("Open notes with Ann")
    expect not tab.screen().contains("Likely to finish") and not tab.is_visible("A twist!")
    update_page(tab, 105)
    expect tab.is_visible("A twist!")
  })
}

test "the switch hides a reader from the others" with scenarios, test_tabs {
  play(() => {
    emma = listed("Emma")
    reader_of(emma, "Bo", 120, 480).open_tab("/books/{emma}").click(role(:switch))
    tab = reader_of(emma, "Ann", 100, 300).open_tab("/books/{emma}")
    expect tab.is_visible("There's nobody else to invite just now.")
  })
}

test "with two books on the go, each screen has the right partner and edition"
    with scenarios, test_tabs {
  play(() => {
    (Couple { ann, .. }, persuasion) = (ann_and_bo_agree(), listed("Persuasion"))
    ann.send(Server.shelf.start(persuasion, paperback(7, 250)))
    ann.send(
      Server.partners.accept(invitation(reader_of(persuasion, "Cy", 1, 200), persuasion, "ann"))
    )

    tab = ann.open_tab("/")
    expect tab.texts(css(".shelf a")) == ["Emma", "Notes with Bo", "Persuasion", "Notes with Cy"]
    tab.click("Persuasion")
    expect tab.texts(css(".partners strong")) == ["Cy"]
    tab.click("Open notes with Cy")
    expect tab.title() == "Persuasion with Cy" and tab.is_visible("Paperback, page 7 of 250")
  })
}

test "a reader who has taken a book off their shelf can still get to their notes"
    with scenarios, test_tabs {
  play(() => {
    Couple { ann, emma, pairing_id, .. } = ann_and_bo_agree()
    _ = ann.send(Server.notes.pin(pairing_id, 300, 200, "A twist!"))
    ann.send(Server.shelf.remove(emma, Seen.of(place(100, 300))))
    tab = ann.open_tab("/")
    tab.click("Emma with Bo")
    expect tab.is_visible("A twist!") and tab.is_visible("Change this note")
  })
}

const next_steps = ".partners a, .partners .badge, .partners button"

test "former partners keep the link to their notes while one has invited the other again"
    with scenarios, test_tabs {
  play(() => {
    Couple { ann, bo, emma, pairing_id } = ann_and_bo_agree()
    for page in [10, 200] {
      _ = ann.send(Server.notes.pin(pairing_id, 300, page, "Page {page}"))
    }

    ann.send(Server.partners.leave(pairing_id))
    _ = invitation(ann, emma, "bo")
    (hers, his) = (ann.open_tab("/books/{emma}"), bo.open_tab("/books/{emma}"))
    expect hers.texts(css(next_steps)) == ["Open notes", "Cancel"]
    expect his.texts(css(next_steps)) == ["Open notes", "1 new", "1 sealed", "Accept", "Decline"]

    hers.click("Open notes with Bo")
    his.click("Open notes with Ann")
    for tab in [copy hers, copy his] {
      expect tab.address() == "/partners/{pairing_id}" and tab.is_visible("Page 10")
      expect not tab.is_visible("Pin note") and not tab.is_visible("Reply")
    }

    cy = reader_of(emma, "Cy", 100, 300)
    _ = invitation(cy, emma, "bo")
    his.click("Emma")
    expect his.is_visible("Accept Cy") and his.count(css(".partners a")) == 1
    expect cy.open_tab("/books/{emma}").texts(css(next_steps)) == ["Cancel"]

    his.click("Accept Ann")
    his.click("Open notes with Ann")
    expect his.is_visible("Pin note") and his.is_visible("Reply")
  })
}

test "a former partner's new invitation has no link to their notes on the shelf, and can be declined"
    with scenarios, test_tabs {
  play(() => {
    Couple { ann, bo, emma, pairing_id } = ann_and_bo_agree()
    _ = ann.send(Server.notes.pin(pairing_id, 300, 10, "Hm"))
    ann.send(Server.partners.leave(pairing_id))
    _ = invitation(ann, emma, "bo")
    tab = bo.open_tab("/")
    expect tab.texts(css(".invitation strong, .invitation button"))
      == ["Ann would like to read Emma with you.", "Accept", "Decline"]
    expect tab.count(css("a[href='/partners/{pairing_id}'], .badge")) == 0

    tab.click("Decline Ann")
    tab.click("Emma")
    expect tab.texts(css(next_steps)) == ["Open notes", "1 new"]
    expect tab.is_visible("No longer partners")
  })
}

type Parting = none_yet | ann_leaves | ann_gives_up

test "however a pair stands, each finds its notes from their shelf or a book that's on it"
    with scenarios, test_tabs {
  (parting, is_withdrawn) = (each(Parting.all), each(false, true))
  play(() => {
    Couple { ann, bo, emma, pairing_id } = ann_and_bo_agree()
    _ = ann.send(Server.notes.pin(pairing_id, 300, 200, "A twist!"))
    match parting {
      :none_yet => {}
      :ann_leaves => ann.send(Server.partners.leave(pairing_id))
      :ann_gives_up => ann.send(Server.shelf.remove(emma, Seen.of(place(100, 300))))
    }

    signed_in("admin").send(Server.catalog.set_withdrawn(emma, is_withdrawn))
    for reader in [ann, bo] {
      tab = reader.open_tab("/")
      if tab.count(css(".shelf h2 a")) > 0 { tab.click("Emma") }
      expect tab.count(css("a[href='/partners/{pairing_id}']")) == 1
    }
  })
}

type Side = ann | bo
type PairMove = invite | accept | decline | cancel | leave
type PairMoves = List<(Side, PairMove)> where it.size <= 12

// After each move, whether or not it was allowed, both readers look at the book's screen.
fn check_links(has_notes: Bool, moves: [(Side, PairMove)]) {
  Couple { ann, bo, emma, pairing_id } = ann_and_bo_agree()
  if has_notes {
    _ = ann.send(Server.notes.pin(pairing_id, 300, 10, "Hm"))
    _ = bo.send(Server.notes.pin(pairing_id, 480, 480, "Oh"))
  }

  (readers, admin) = ([ann, bo], signed_in("admin"))
  others = ["bo", "ann"].map(name => id_of(admin, name))
  tabs = readers.map(reader => reader.open_tab("/books/{emma}"))
  for (side, move) in moves {
    mover = readers[Int(side)]
    _ = match move {
      :invite => mover.post_call(Server.partners.invite(emma, others[Int(side)]))
      :accept => mover.post_call(Server.partners.accept(pairing_id))
      :decline => mover.post_call(Server.partners.decline(pairing_id))
      :cancel => mover.post_call(Server.partners.cancel(pairing_id))
      :leave => mover.post_call(Server.partners.leave(pairing_id))
    }

    wait(4s)
    has_link = has_notes or standings(mover) == [:partners]
    for i, badge in ["1 sealed", "1 new"] {
      expect tabs[i].count(css("a[href='/partners/{pairing_id}']")) == Int(has_link)
      expect tabs[i].count(css(".partners .badge", text: badge)) == Int(has_notes)
    }
  }
}

test "whatever a pair does, the book's screen links to their notes if they have any or may write" (
  has_notes: Bool,
  leaver: Side,
  moves: PairMoves,
) with scenarios, test_tabs {
  set_time_limit(2m)
  play(() => check_links(has_notes, [(leaver, PairMove.leave), (leaver, PairMove.invite)] + moves))
}
