import calls { Edit, Seen }
import json
import server/access_test { Customer }
import server/scenarios { TestClient, anonymous, checkpoint }
import server/two_worlds
import ../share/position { Position, place }
import ./account
import ./books
import ./breaks
import ./helpers/accounts { id_of, invited, joined, mailed_code, signed_in }
import ./helpers/casts { Couple, Rebuff, ann_and_bo_agree, ann_rebuffs_bo, invitation }
import ./helpers/dates { february, march, skip_to }
import ./helpers/readers { edition_change, listed, paperback, reader_of, take_break }
import ./main { play }
import ./notes { Wording }
import ./partners
import ./people
import ./reading { Format }
import ./reading_break { Break }
import ./reset
import ./shelf { Edition }

// This fails if a user can see or change what's another's, or use what's only for staff. It finds
// each export by itself, so only what's meant to be shared is listed here.
test "each route keeps users apart" with scenarios {
  set_time_limit(5m)
  access_test.run(play_with_books, set_up_users, [
    :shared("/_calls/account/join"),
    :shared("/_calls/reset/*"),
    :shared("/_calls/books/*"),  // Everyone sees each book, and how many want a partner in it.
  ])
}

// The test above lets a `:shared` route send anything. This one plays a scene twice, changing only
// a secret, and fails if any route then sends an outsider something different.
test "only staff can tell what a member's email address is" with scenarios {
  set_time_limit(5m)
  two_worlds.run(play, worlds => {
    (admin, (bo, _)) = (signed_in("admin"), invited("bo"))
    emma = listed("Emma")
    bo.send(Server.shelf.start(emma, paperback(100, 300)))
    outsiders = [bo, anonymous()]
    _ = worlds.secretly_either(
      owner: admin,
      outsiders: outsiders,
      () => admin.post_call(Server.people.invite("Ann", "ann@example.com", :reader)),
      () => admin.post_call(Server.people.invite("Ann", "amy@example.com", :reader)),
    )

    try_remaining_writes(outsiders, emma, new_place: place(200, 600))
  })
}

test "nobody but a partner can tell the page of a reader who isn't looking" with scenarios {
  set_time_limit(10m)
  two_worlds.run(play, worlds => {
    Couple { ann, bo, emma, pairing_id } = ann_and_bo_agree()
    ann.send(Server.partners.leave(pairing_id))
    ann.send(Server.shelf.set_looking(emma, false))
    outsiders = [bo, reader_of(emma, "Cy", 100, 300), signed_in("admin")]
    _ = worlds.secretly_either(
      owner: ann,
      outsiders: outsiders,
      () => ann.post_call(Server.shelf.turn_to(emma, 300, 110)),
      () => ann.post_call(Server.shelf.turn_to(emma, 300, 290)),
    )

    try_remaining_writes(outsiders, emma)
  })
}

test "nobody can tell that a reader has started a book hidden, even a former partner"
    with scenarios {
  set_time_limit(10m)
  two_worlds.run(play, worlds => {
    Couple { ann, bo, emma, pairing_id } = ann_and_bo_agree()
    _ = bo.send(Server.notes.pin(pairing_id, 480, 10, "What a beginning"))
    bo.send(Server.partners.leave(pairing_id))
    ann.send(Server.shelf.remove(emma, Seen.of(place(100, 300))))
    outsiders = [copy bo, reader_of(emma, "Di", 100, 300), signed_in("admin")]
    _ = worlds.secretly(
      owner: ann,
      outsiders: outsiders,
      () => ann.post_call(Server.shelf.start(emma, paperback(100, 300), false)),
    )

    for outsider in outsiders { expect invitation(outsider, emma, "ann") fails _ }
    try_remaining_writes(outsiders, emma)
  })
}

type Ending = last_page | shorter_edition | gives_up

test "no outsider can tell that a reader who isn't looking has finished or given up"
    with scenarios {
  set_time_limit(10m)
  ending = each(Ending.all)
  two_worlds.run(play, worlds => {
    Couple { ann, bo, emma, pairing_id } = ann_and_bo_agree()
    _ = bo.send(Server.notes.pin(pairing_id, 480, 480, "What an ending"))
    ann.send(Server.partners.leave(pairing_id))
    ann.send(Server.shelf.set_looking(emma, false))
    shortening = edition_change(paperback(100, 300), paperback(100, 100))
    _ = worlds.secretly(owner: ann, outsiders: [copy bo], () => match ending {
      :last_page => ann.post_call(Server.shelf.turn_to(emma, 300, 300))
      :shorter_edition => ann.post_call(Server.shelf.change_edition(emma, shortening))
      :gives_up => ann.post_call(Server.shelf.remove(emma, Seen.of(place(100, 300))))
    })

    try_remaining_writes([bo], emma)
  })
}

test "a former partner can't tell that a reader who isn't looking has been disabled"
    with scenarios {
  set_time_limit(5m)
  two_worlds.run(play, worlds => {
    (Couple { ann, bo, emma, pairing_id }, admin) = (ann_and_bo_agree(), signed_in("admin"))
    _ = bo.send(Server.notes.pin(pairing_id, 480, 480, "What an ending"))
    bo.send(Server.partners.leave(pairing_id))
    ann.send(Server.shelf.set_looking(emma, false))

    // Signing in with her password does tell, and the scenes' accounts all start with the same one.
    ann.send(Server.account.change_password("a-password", "only-ann-knows-this"))
    disabling = Server.people.set_disabled(id_of(admin, "ann"), true)
    _ = worlds.secretly(owner: admin, outsiders: [copy bo], () => admin.post_call(disabling))

    expect invitation(bo, emma, "ann") fails _
    expect bo.send(Server.partners.accept(pairing_id)) fails _
    try_remaining_writes([bo], emma)
  })
}

// The ways to know Ann that give Bo no right to her progress.
type Tie = he_is_waiting | she_declined | he_canceled | she_canceled | he_declined | in_another_book

// Returns their pairing's id.
fn form_tie(tie: Tie, ann: TestClient, bo: TestClient, emma: Str) -> Text {
  id = match tie {
    :he_is_waiting | :she_declined | :he_canceled => invitation(bo, emma, "ann")
    :she_canceled | :he_declined => invitation(ann, emma, "bo")
    :in_another_book => {
      persuasion = listed("Persuasion")
      for reader in [copy ann, copy bo] {
        reader.send(Server.shelf.start(persuasion, paperback(10, 200)))
      }

      invitation(bo, persuasion, "ann")
    }
  }

  match tie {
    :he_is_waiting => {}
    :she_declined => ann.send(Server.partners.decline(id))
    :he_canceled => bo.send(Server.partners.cancel(id))
    :she_canceled => ann.send(Server.partners.cancel(id))
    :he_declined => bo.send(Server.partners.decline(id))
    :in_another_book => {
      ann.send(Server.partners.accept(id))
      _ = bo.send(Server.notes.pin(id, 200, 100, "Halfway"))
    }
  }

  id
}

test "an invitation that wasn't accepted, or a partnership in another book, shows no hidden page"
    with scenarios {
  set_time_limit(10m)
  tie = each(Tie.all)
  two_worlds.run(play, worlds => {
    emma = listed("Emma")
    (ann, bo) = (reader_of(emma, "Ann", 100, 300), reader_of(emma, "Bo", 120, 480))
    id = form_tie(tie, ann, bo, emma)
    ann.send(Server.shelf.set_looking(emma, false))
    _ = worlds.secretly_either(
      owner: ann,
      outsiders: [copy bo],
      () => ann.post_call(Server.shelf.turn_to(emma, 300, 110)),
      () => ann.post_call(Server.shelf.turn_to(emma, 300, 290)),
    )

    // He tries each move that won't end the tie, in case its refusal says too much.
    _ = (bo.post_call(Server.partners.accept(id)), bo.post_call(Server.partners.decline(id)))
    if tie != :he_is_waiting { _ = bo.post_call(Server.partners.cancel(id)) }
    if tie != :in_another_book { _ = bo.post_call(Server.partners.leave(id)) }
    try_remaining_writes([bo], emma)
  })
}

test "a reader who was turned away can't tell the other's progress, though she's looking"
    with scenarios {
  set_time_limit(10m)
  how = each(Rebuff.declines, Rebuff.leaves)
  two_worlds.run(play, worlds => {
    emma = listed("Emma")
    (ann, bo) = (reader_of(emma, "Ann", 100, 300), reader_of(emma, "Bo", 120, 480))
    id = ann_rebuffs_bo(how, ann, bo, emma)
    change =
      edition_change(paperback(100, 300), Edition { ..paperback(500, 700), format: :large_print })
    _ = worlds.secretly(
      owner: ann,
      outsiders: [copy bo],
      () => ann.post_call(Server.shelf.change_edition(emma, change)),
    )

    _ = bo.send(Server.partners.one(id))
    expect invitation(bo, emma, "ann") fails _
    try_remaining_writes([bo], emma)
  })
}

test "a reader who was left can't tell the other's break, or when she last read" with scenarios {
  set_time_limit(5m)
  two_worlds.run(play, worlds => {
    Couple { ann, bo, emma, pairing_id } = ann_and_bo_agree()
    _ = ann.send(Server.notes.pin(pairing_id, 300, 105, "A twist!"))
    ann.send(Server.partners.leave(pairing_id))
    skip_to(march(2))
    _ = worlds.secretly(owner: ann, outsiders: [copy bo], () => {
      for page in [101, 100] { ann.send(Server.shelf.turn_to(emma, 300, page)) }
      ann.post_call(Server.breaks.record(emma, Break {
        first_day: march(2),
        return_day: march(15),
      }))
    })

    expect invitation(bo, emma, "ann") fails _
    try_remaining_writes([bo], emma)
  })
}

test "a reader who was left can't tell that the other has since read his note" with scenarios {
  set_time_limit(5m)
  two_worlds.run(play, worlds => {
    Couple { ann, bo, emma, pairing_id } = ann_and_bo_agree()
    note_id = bo.send(Server.notes.pin(pairing_id, 480, 240, "Halfway"))
    ann.send(Server.partners.leave(pairing_id))
    _ = worlds.secretly(owner: ann, outsiders: [copy bo], () => {
      ann.send(Server.shelf.turn_to(emma, 300, 150))
      ann.post_call(Server.notes.mark_read(pairing_id, [Wording { note_id, version: 0 }]))
    })

    _ = bo.send(Server.notes.list(pairing_id))
    expect invitation(bo, emma, "ann") fails _
    try_remaining_writes([bo], emma)
  })
}

test "not even a partner can tell when a past break was" with scenarios {
  set_time_limit(10m)
  two_worlds.run(play, worlds => {
    Couple { ann, bo, emma, .. } = ann_and_bo_agree()
    outsiders = [copy bo, reader_of(emma, "Di", 100, 300)]
    past = [20, 24].map(day => Break { first_day: february(day), return_day: february(day + 3) })
    _ = worlds.secretly_either(
      owner: ann,
      outsiders: outsiders,
      () => ann.post_call(Server.breaks.record(emma, past[0])),
      () => ann.post_call(Server.breaks.record(emma, past[1])),
    )

    try_remaining_writes(outsiders, emma)
  })
}

test "nobody outside a pair can tell that it has a note, even its author's other partner"
    with scenarios {
  set_time_limit(10m)
  two_worlds.run(play, worlds => {
    Couple { ann, emma, pairing_id, .. } = ann_and_bo_agree()
    cy = reader_of(emma, "Cy", 300, 300)
    with_cy = invitation(cy, emma, "ann")
    ann.send(Server.partners.accept(with_cy))
    _ = ann.send(Server.notes.pin(with_cy, 300, 50, "Just for Cy"))
    outsiders = [copy cy, signed_in("admin")]
    pinned = worlds.secretly(
      owner: ann,
      outsiders: outsiders,
      () => ann.post_call(Server.notes.pin(pairing_id, 300, 50, "Just for Bo")),
    )

    id = json.decode<Text>(pinned.body)
    for outsider in outsiders {
      expect outsider.send(Server.notes.reply(id, "May I?")) fails _
      guess_at_note(outsider, id, "Just for Bo")
    }

    try_remaining_writes(outsiders, emma, new_place: place(600, 600))
  })
}

test "nothing that a partner one page short can do tells them what a note says" with scenarios {
  set_time_limit(20m)
  two_worlds.run(play, worlds => {
    Couple { ann, bo, emma, pairing_id } = ann_and_bo_agree()
    bo.send(Server.shelf.turn_to(emma, 480, 479))
    (cy, admin) = (reader_of(emma, "Cy", 300, 300), signed_in("admin"))
    _ = worlds.secretly_either(
      owner: ann,
      outsiders: [copy bo, copy cy, copy admin],
      () => ann.post_call(Server.notes.pin(pairing_id, 300, 300, "She marries him!")),
      () => ann.post_call(Server.notes.pin(pairing_id, 300, 300, "It was all a dream, alas.")),
    )

    id = copy bo.send(Server.notes.list(pairing_id))[0].id
    for outsider in [copy bo, copy cy, copy admin] {
      guess_at_note(outsider, id, "She marries him!")
    }

    try_remaining_writes([bo], emma, new_place: place(99_998, 99_999))
    try_remaining_writes([cy, admin], emma, new_place: place(600, 600))
  })
}

// These compare a guess with the saved text, so their refusals could confirm it.
fn guess_at_note(outsider: TestClient, note_id: Str, guess: Str) {
  expect outsider.send(Server.notes.reword(note_id, Edit.of(guess, "Does she?"))) fails _
  expect outsider.send(Server.notes.delete(note_id, Seen.of(guess))) fails _
}

const two_thirds = place(400, 600)

// two_worlds can't make up the arguments for these writes, so each scene above ends with its
// outsiders sending them. `new_place` is where a change of edition leaves those who have the book.
fn try_remaining_writes(outsiders: [TestClient], book_id: Str, new_place: Position = two_thirds) {
  for outsider in outsiders {
    entry = outsider.send(Server.shelf.find(book_id)) catch _ { none }
    if entry?.position is some(position) {
      // Someone who has finished can't be invited or take a break, so they start another book.
      unfinished_id = if position.is_the_end() { start_persuasion(outsider) } else { Text(book_id) }
      try_every_pair_move(outsider, unfinished_id)
      try_a_break(outsider, unfinished_id)
    }

    switch_edition(outsider, book_id, entry?.position, new_place)
    use_a_reset_link(outsider)
  }
}

fn start_persuasion(reader: TestClient) -> Text {
  persuasion = listed("Persuasion")
  reader.send(Server.shelf.start(persuasion, paperback(10, 200)))
  persuasion
}

// These are with a new reader, who has nothing to do with the secret.
fn try_every_pair_move(outsider: TestClient, book_id: Str) {
  name: Text = "friend-of-{outsider.name.lower_ascii()}"
  friend = reader_of(book_id, name, 100, 300)
  id = invitation(friend, book_id, outsider.name)
  outsider.send(Server.partners.accept(id))

  pages = outsider.send(Server.shelf.find(book_id))?.position.pages else panic("they have the book")
  note_id = outsider.send(Server.notes.pin(id, pages, pages / 2, "Halfway"))
  _ = outsider.send(Server.notes.reword(note_id, Edit.of("Halfway", "Midway")))
  outsider.send(Server.notes.delete(note_id, Seen.of("Midway")))

  outsider.send(Server.partners.leave(id))
  outsider.send(Server.partners.cancel(invitation(outsider, book_id, name)))
  outsider.send(Server.partners.decline(invitation(friend, book_id, outsider.name)))
}

fn try_a_break(reader: TestClient, book_id: Str) {
  take_break(reader, book_id, february(20), none)
  reader.send(Server.breaks.end(book_id, Seen.of(Break {
    first_day: february(20),
    return_day: none,
  })))

  entry = reader.send(Server.shelf.find(book_id)) else panic("they have the book")
  reader.send(Server.breaks.delete(book_id, february(20), Seen.of(entry.breaks[0])))
}

// `from` is none if they don't have the book, and they're then refused.
fn switch_edition(outsider: TestClient, book_id: Str, from: Position?, to: Position) {
  was = paperback(from?.page else 0, from?.pages else 300)
  change = edition_change(was, paperback(to.page, to.pages))
  reply = outsider.post_call(Server.shelf.change_edition(book_id, change))
  expect (reply.status() == 200) == (from is not none)
}

// The link is for a spare account, since their own would sign them out.
fn use_a_reset_link(outsider: TestClient) {
  spare: Text = "spare-{outsider.name.lower_ascii()}"
  (_, since) = (joined(spare), checkpoint())
  outsider.send(Server.reset.send_link("{spare}@example.com"))
  outsider.send(Server.reset.set_password(mailed_code(spare, since), "another-password"))
}

// List what a lower role may use after `except`, so that a route that's added later is refused too.
const only_for_admins = """
  /_calls/people/* except /_calls/people/list /_calls/people/invite /_calls/people/withdraw
  /_calls/people/set_disabled
  """

const not_for_visitors = """
  /_calls/* except /_calls/account/join /_calls/account/sign_in /_calls/reset/* /_calls/session
  /_calls/sign_out
  """

// This is called for each of two users, on one server. If the test can't make an export work, it
// prints a line to add here, and a release waits for that.
fn set_up_users(name: Str) -> Customer {
  (user, signed_out, admin) = (joined(name), joined("old-{name}"), signed_in("admin"))
  expect signed_out.post("/_calls/sign_out", "").status() == 204
  ((clerk, _), (leaver, leaver_id)) =
    (invited("clerk-{name}", :librarian), invited("left-{name}", :librarian))
  book_id = copy user.send(Server.books.list())[0].id
  for reader in [copy user, copy leaver] {
    reader.send(Server.shelf.start(book_id, paperback(100, 300)))
  }

  leaver.send(Server.shelf.set_looking(book_id, false))
  company = gather_company(user, name, book_id)
  try_each_format(user, book_id)
  try_a_break(user, book_id)

  // Each user's break has its own return day, so that the test can tell whose it's looking at.
  take_break(user, book_id, march(1), march(name.size))

  // A start only works once, and the test may not get to try it as someone who has signed out.
  expect signed_out.send(Server.shelf.start(book_id, paperback(100, 300))) fails e
    and e.kind is :signed_out
  Customer {
    people: company,
    staff: [copy admin, copy clerk],
    staff_only: ["/_calls/people/*", "/_calls/catalog/*"],
    refused: [
      (signed_out, not_for_visitors),
      (anonymous(), not_for_visitors),
      (clerk, only_for_admins),
    ],
    leavers: [(leaver, admin.new_call(Server.people.set_disabled(leaver_id, true)))],
  }
}

// The test can't guess that an edit may change the format.
fn try_each_format(user: TestClient, book_id: Str) {
  var edition = paperback(100, 300)
  for format in [Format.large_print, :ebook, :paperback] {
    next = Edition { ..edition, format }
    _ = user.send(Server.shelf.change_edition(book_id, edition_change(edition, next)))
    edition = next
  }
}

// Gives the user a partner with notes both ways, and an open invitation each way. Everyone then
// stops looking, since a reader who is looking is meant to be seen and invited. Returns those
// readers.
fn gather_company(user: TestClient, name: Str, book_id: Str) -> List<TestClient> {
  (partner, asker, asked) = (
    reader_of(book_id, "partner-{name}", 100, 300),
    reader_of(book_id, "asker-{name}", 100, 300),
    reader_of(book_id, "asked-{name}", 100, 300),
  )
  pairing_id = invitation(partner, book_id, name)
  user.send(Server.partners.accept(pairing_id))
  for writer in [copy user, copy partner] {
    _ = writer.send(Server.notes.pin(pairing_id, 300, 50, "A note about {name}"))
  }

  _ = (invitation(asker, book_id, name), invitation(user, book_id, "asked-{name}"))
  company: List<TestClient> = [copy user, partner, asker, asked]
  for reader in company { reader.send(Server.shelf.set_looking(book_id, false)) }
  company
}

// Both users read the first book, since that's where one's data could reach the other. The second
// is for the test to start.
fn play_with_books(scene: fn()) {
  play(() => {
    _ = (listed("Emma"), listed("Persuasion"))
    scene()
  })
}
