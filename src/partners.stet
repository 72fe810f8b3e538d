// Inviting another reader, answering an invitation, and parting.
import calls
import time { Date }
import server/backend { Now, ServerZone, Tx, User }
import ./access
import ./account
import ./calendar
import ./pairing { Pairing, Stage }
import ./promises
import ./reading { Progress }
import ./state { State }

// A pairing, as one of its two readers sees it.
pub type Standing = asked_by_me | asked_by_them | partners | apart

// `name`, `progress` and `is_away` are the other reader's.
pub data Partnership {
  key id: Text,
  book_id: Text,
  title: Text,
  name: Text,
  standing: Standing,
  progress: Progress?,
  is_away: Bool,
  note_count: Int,
  sealed_count: Int,
  new_count: Int,
}

// The user's partners and open invitations, in all of their books. A former partner is listed too,
// if they have notes to look back on.
export query list(user: User, db: State, now: Now, zone: ServerZone) -> List<Partnership> {
  claim if succeeds {
    every it in result { shows_fairly(db, user, it, calendar.today(now, zone)) }
  }

  claim if succeeds {
    every id: Text {
      if promises.is_in_pair(db, user.id, id)
          and db.pairings.row(id) is some(pair)
          and true_standing(db, user.id, pair) != :apart {
        result.any(it => it.id == id)
      }
    }
  }

  claim if succeeds {
    every it in result { it.standing != :apart or it.note_count > 0 }
  }

  today = calendar.today(now, zone)
  all = access.own_pairings(db, user).map(((id, pairing)) => shown(db, user, id, pairing, today))
  all.filter(it => it.standing != :apart or it.note_count > 0)
}

export query one(
  user: User,
  db: State,
  now: Now,
  zone: ServerZone,
  pairing_id: Text,
) -> Partnership {
  claim if succeeds {
    result.id == pairing_id and shows_fairly(db, user, result, calendar.today(now, zone))
  }

  shown(db, user, pairing_id, access.pairing(db, user, pairing_id), calendar.today(now, zone))
}

fn shown(db: State, user: User, id: Str, pairing: Pairing, today: Date) -> Partnership {
  proved require db.pairings.row(id) == pairing
  claim if succeeds { result.id == id and shows_fairly(db, user, result, today) }

  other_id = pairing.other_than(user.id)
  notes = access.notes(db, user, id).map(((_, note)) => note)
  Partnership {
    id,
    book_id: pairing.book_id,
    title: db.book(pairing.book_id).details.title,
    name: account.name_of(db, other_id),
    standing: standing(db, user, pairing),
    progress: access.their_reading(db, user, pairing, today)
      .map(reading => reading.progress(today)),
    is_away: access.is_other_away(db, user, pairing),
    note_count: notes.size,
    sealed_count: notes.count(note => not access.is_open_to(db, user, note)),
    new_count: notes.count(note => access.is_new_to(db, user, note)),
  }
}

fn standing(db: State, user: User, pairing: Pairing) -> Standing {
  match pairing.stage {
    :invited if pairing.moved_by == user.id => :asked_by_me
    :invited if access.is_invited(db, user.id, pairing) => :asked_by_them
    :agreed => :partners
    else => :apart
  }
}

// This gives no reason, so that it doesn't say who is hidden or disabled.
const not_available = "That reader isn't available as a partner for this book."

// Returns the pairing's id. Two readers who invite each other have agreed.
export mutation invite(
  user: User,
  edit db: State,
  edit tx: Tx,
  now: Now,
  zone: ServerZone,
  book_id: Text,
  reader_id: Text,
) -> Text {
  // An invitation shows the user's progress, so it has to go to the reader and book that they
  // chose.
  claim if succeeds {
    db.pairings.row(result) is some(pair)
      and promises.is_between(pair, book_id, user.id, reader_id)
      and (moves_only(old db, db, result, :invited) or moves_only(old db, db, result, :agreed))
  }

  spec is_welcome =
    promises.may_invite(old db, user.id, book_id, reader_id, calendar.today(now, zone))
  claim if is_welcome { succeeds and db.pairings.row(result)?.stage == :invited }

  // Otherwise, one of them had already invited the other.
  claim if succeeds and not is_welcome {
    (old db).pairings.row(result)?.stage is some(:invited | :agreed)
  }

  existing = access.pairing_with(db, user, book_id, reader_id)
  if existing is some((id, pairing)) and pairing.stage is :invited | :agreed {
    if pairing.may_move(user.id, :agreed) { move(edit db, user, id, :agreed) }
    return id
  }

  _ = access.own_reading(db, user, book_id)
  today = calendar.today(now, zone)
  if not access.may_invite(db, user, book_id, reader_id, today) {
    fail calls.invalid(not_available)
  }

  if existing is some((id, _)) {
    move(edit db, user, id, :invited)
    return id
  }

  new_id = tx.new_id()
  db.pairings.insert(new_id, Pairing {
    book_id,
    first_id: user.id,
    second_id: reader_id,
    stage: :invited,
    moved_by: user.id,
  })

  new_id
}

export mutation accept(user: User, edit db: State, pairing_id: Text) {
  claim if succeeds { moves_only(old db, db, pairing_id, :agreed) }

  // An invitation that's shown can be accepted, even if its sender was once disabled.
  claim if promises.is_in_pair(old db, user.id, pairing_id)
      and (old db).pairings.row(pairing_id) is some(pair)
      and promises.is_open_invitation_to(old db, user.id, pair)
      and not promises.is_disabled(old db, user.id) {
    succeeds
  }

  move(edit db, user, pairing_id, :agreed)
}

export mutation decline(user: User, edit db: State, pairing_id: Text) {
  claim if succeeds { moves_only(old db, db, pairing_id, :declined) }

  move(edit db, user, pairing_id, :declined)
}

export mutation cancel(user: User, edit db: State, pairing_id: Text) {
  claim if succeeds { moves_only(old db, db, pairing_id, :canceled) }

  move(edit db, user, pairing_id, :canceled)
}

export mutation leave(user: User, edit db: State, pairing_id: Text) {
  claim if succeeds { moves_only(old db, db, pairing_id, :ended) }

  move(edit db, user, pairing_id, :ended)
}

// For a reader who gives up a book, so that nobody is left waiting for them, even with an
// invitation that isn't shown.
pub fn leave_all(edit db: State, user: User, book_id: Str) {
  claim if succeeds { promises.has_no_company(db, user.id, book_id) }
  claim every id: Text {
    promises.is_live(old db, user.id, book_id, id)
      or db.pairings.row(id) == (old db).pairings.row(id)
  }

  for (id, pairing) in access.own_pairings(db, user) {
    if pairing.book_id != book_id { continue }
    match pairing.stage {
      :invited if pairing.moved_by == user.id => move(edit db, user, id, :canceled)
      :invited => move(edit db, user, id, :declined)
      :agreed => move(edit db, user, id, :ended)
      :canceled | :declined | :ended => {}
    }
  }
}

// If the pairing is already at that stage, as when both partners leave at once, this does nothing.
fn move(edit db: State, user: User, id: Str, stage: Stage) {
  pairing = access.pairing(db, user, id)
  if pairing.stage == stage { return }
  if not pairing.may_move(user.id, stage) { fail calls.invalid(explanation(pairing.stage)) }
  if stage == :agreed and not access.may_become_partners(db, pairing) {
    fail calls.invalid(not_available)
  }

  db.pairings.put(id, Pairing { ..pairing, stage, moved_by: user.id })
}

// A move is usually refused because the screen was out of date, so this says where things stand.
table explanation(stage: Stage) -> Str {
  :invited  => "That invitation is waiting for an answer from the reader who got it."
  :canceled => "That invitation has been canceled."
  :declined => "That invitation has been declined."
  :agreed   => "That invitation has been accepted, so you're now partners."
  :ended    => "You two have stopped reading together."
}

// Whether this pairing is now at `stage`, and nothing else has changed.
spec fn moves_only(before: State, after: State, id: Str, stage: Stage) -> Bool {
  after.pairings.row(id)?.stage == stage
    and after.pairings.differs_only_at(before.pairings, id)
    and identical(after, State { ..before, pairings: after.pairings })
}

spec fn shows_fairly(db: State, user: User, it: Partnership, today: Date) -> Bool {
  has_fair_progress(db, user.id, it, today)
    and db.pairings.row(it.id) is some(pair)
    and it.standing == true_standing(db, user.id, pair)
    and has_fair_notice(db, user.id, it)
    and counts_own_notes(db, user, it)
}

// Whether the two are partners, and who has to answer an invitation.
spec fn true_standing(db: State, user_id: Str, pair: Pairing) -> Standing {
  if pair.stage == :agreed { return :partners }
  if pair.stage == :invited and pair.moved_by == user_id { return :asked_by_me }
  if promises.is_open_invitation_to(db, user_id, pair) { :asked_by_them } else { :apart }
}

// A disabled reader's partners are told, as is anyone waiting for their answer, and nobody else.
spec fn has_fair_notice(db: State, user_id: Str, it: Partnership) -> Bool {
  pair = db.pairings.row(it.id) else return false
  other_id = promises.other_in(pair, user_id)
  it.is_away == (promises.is_disabled(db, other_id) and it.standing is :partners | :asked_by_me)
}

// Whether the counts are of this pair's notes alone, which `access.notes` is proved to return.
spec fn counts_own_notes(db: State, user: User, it: Partnership) -> Bool {
  access.notes(db, user, it.id) returns notes
    and it.note_count == notes.size
    and it.sealed_count == notes.count(((_, note)) => not promises.is_open_to(db, user.id, note))
    and it.new_count == notes.count(((_, note)) => promises.is_new_to(db, user.id, note))
}

// Whether this is one of the user's own pairings, and has only the progress that they may see. A
// partner's is never held back, and nor is that of a reader who has invited them.
spec fn has_fair_progress(db: State, user_id: Str, it: Partnership, today: Date) -> Bool {
  pair = db.pairings.row(it.id) else return false
  other_id = promises.other_in(pair, user_id)
  is_owed = pair.stage == :agreed or promises.is_open_invitation_to(db, user_id, pair)
  promises.is_between(pair, it.book_id, user_id, other_id)
    and if it.progress is some(progress) {
      promises.is_fairly_shown(db, user_id, it.book_id, other_id, progress, today)
    } else {
      not is_owed or db.readings.row((other_id, it.book_id)) is none
    }
}
