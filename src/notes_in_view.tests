// A note is read once some of its text has been in view, inside its reader's window.
import calls { Edit }
import test_tabs { BrowserTab, css }
import server/scenarios { TestClient, wait }
import ./helpers/accounts { disable, enable, sign_in_by_form }
import ./helpers/casts { Couple, ann_and_bo_agree }
import ./helpers/dates { march, skip_to }
import ./helpers/screens { labels }
import ./main { play }
import ./notes
import ./partners

fn open_in_window(reader: TestClient, pairing_id: Str, width: Int, height: Int) -> BrowserTab {
  tab = reader.open_tab("/account")
  tab.resize(width, height)
  tab.visit("/partners/{pairing_id}")
  wait(1s)
  tab
}

// The wheel is turned over the bar at the top, since that's in the window already.
fn scroll_down(tab: BrowserTab, pixels: F64) {
  tab.scroll_by(css(".brand"), 0.0, pixels)
  wait(1s)
}

test "on a phone, a note stays new until it's scrolled to" with scenarios, test_tabs {
  set_time_limit(2m)
  play(() => {
    Couple { ann, bo, pairing_id, .. } = ann_and_bo_agree()
    for page in 1..=30 {
      _ = ann.send(Server.notes.pin(pairing_id, 300, page, "Page {page}"))
    }

    hers = ann.open_tab("/partners/{pairing_id}")
    his = open_in_window(bo, pairing_id, 390, 800)
    his.click("My shelf")
    expect his.texts(css(".badge")) == ["30 new"]
    expect labels(hers) == List.filled(30, Text("Not read yet"))

    skip_to(march(2))
    read: Text = "Read by Bo on Mar 2, 2027"
    his.click("Notes with Ann")
    scroll_down(his, his.bounding_box(css(".text", text: "Page 1")).y - 720.0)
    expect labels(hers) == [copy read] + List.filled(29, Text("Not read yet"))
    expect his.texts(css(".note .badge")) == List.filled(30, Text("New"))

    while his.bounding_box(css(".text", text: "Page 30")).y > 720.0 { scroll_down(his, 800.0) }
    expect labels(hers) == List.filled(30, read)
    his.click("My shelf")
    expect his.count(css(".badge")) == 0
  })
}

test "a note that appears in the window is read at once, or when its tab is brought forward"
    with scenarios, test_tabs {
  is_hidden = each(false, true)
  play(() => {
    Couple { ann, bo, pairing_id, .. } = ann_and_bo_agree()
    (hers, his) =
      (ann.open_tab("/partners/{pairing_id}"), open_in_window(bo, pairing_id, 1280, 800))
    if is_hidden { his.hide() }
    _ = ann.send(Server.notes.pin(pairing_id, 300, 50, "Hm"))
    if is_hidden {
      expect labels(hers) == ["Not read yet"]
      his.show()
    }

    expect labels(hers) == ["Read by Bo on Mar 1, 2027"]
  })
}

test "a note that's reworded and put back while its reader's tab is hidden has to be read again"
    with scenarios, test_tabs {
  play(() => {
    Couple { ann, bo, pairing_id, .. } = ann_and_bo_agree()
    id = ann.send(Server.notes.pin(pairing_id, 300, 50, "Hm"))
    (hers, his) =
      (ann.open_tab("/partners/{pairing_id}"), open_in_window(bo, pairing_id, 1280, 800))
    expect labels(hers) == ["Read by Bo on Mar 1, 2027"]
    his.hide()

    skip_to(march(2))
    _ = ann.send(Server.notes.reword(id, Edit.of("Hm", "Aha")))
    _ = ann.send(Server.notes.reword(id, Edit.of("Aha", "Hm")))
    expect labels(hers) == ["Not read yet"]
    his.show()
    expect labels(hers) == ["Read by Bo on Mar 2, 2027"]
    expect his.texts(css(".note .badge")) == ["New"]
  })
}

test "blank lines in the window don't count as a note's text" with scenarios, test_tabs {
  play(() => {
    Couple { ann, bo, pairing_id, .. } = ann_and_bo_agree()
    blank = "\n".repeat(40)
    (first, second): (Text, Text) = ("{blank}Hm{blank}", "{blank}Aha{blank}")
    id = ann.send(Server.notes.pin(pairing_id, 300, 50, first))
    (hers, his) =
      (ann.open_tab("/partners/{pairing_id}"), open_in_window(bo, pairing_id, 1280, 800))
    expect labels(hers) == ["Not read yet"]
    for _ in 0..3 { scroll_down(his, 600.0) }
    expect labels(hers) == ["Read by Bo on Mar 1, 2027"]
    _ = ann.send(Server.notes.reword(id, Edit.of(first, second)))
    expect labels(hers) == ["Not read yet"]
  })
}

type Uncovering = scrolls_to_it | scrolls_past_it | widens_the_window

test "a note behind the bar at the foot of a phone stays new until it has come out"
    with scenarios, test_tabs {
  uncovering = each(Uncovering.all)
  play(() => {
    Couple { ann, bo, pairing_id, .. } = ann_and_bo_agree()
    for page in 1..=8 {
      _ = ann.send(Server.notes.pin(pairing_id, 300, page, "Page {page}"))
    }

    (his, first) = (open_in_window(bo, pairing_id, 390, 800), css(".text", text: "Page 1"))
    scroll_down(his, his.bounding_box(first).y - 760.0)
    expect his.bounding_box(css(".shell nav")).y < 760.0
    expect bo.send(Server.notes.list(pairing_id))[0].is_new

    match uncovering {
      :scrolls_to_it => scroll_down(his, 30.0)
      :scrolls_past_it => scroll_down(his, 800.0)
      :widens_the_window => his.resize(800, 800)
    }

    wait(1s)
    expect not bo.send(Server.notes.list(pairing_id))[0].is_new
  })
}

test "coming from far down another screen reads nothing" with scenarios, test_tabs {
  play(() => {
    Couple { ann, bo, pairing_id, .. } = ann_and_bo_agree()
    for page in 1..=3 { _ = ann.send(Server.notes.pin(pairing_id, 300, page, "Hm")) }
    his = open_in_window(bo, pairing_id, 390, 800)
    his.click("Emma")
    scroll_down(his, 2000.0)
    his.click("Open notes with Ann")
    wait(4s)
    expect bo.send(Server.partners.one(pairing_id)).new_count == 3
  })
}

test "a note isn't read while the screen is hidden for signing in again" with scenarios, test_tabs {
  set_time_limit(2m)
  play(() => {
    Couple { ann, bo, pairing_id, .. } = ann_and_bo_agree()
    _ = ann.send(Server.notes.pin(pairing_id, 300, 50, "Hm"))
    (hers, his) = (ann.open_tab("/partners/{pairing_id}"), open_in_window(bo, pairing_id, 390, 800))
    disable("bo")
    enable("bo")
    wait(1m)
    expect his.is_visible("Your session has ended.")
    for height in [1600, 800] {
      his.resize(390, height)
      wait(1s)
    }

    sign_in_by_form(his, "bo", "a-password")
    expect labels(hers) == ["Not read yet"]
    scroll_down(his, 400.0)
    expect labels(hers) == ["Read by Bo on Mar 1, 2027"]
  })
}

// ## Whatever the two of them do

const first_notes = 8

type NoteIndex = Int where 0 <= it < first_notes
type Pixels = Int where -600 <= it <= 600  // less than a window, so that no note is jumped over
type Device = phone | small_phone | laptop
type Step = scroll(Pixels) | switch_to(Device) | switch_tabs | come_back | pin | reword(NoteIndex)
type Steps = List<Step> where it.size <= 10

table window_size(device: Device) -> (Int, Int) {
  :phone       => (390, 800)
  :small_phone => (360, 640)
  :laptop      => (1280, 800)
}

// How far a note's present words have come into view. They may count or not once they've been
// scrolled past, or at the very edge, where a line has a little space above and below its letters.
type Sighting = not_yet | behind_the_bar | either | in_view

fn furthest(so_far: Sighting, tab: BrowserTab, index: Int, window_height: Int) -> Sighting {
  (box, nav) = (tab.bounding_boxes(css(".note .text"))[index], tab.bounding_box(css(".shell nav")))
  foot = if nav.y > 100.0 { nav.y } else { F64(window_height) }
  overlap = min(box.y + box.height, foot) - max(box.y, 0.0)
  if overlap >= 8.0 or so_far == :in_view { return :in_view }
  if overlap > 0.0 or (so_far == :behind_the_bar and box.y < 0.0) { return :either }
  if so_far == :not_yet and foot <= box.y < F64(window_height) { :behind_the_bar } else { so_far }
}

fn check_sightings(first_device: Device, steps: [Step]) {
  Couple { ann, bo, pairing_id, .. } = ann_and_bo_agree()
  for page in 1..=first_notes { _ = ann.send(Server.notes.pin(pairing_id, 300, page, "Hm")) }
  var size = window_size(first_device), is_hidden = false
  var sightings = List.filled(first_notes, Sighting.not_yet)
  tab = open_in_window(bo, pairing_id, size.0, size.1)
  for step in [Step.scroll(0)] + steps {
    match step {
      :scroll(pixels) => if not is_hidden { scroll_down(tab, F64(pixels)) }
      :switch_to(device) => if not is_hidden {
        size = window_size(device)
        tab.resize(size.0, size.1)
      }
      :switch_tabs => {
        is_hidden = not is_hidden
        if is_hidden { tab.hide() } else { tab.show() }
      }
      :come_back => if not is_hidden {
        tab.click("My shelf")
        tab.click("Notes with Ann")
      }
      :pin => {
        sightings.push(:not_yet)
        _ = ann.send(Server.notes.pin(pairing_id, 300, sightings.size, "Oh"))
      }
      :reword(index) => {
        note = copy ann.send(Server.notes.list(pairing_id))[index]
        text = note.text else panic("it's her own")
        _ = ann.send(Server.notes.reword(note.id, Edit.of(text, "{text}m")))
        sightings[index] = :not_yet
      }
    }

    wait(4s)
    are_read = ann.send(Server.notes.list(pairing_id)).map(it => it.label != :unread)
    for index, is_read in are_read {
      if not is_hidden {
        sightings[index] = furthest(sightings[index], tab, index, size.1)
      }

      if sightings[index] != :either { expect is_read == (sightings[index] == :in_view) }
    }

    expect bo.send(Server.partners.one(pairing_id)).new_count == are_read.count(it => not it)
  }
}

test "a note is read just when its present words have been in view" (device: Device, steps: Steps)
    with scenarios, test_tabs {
  set_time_limit(5m)
  play(() => check_sightings(device, steps))
}

test "a note that's reworded out of sight stays new until its reader scrolls back to it"
    with scenarios, test_tabs {
  set_time_limit(2m)
  play(() => check_sightings(:laptop, [
    :scroll(600), :reword(0), :switch_tabs, :reword(4), :switch_tabs, :reword(4), :scroll(-600),
  ]))
}
