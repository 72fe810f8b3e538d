// A note is read once some of its text has been inside its reader's window.
import test_tabs { BrowserTab, css }
import server/scenarios { TestClient, wait }
import ./main { play, skip_to }
import ./notes { labels }
import ./partners { Couple, ann_and_bo_agree }
import ./reading { march }

fn open_in_window(reader: TestClient, pairing_id: Str, width: Int, height: Int) -> BrowserTab {
  tab = reader.open_tab("/account")
  tab.resize(width, height)
  tab.visit("/partners/{pairing_id}")
  wait(1s)
  tab
}

// The wheel is turned over the bar at the top, since that's in the window already.
fn scroll_down(tab: BrowserTab, pixels: F64) {
  tab.scroll_by(css(".brand"), 0.0, pixels)
  wait(1s)
}

test "on a phone, a note stays new until it's scrolled to" with scenarios, test_tabs {
  set_time_limit(2m)
  play(() => {
    Couple { ann, bo, pairing_id, .. } = ann_and_bo_agree()
    for page in 1..=30 {
      _ = ann.send(Server.notes.pin(pairing_id, 300, page, "Page {page}"))
    }

    hers = ann.open_tab("/partners/{pairing_id}")
    his = open_in_window(bo, pairing_id, 390, 800)
    his.click("My shelf")
    expect his.texts(css(".badge")) == ["30 new"]
    expect labels(hers) == List.filled(30, Text("Not read yet"))

    skip_to(march(2))
    read: Text = "Read by Bo on Mar 2, 2027"
    his.click("Notes with Ann")
    scroll_down(his, his.bounding_box(css(".text", text: "Page 1")).y - 720.0)
    expect labels(hers) == [copy read] + List.filled(29, Text("Not read yet"))
    expect his.texts(css(".note .badge")) == List.filled(30, Text("New"))

    while his.bounding_box(css(".text", text: "Page 30")).y > 720.0 { scroll_down(his, 800.0) }
    expect labels(hers) == List.filled(30, read)
    his.click("My shelf")
    expect his.count(css(".badge")) == 0
  })
}

test "a note that appears in the window is read at once, or when its tab is brought forward"
    with scenarios, test_tabs {
  is_hidden = each(false, true)
  play(() => {
    Couple { ann, bo, pairing_id, .. } = ann_and_bo_agree()
    (hers, his) =
      (ann.open_tab("/partners/{pairing_id}"), open_in_window(bo, pairing_id, 1280, 800))
    if is_hidden { his.hide() }
    _ = ann.send(Server.notes.pin(pairing_id, 300, 50, "Hm"))
    if is_hidden {
      expect labels(hers) == ["Not read yet"]
      his.show()
    }

    expect labels(hers) == ["Read by Bo on Mar 1, 2027"]
  })
}
