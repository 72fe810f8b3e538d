// What a reader does and sees in a tab.
import test_tabs { BrowserTab, css }
import server/scenarios { TestClient, wait }

// Types a page of Emma, and presses Update.
pub fn update_page(tab: BrowserTab, page: Int) {
  tab.type("Your page in Emma", "{page}")
  tab.click("Update your page in Emma")
}

// The labels on a reader's own notes, once an open screen has had time to follow a change.
pub fn labels(tab: BrowserTab) -> List<Text> {
  wait(4s)
  tab.texts(css(".note.mine .badge"))
}

pub fn visit_notes(reader: TestClient, pairing_id: Str) {
  tab = reader.open_tab("/partners/{pairing_id}")
  wait(1s)
  tab.close()
}
