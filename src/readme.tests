// The example in README.md, step by step.
import test_tabs { BrowserTab, css, open_tab }
import server/scenarios { wait }
import ./helpers/accounts { join_by_form, sign_in_by_form }
import ./helpers/dates { february }
import ./helpers/screens { labels, update_page }
import ./main { play }

fn start_emma(tab: BrowserTab, format: Str, page: Int, pages: Int) {
  tab.click("Library")
  tab.click("Emma")
  tab.type("Format", format)
  tab.type("Pages in your edition", "{pages}")
  tab.type("Day you started", "{february(19)}")
  tab.type("Page you're on", "{page}")
  tab.click("Start reading")
}

test "the README's example goes from an empty library to a note that opens in another edition"
    with scenarios, test_tabs {
  set_time_limit(2m)
  play(() => {
    (first, second) = (open_tab("/"), open_tab("/", browser: "private"))
    sign_in_by_form(first, "admin", "a-password")
    first.click("Catalog")
    first.click("List a book")
    first.type("Title", "Emma")
    first.type("Author", "Jane Austen")
    first.click("Add to the catalog")
    first.click("Sign out")

    join_by_form(first, "Ann")
    start_emma(first, "Paperback", 100, 300)
    expect first.texts(css(".stats dd")) == ["Mar 21, 2027", "10"]
    join_by_form(second, "Bo")
    start_emma(second, "Large print", 120, 480)

    expect second.texts(css(".suggestions strong, .suggestions h3"))
      == ["Ann", "10 days before you"]
    second.click("Invite Ann")
    first.click("My shelf")
    wait(4s)
    first.click("Accept Bo")

    first.click("Notes with Bo")
    first.type("Your note", "What a twist!")
    first.click("Pin note")
    expect labels(first) == ["Still sealed for Bo"]

    second.click("My shelf")
    second.click("Notes with Ann")
    expect second.is_visible("It opens in 40 pages.")
    for page in [159, 160] {
      update_page(second, page)
      expect second.is_visible("What a twist!") == (page == 160)
    }

    expect labels(first) == ["Read by Bo on Mar 1, 2027"]
  })
}
