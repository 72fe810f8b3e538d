import test_tabs { css, open_tab }
import server/scenarios { anonymous }
import ./account { join_by_form }
import ./catalog { listed }
import ./main { play }
import ./shelf { reader_of }

test "a visitor has to join before they see the library" with scenarios, test_tabs {
  play(() => {
    expect anonymous().send(Server.books.list()) fails e and e.kind is :signed_out
    tab = open_tab("/books")
    join_by_form(tab, "ann")
    expect tab.is_visible("The librarian hasn't listed any books yet.")
  })
}

test "the library is in order, counts who is still reading, and can be searched"
    with scenarios, test_tabs {
  play(() => {
    (_, emma) = (listed("Villette", "Charlotte Brontë"), listed("Emma"))
    _ = (reader_of(emma, "bo", 0, 300), reader_of(emma, "cy", 300, 300))
    tab = reader_of(emma, "ann", 10, 300).open_tab("/books")
    expect tab.texts(css(".books h2")) == ["Emma", "Villette"]
    expect tab.texts(css(".books .badge")) == ["On your shelf", "2 reading"]
    tab.type("Search", "bronte")
    expect tab.texts(css(".books h2")) == ["Villette"]
  })
}
