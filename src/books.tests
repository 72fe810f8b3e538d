import test_tabs { css, open_tab }
import server/scenarios { anonymous }
import ./helpers/accounts { id_of, join_by_form, joined, signed_in }
import ./helpers/readers { listed, reader_of }
import ./main { play }
import ./people
import ./shelf

test "a visitor has to join before they see the library" with scenarios, test_tabs {
  play(() => {
    expect anonymous().send(Server.books.list()) fails e and e.kind is :signed_out
    tab = open_tab("/books")
    join_by_form(tab, "ann")
    expect tab.is_visible("The librarian hasn't listed any books yet.")
  })
}

test "the library is in order, counts who is looking for a partner, and can be searched"
    with scenarios, test_tabs {
  play(() => {
    (_, emma) = (listed("Villette", "Charlotte Brontë"), listed("Emma"))
    _ = (reader_of(emma, "bo", 0, 300), reader_of(emma, "cy", 300, 300))
    tab = reader_of(emma, "ann", 10, 300).open_tab("/books")
    expect tab.texts(css(".books h2")) == ["Emma", "Villette"]
    expect tab.texts(css(".books .badge")) == ["On your shelf", "2 looking for a partner"]
    tab.type("Search", "bronte")
    expect tab.texts(css(".books h2")) == ["Villette"]
  })
}

test "a book doesn't give away that a hidden reader has finished it" with scenarios {
  play(() => {
    emma = listed("Emma")
    (ann, watcher) = (reader_of(emma, "ann", 100, 300), joined("bo"))
    ann.send(Server.shelf.set_looking(emma, false))
    before = watcher.send(Server.books.one(emma))
    ann.send(Server.shelf.turn_to(emma, 300, 300))
    expect watcher.send(Server.books.one(emma)) == before
  })
}

test "a book doesn't count a reader who has been disabled" with scenarios {
  play(() => {
    (emma, admin) = (listed("Emma"), signed_in("admin"))
    unread = admin.send(Server.books.list())
    _ = reader_of(emma, "ann", 100, 300)
    admin.send(Server.people.set_disabled(id_of(admin, "ann"), true))
    expect admin.send(Server.books.list()) == unread
  })
}
