// A library with realistic books, readers and notes, to take screenshots of with
// `stet eval src/main.stet`.
import server/scenarios { TestClient, wait }
import ../book { BookDetails, Cloth }
import ../catalog
import ../notes
import ../partners
import ../reading { Format }
import ../shelf
import ./accounts { signed_in }
import ./casts { invitation }
import ./dates { february }
import ./readers { paperback, reader_of }

pub data Showroom { maya: TestClient, book_ids: List<Text>, pairing_id: Text }

const classics: [(Str, Str, Cloth, Str)] = [
  (
    "Jane Eyre",
    "Charlotte Brontë",
    :wine,
    "An orphan becomes the governess at Thornfield Hall, where the master has a past and someone laughs in the night.",
  ),
  ("Middlemarch", "George Eliot", :forest, "A study of provincial life."),
  ("Frankenstein", "Mary Shelley", :slate, ""),
  ("Moby-Dick", "Herman Melville", :navy, ""),
  ("The Strange Case of Dr Jekyll and Mr Hyde", "Robert Louis Stevenson", :plum, ""),
  ("Things Fall Apart", "Chinua Achebe", :rust, ""),
  ("One Hundred Years of Solitude", "Gabriel García Márquez", :ochre, ""),
  ("To the Lighthouse", "Virginia Woolf", :teal, ""),
]

const janes_readers: [(Str, Format, Int, Int)] = [
  ("Maya", :paperback, 120, 512),
  ("Walter", :large_print, 440, 880),
  ("Noor", :paperback, 230, 512),
  ("Priya", :ebook, 260, 610),
  ("Tomas", :hardback, 210, 466),
  ("Ingrid", :paperback, 190, 512),
  ("Kofi", :paperback, 40, 490),
  ("Lena", :hardback, 0, 466),
]

pub fn furnished() -> Showroom {
  admin = signed_in("admin")
  book_ids = classics.map(
    ((title, author, cloth, blurb)) => admin.send(Server.catalog.add(BookDetails {
      title,
      author,
      cloth,
      blurb,
    }))
  )
  jane = copy book_ids[0]
  readers = janes_readers.map(((name, format, page, pages)) => {
    reader_of(jane, name, page, pages, format: format, started_on: february(22))
  })

  [maya, walter, noor, ..] = readers else panic("they're the first three")
  _ = invitation(noor, jane, "maya")
  maya.send(Server.shelf.start(book_ids[1], paperback(0, 853)))
  maya.send(Server.shelf.start(book_ids[2], paperback(260, 260)))

  pairing_id = invitation(maya, jane, "walter")
  walter.send(Server.partners.accept(pairing_id))
  red_room = maya.send(
    Server.notes.pin(
      pairing_id,
      512,
      18,
      "The red room! I had forgotten how furious she is, and how right.",
    )
  )
  _ = walter.send(
    Server.notes.reply(red_room, "Ten years old, and already the most honest person in the house.")
  )
  for page in [135, 180, 214] {
    wait(24h)
    maya.send(Server.shelf.turn_to(jane, 512, page))
  }

  for page in [390, 436] {
    _ = walter.send(Server.notes.pin(pairing_id, 880, page, "The fortune teller!"))
  }

  _ = maya.send(Server.notes.pin(pairing_id, 512, 512, "Reader, we finished it."))
  Showroom { maya, book_ids, pairing_id }
}
