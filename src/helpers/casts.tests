// The groups of readers that scenes begin with. All of them are reading Emma.
import calls { Seen }
import server/scenarios { TestClient }
import ../../share/position { place }
import ../notes
import ../partners
import ../shelf
import ./accounts { id_of, signed_in }
import ./readers { listed, paperback, reader_of }

pub fn invitation(from: TestClient, book_id: Str, name: Str) -> Text {
  from.send(Server.partners.invite(book_id, id_of(signed_in("admin"), name)))
}

// Ann is a third of the way through 300 pages, and Bo is a quarter of the way through 480.
pub data Couple { ann: TestClient, bo: TestClient, emma: Text, pairing_id: Text }

pub fn ann_invites_bo() -> Couple {
  emma = listed("Emma")
  (ann, bo) = (reader_of(emma, "Ann", 100, 300), reader_of(emma, "Bo", 120, 480))
  pairing_id = invitation(ann, emma, "bo")
  Couple { ann, bo, emma, pairing_id }
}

pub fn ann_and_bo_agree() -> Couple {
  couple = ann_invites_bo()
  couple.bo.send(Server.partners.accept(couple.pairing_id))
  couple
}

// All three are looking, in 300 pages. Ann and Bo are partners, and are due on March 21, and Cy is
// due on April 3.
pub data Trio { ann: TestClient, bo: TestClient, cy: TestClient, emma: Text, pairing_id: Text }

pub fn three_readers() -> Trio {
  emma = listed("Emma")
  (ann, bo) = (reader_of(emma, "Ann", 100, 300), reader_of(emma, "Bo", 100, 300))
  pairing_id = invitation(ann, emma, "bo")
  bo.send(Server.partners.accept(pairing_id))
  Trio { ann, bo, cy: reader_of(emma, "Cy", 70, 300), emma, pairing_id }
}

// All five are looking, in 300 pages. Ann and Bo have 20 days to go, Cy 15, Di 10 and Ed 5.
pub data Circle {
  ann: TestClient,
  bo: TestClient,
  cy: TestClient,
  di: TestClient,
  ed: TestClient,
  emma: Text,
}

pub fn five_readers() -> Circle {
  emma = listed("Emma")
  Circle {
    ann: reader_of(emma, "Ann", 100, 300),
    bo: reader_of(emma, "Bo", 100, 300),
    cy: reader_of(emma, "Cy", 120, 300),
    di: reader_of(emma, "Di", 150, 300),
    ed: reader_of(emma, "Ed", 200, 300),
    emma,
  }
}

pub type Rebuff = declines | leaves | gives_up_when_asked | gives_up_as_partner

// Bo invites Ann, who is on page 100 of 300, and she turns him away. If that's by giving up the
// book, she then starts it again. Returns their pairing's id.
pub fn ann_rebuffs_bo(how: Rebuff, ann: TestClient, bo: TestClient, emma: Str) -> Text {
  id = invitation(bo, emma, "ann")
  if how is :leaves | :gives_up_as_partner {
    ann.send(Server.partners.accept(id))
    _ = ann.send(Server.notes.pin(id, 300, 105, "A twist!"))
  }

  match how {
    :declines => ann.send(Server.partners.decline(id))
    :leaves => ann.send(Server.partners.leave(id))
    :gives_up_when_asked | :gives_up_as_partner => {
      ann.send(Server.shelf.remove(emma, Seen.of(place(100, 300))))
      ann.send(Server.shelf.start(emma, paperback(100, 300)))
    }
  }

  id
}
