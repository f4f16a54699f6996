// What the scenes share: a small studio, and the steps that its people take.
import calls { Seen }
import server/scenarios { TestClient, day, move_clock, wait }
import ./journey { Price, Terms }
import ./line_up
import ./people { invited }
import ./publishers { add_publisher }
import ./verses { Details, Plan }

pub data House { id: Text, editor: TestClient }

// Adds a publisher, with an editor whose name is the publisher's in lower case.
pub fn house(name: Str) -> House {
  id = add_publisher(name)
  House { id, editor: invited(name.lower_ascii(), :editor, id).0 }
}

// A turn is 10 days, or 13 if it's extended.
pub fn details(title: Str) -> Details {
  terms = Terms { price: 150.00, days: 10, extra_days: 3 }
  Details { title, occasion: :birthday, text: "The words of {title}", terms }
}

pub fn priced(title: Str, price: Price, days: Int = 10) -> Details {
  Details { ..details(title), terms: Terms { price, days, extra_days: 3 } }
}

// Adds a verse and lines up publishers for it, but doesn't send it out.
pub fn drafted(writer: TestClient, written: Details, line: [Text]) -> Plan {
  id = writer.send(Server.verses.add(written))
  for publisher_id in line { writer.send(Server.line_up.add(id, publisher_id)) }
  Plan { id, details: written, waiting: line }
}

// Returns the verse's id.
pub fn sent_out(writer: TestClient, written: Details, line: [Text]) -> Text {
  plan = drafted(writer, written, line)
  writer.send(Server.line_up.send_out(Seen.of(plan)))
  plan.id
}

// Moves the server's date on, and gives open pages a moment to notice. A long `wait` would have
// each of them ask the server hundreds of times.
pub fn skip_days(count: Int) {
  move_clock(day * count)
  wait(4s)
}
