// What the scenes share: a small studio, and the steps that its people take. Their accounts come
// from account.tests and people.tests.
import calls { Edit, ExportCall, Seen }
import test_tabs { BrowserTab, css }
import server/scenarios { Checkpoint, TestClient, checkpoint, day, move_clock, wait }
import ./account { signed_in }
import ./batches
import ./desk { Offer }
import ./journey { Note, Price, Terms }
import ./line_up
import ./people { Post, invited }
import ./publishers { Profile }
import ./saved_line_ups { LineUp, NamedLineUp }
import ./verses { Details, Plan }

// ## Publishers and people

// Returns the new publisher's id.
pub fn add_publisher(name: Str, wants: Str = "") -> Text {
  signed_in("admin").send(Server.publishers.add(Profile { name, wants }))
}

pub fn pause(id: Str, name: Str) {
  open = Profile { name, wants: "" }
  pausing = Server.publishers.update(id, Edit.of(open, Profile { ..open, is_paused: true }))
  _ = signed_in("admin").send(pausing)
}

pub data House { id: Text, editor: TestClient }

// Adds a publisher, with an editor whose name is the publisher's in lower case.
pub fn house(name: Str) -> House {
  id = add_publisher(name)
  House { id, editor: invited(name.lower_ascii(), :editor, id).0 }
}

pub fn editor_at(publisher_id: Str) -> Post { Post { role: :editor, publisher_id } }

pub fn change_post(user_id: Str, from: Post, to: Post) {
  _ = signed_in("admin").send(Server.people.set_post(user_id, Edit.of(from, to)))
}

// Ann has saved "Usual": Alder, Birch, Cedar.
pub data Cast { ann: TestClient, alder: House, birch: House, cedar: House, usual: NamedLineUp }

pub fn cast() -> Cast {
  ((ann, _), alder, birch, cedar) = (invited("ann"), house("Alder"), house("Birch"), house("Cedar"))
  usual = saved(ann, "Usual", [alder.id, birch.id, cedar.id])
  Cast { ann, alder, birch, cedar, usual }
}

// ## Writing and sending

// A turn is 10 days, or 13 if it's extended.
pub fn details(title: Str) -> Details {
  terms = Terms { price: 150.00, days: 10, extra_days: 3 }
  Details { title, occasion: :birthday, text: "The words of {title}", terms }
}

pub fn priced(title: Str, price: Price, days: Int = 10) -> Details {
  Details { ..details(title), terms: Terms { price, days, extra_days: 3 } }
}

pub fn worded(title: Str, text: Str) -> Details { Details { ..details(title), text } }

pub fn numbered(count: Int) -> List<Text> { List.filled_by(count, i => "Verse {i + 1}") }

// Returns the ids of new drafts with these titles.
pub fn drafts(writer: TestClient, titles: [Text]) -> List<Text> {
  titles.map(title => writer.send(Server.verses.add(details(title))))
}

// Adds a verse and lines up publishers for it, but doesn't send it out.
pub fn drafted(writer: TestClient, written: Details, line: [Text]) -> Plan {
  id = writer.send(Server.verses.add(written))
  for publisher_id in line { writer.send(Server.line_up.add(id, publisher_id)) }
  Plan { id, details: written, waiting: line }
}

// Returns the verse's id.
pub fn sent_out(writer: TestClient, written: Details, line: [Text]) -> Text {
  plan = drafted(writer, written, line)
  writer.send(Server.line_up.send_out(Seen.of(plan)))
  plan.id
}

// Ann has sent out "Cake" at $150, with 10-day turns, to Alder, Birch and Cedar. `id` is its id.
pub data Cake { id: Text, ann: TestClient, alder: House, birch: House, cedar: House }

pub fn cake() -> Cake {
  Cast { ann, alder, birch, cedar, usual } = cast()
  Cake { id: sent_out(ann, details("Cake"), usual.line_up.publisher_ids), ann, alder, birch, cedar }
}

// ## Saved line-ups and batches

pub fn saved(writer: TestClient, name: Str, line: [Text]) -> NamedLineUp {
  line_up = LineUp { name, publisher_ids: line }
  NamedLineUp { id: writer.send(Server.saved_line_ups.add(line_up)), line_up }
}

pub fn rearrange(writer: TestClient, named: NamedLineUp, line: [Text]) {
  change = Edit.of(named.line_up, LineUp { ..named.line_up, publisher_ids: line })
  _ = writer.send(Server.saved_line_ups.update(named.id, change))
}

// Previews a batch, and returns the call that would confirm it.
pub fn confirming(writer: TestClient, named: NamedLineUp, ids: [Text]) -> ExportCall<()> {
  shown = writer.send(Server.batches.preview(named.id, ids))
  Server.batches.send(named.id, Seen.of(shown.map(it => it.plan)))
}

pub fn send_batch(writer: TestClient, named: NamedLineUp, ids: [Text]) {
  writer.send(confirming(writer, named, ids))
}

// ## A publisher's desk

// The first offer on this editor's desk, as their page would send it back.
pub fn first_offer(editor: TestClient) -> Seen<Offer> {
  Seen.of(editor.send(Server.desk.offers()).offers[0].offer)
}

// The offers on this editor's desk that have these titles, in this order.
pub fn offers_titled(editor: TestClient, titles: [Text]) -> List<Offer> {
  on_desk = editor.send(Server.desk.offers()).offers.map(it => it.offer)
  titles.map(title => on_desk.first_where(it => it.title == title) else panic("it's on the desk"))
}

pub fn titles_at(publisher: House) -> List<Text> {
  publisher.editor.send(Server.desk.offers()).offers.map(it => Text(it.offer.title)).sorted()
}

pub fn passing(offers: [Offer], note: Note = "") -> ExportCall<()> {
  Server.desk.pass_several(Seen.of<List<Offer>>(offers), note)
}

// ## Through the page

// Ticks all that the writer's list offers, which makes `count`, and previews them as a batch.
pub fn preview_all(tab: BrowserTab, count: Int, line_up_id: Str) {
  tab.click("Tick all")
  tab.click("Send {count.with_noun("verse", "verses")}…")
  tab.type(css("dialog select"), line_up_id)
}

// Each turn's publisher and dates, without the time of day, which depends on how the scene ran.
pub fn turns_shown(tab: BrowserTab) -> List<Text> {
  (names, dates) = (tab.texts(css(".stop strong")), tab.texts(css(".stop small")))
  List.filled_by(names.size, i => "{names[i]}: {dates[i].cut_text(", 2027").0}")
}

// ## Mail

// Mail is sent by a job, after the change that calls for it. This is ample for a relay that's up.
const time_to_mail = 5s

// `to` is an address, and `whole` has the headers too.
pub data Mail { to: Text, subject: Text, body: Text, whole: Text }

// Waits for the mail that's on its way, and returns all that has arrived since then, in order.
pub fn mail_since(since: Checkpoint) -> List<Mail> {
  wait(time_to_mail)
  since.outgoing_calls("MAIL").map(sent => Mail {
    to: sent.text.words().list()[1],
    subject: sent.header("subject"),
    body: sent.body,
    whole: sent.text,
  })
}

// A checkpoint that comes after the mail about all that has happened so far.
pub fn after_mail() -> Checkpoint {
  wait(time_to_mail)
  checkpoint()
}

pub fn Mail.is_to(self, name: Str) -> Bool { @to == "{name}@example.com" }

// The subjects of the mails that each of these people has had, sorted.
pub fn subjects(since: Checkpoint, names: [Text]) -> List<List<Text>> {
  mails = mail_since(since)
  names.map(name => mails.filter(it => it.is_to(name)).map(it => it.subject).sorted())
}

// The body of the newest mail to them.
pub fn last_mail(since: Checkpoint, name: Str) -> Text {
  mail_since(since).last_where(it => it.is_to(name))?.body else panic("they've had no mail")
}

pub const one_waiting = "A verse is waiting for your first look"
pub const one_back = "A verse of yours has run out of buyers"
pub const one_sold = "You've sold a verse"

pub fn waiting(count: Int) -> Text { "{count} verses are waiting for your first look" }
pub fn back(count: Int) -> Text { "{count} verses of yours have run out of buyers" }

// ## Time

// Moves the server's date on, and gives open pages a moment to notice. A long `wait` would have
// each of them ask the server hundreds of times.
pub fn skip_days(count: Int) {
  move_clock(day * count)
  wait(4s)
}
