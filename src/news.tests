import calls { Edit }
import server/jobs { Queue }
import server/private_rows { Private }
import server/saved_state
import server/scenarios { TestClient, checkpoint, day, move_clock, set_peer, wait }
import ./account { signed_in }
import ./desk
import ./journey { Days, Terms }
import ./line_up
import ./main { play }
import ./outbox { Bundle, Bundles, Letters }
import ./people { Post, invited }
import ./publishers { Profile }
import ./saving { save_journey }
import ./state { Publisher, Words }
import ./studio {
  Cake, after_mail, cake, change_post, details, editor_at, first_offer, house, last_mail,
  mail_since, one_back, one_sold, one_waiting, priced, sent_out, skip_days, subjects,
}
import ./tracking
import ./verses

test "a publisher hears once when their turn begins, and the writer when it sells" with scenarios {
  play(() => {
    ((ann, _), alder, birch) = (invited("ann"), house("Alder"), house("Birch"))
    (_, cedar) = (invited("al", :editor, alder.id), house("Cedar"))
    (since, names) = (checkpoint(), ["ann", "al", "alder", "birch", "cedar"].map(it => Text(it)))
    id = sent_out(ann, details("Candles"), [alder.id, birch.id])
    ann.send(Server.line_up.add(id, cedar.id))
    alder.editor.send(Server.desk.extend(first_offer(alder.editor)))
    expect subjects(since, names) == [[], [one_waiting], [one_waiting], [], []]

    skip_days(13)
    expect subjects(since, names) == [[], [one_waiting], [one_waiting], [one_waiting], []]
    expect last_mail(since, "birch").contains("Birch alone until Mar 24, 2027, 9:00 AM UTC")

    birch.editor.send(Server.desk.pass(first_offer(birch.editor), ""))
    expect subjects(since, names)
      == [[], [one_waiting], [one_waiting], [one_waiting], [one_waiting]]
    cedar.editor.send(Server.desk.buy(first_offer(cedar.editor)))
    expect subjects(since, names)
      == [[one_sold], [one_waiting], [one_waiting], [one_waiting], [one_waiting]]
    expect last_mail(since, "ann").contains("Cedar bought it for $150.00.")
    expect last_mail(since, "ann").contains("https://app.example/verses/{id}")
    expect not mail_since(since).any(it => it.whole.contains("Candles"))
  })
}

test "a writer hears when a verse comes back, and an editor who has left hears nothing"
    with scenarios {
  play(() => {
    ((ann, _), alder) = (invited("ann"), house("Alder"))
    (_, al_id) = invited("al", :editor, alder.id)
    signed_in("admin").send(Server.people.set_disabled(al_id, true))
    since = checkpoint()
    id = sent_out(ann, details("Candles"), [alder.id])
    skip_days(10)
    ann.send(Server.line_up.add(id, alder.id))
    expect subjects(since, ["ann", "al", "alder"]) == [[one_back], [], [one_waiting]]
    expect last_mail(since, "ann").contains("Its last turn has ended with no sale.")
  })
}

test "a writer hears that a verse has come back, even if they edit it at once" with scenarios {
  play(() => {
    (ann, _) = invited("ann")
    id = sent_out(ann, details("Candles"), [house("Alder").id])
    since = checkpoint()
    move_clock(day * 10)
    _ = ann.send(Server.verses.update(id, Edit.of(details("Candles"), details("Cake"))))
    expect subjects(since, ["ann"]) == [[one_back]]
  })
}

type FirstToSave = job | line_up | reorder | revision | removal | extension

// Moving the clock lets a mutation get to a verse before the job does.
test "the end of a turn is mailed once, whichever change is the first to save it" with scenarios {
  first = each(FirstToSave.all)
  play(() => {
    ((ann, _), alder, birch, cedar) =
      (invited("ann"), house("Alder"), house("Birch"), house("Cedar"))
    goes_on = first is not :revision and (first is :removal | :extension or each(true, false))
    id = sent_out(ann, details("Candles"), [alder.id])
    for next in [copy birch.id, copy cedar.id] {
      if goes_on { ann.send(Server.line_up.add(id, next)) }
    }

    since = checkpoint()
    move_clock(day * 10)
    revising = Server.verses.update(id, Edit.of(details("Candles"), details("Cake")))
    match first {
      :job => {}
      :line_up => ann.send(Server.line_up.add(id, alder.id))
      :reorder => ann.send(Server.line_up.move(id, cedar.id, cedar.id))
      :revision => _ = ann.send(revising)
      :removal => ann.send(Server.line_up.remove(id, cedar.id))
      :extension => birch.editor.send(Server.desk.extend(first_offer(birch.editor)))
    }

    expect subjects(since, ["ann", "birch", "cedar"])
      == if goes_on { [[], [one_waiting], []] } else { [[one_back], [], []] }
  })
}

// ## Mail to someone whose post has changed

test "a writer who has left for a publisher isn't told who bought the verse that it passed on"
    with scenarios {
  play(() => {
    ((ann, ann_id), alder, birch) = (invited("ann"), house("Alder"), house("Birch"))
    _ = sent_out(ann, details("Candles"), [alder.id, birch.id])
    change_post(ann_id, Post {}, editor_at(alder.id))
    ann.send(Server.desk.pass(first_offer(ann), ""))
    since = checkpoint()
    birch.editor.send(Server.desk.buy(first_offer(birch.editor)))
    expect subjects(since, ["ann"]) == [[]]
  })
}

test "mail that was held up doesn't tell an editor who has moved about their old desk"
    with scenarios {
  play(() => {
    ((ann, _), alder, birch) = (invited("ann"), house("Alder"), house("Birch"))
    ((_, al_id), since) = (invited("al", :editor, alder.id), checkpoint())
    set_peer("smtp", :down)
    _ = sent_out(ann, details("Candles"), [alder.id, birch.id])
    change_post(al_id, editor_at(alder.id), editor_at(birch.id))
    set_peer("smtp", :ok)
    wait(15m)
    expect subjects(since, ["al", "alder"]) == [[], [one_waiting]]
  })
}

type Move = stays | newcomer | writer | admin | alder | birch | disabled
type Event = nothing | extension | pass | sale | deadline

// Ann's verse is with Alder, where Al works, and Birch is next. While mail is held up, the two of
// them move and something becomes of the verse. Their own screens then say what they may be told.
test "mail tells each person just what their screens would, when it's sent" with scenarios {
  set_time_limit(2m)
  (move, event) = (each(Move.all), each(Event.all))
  play(() => {
    (alder, birch) = (house("Alder"), house("Birch"))
    ((ann, ann_id), (al, al_id)) = (invited("ann"), invited("al", :editor, alder.id))
    since = checkpoint()
    set_peer("smtp", :down)
    id = sent_out(ann, priced("Candles", 5.00, days: 1), [alder.id, birch.id])
    seen = first_offer(alder.editor)
    match event {
      :nothing => {}
      :extension => alder.editor.send(Server.desk.extend(seen))
      :pass => alder.editor.send(Server.desk.pass(seen, ""))
      :sale => alder.editor.send(Server.desk.buy(seen))
      :deadline => skip_days(2)
    }

    for (user_id, post) in [(ann_id, Post {}), (al_id, editor_at(alder.id))] {
      match move {
        :stays => {}
        :newcomer => change_post(user_id, post, Post { role: :newcomer })
        :writer => change_post(user_id, post, Post { role: :writer })
        :admin => change_post(user_id, post, Post { role: :admin })
        :alder => change_post(user_id, post, editor_at(alder.id))
        :birch => change_post(user_id, post, editor_at(birch.id))
        :disabled => signed_in("admin").send(Server.people.set_disabled(user_id, true))
      }
    }

    set_peer("smtp", :ok)
    wait(15m)
    has_news = event is :sale | :deadline and ann.post_call(Server.tracking.one(id)).status() == 200
    expect subjects(since, ["ann", "al", "alder", "birch"]).map(it => it.size) == [
      Int(has_news),
      offers_to(al, "Alder"),
      offers_to(alder.editor, "Alder"),
      offers_to(birch.editor, "Birch"),
    ]
  })
}

// How many verses they can see on that publisher's desk.
fn offers_to(person: TestClient, publisher: Str) -> Int {
  shown = person.send(Server.desk.offers()) catch _ { return 0 }
  if person.send(Server.account.me()).publisher_name == publisher { shown.offers.size } else { 0 }
}

// ## What a mail says when it's sent

test "mail about a sale names the buyer as they were called then" with scenarios {
  play(() => {
    Cake { alder, .. } = cake()
    since = after_mail()
    set_peer("smtp", :down)
    alder.editor.send(Server.desk.buy(first_offer(alder.editor)))
    renaming = Edit.of(Profile { name: "Alder", wants: "" }, Profile { name: "Elm", wants: "" })
    _ = signed_in("admin").send(Server.publishers.update(alder.id, renaming))
    set_peer("smtp", :ok)
    wait(15m)
    expect last_mail(since, "ann").lines()[0] == "Alder bought it for $150.00."
  })
}

type Meanwhile = nothing | extension | pass

// Each verse reaches Alder on day 0, and its letter then waits while Alder decides, and is renamed.
test "an editor's mail has the count, deadline and choices that are true when it's sent" (
  verses: List<(Days, Days, Meanwhile)>,
  days_held: Days,
) {
  var db = State {}, letters = List<Letter>(), on_offer = List<(Int, Meanwhile)>()
  db.editors.put("al", "alder")
  db.publishers.put("alder", Publisher { name: "Old Alder", wants: "" })
  words = Private("ann", Words { title: "Candles", occasion: :birthday, text: "Many returns" })
  for i, (days, extra_days, meanwhile) in verses {
    (turn, terms) = (journey.turn("alder", 0, days), Terms { price: 5.00, days, extra_days })
    letters += to_editors(db, "{i}", turn)
    var decided = Journey { terms, stage: :offered(turn) }
    if meanwhile is :extension { decided.extend("alder", journey.day(0)) }
    if meanwhile is :pass { decided.pass("alder", "", journey.day(0)) }
    db.verses.put("{i}", Verse { writer_id: "ann", words, journey: decided })

    last_day = if meanwhile is :extension { days + extra_days } else { days }
    if meanwhile is not :pass and days_held < last_day { on_offer.push((last_day, meanwhile)) }
  }

  db.publishers.put("alder", Publisher { name: "Alder", wants: "" })
  al = Member { id: "al", name: "al@example.com", role: 2 }
  sent = still_to_tell(db, letters, al, journey.day(days_held))
  expect (sent is none) == on_offer.is_empty()
  (some(told), some(soonest)) = (sent, on_offer.map(it => it.0).min()) else return
  expect told.subject.starts_with(if on_offer.size == 1 { "A verse" } else { "{on_offer.size} v" })
  expect told.text.contains("to Alder alone") and told.text.contains(deadline(journey.day(soonest)))
  expect told.text.contains("extend") == on_offer.all(it => it.1 is :nothing)
}

// ## Verses that run out at the same deadline

// Alder has had Ann's verses "1" and "2" since day 0, and Bea is the editor at Birch, which is
// next.
fn two_with_alder() -> State {
  var db = State {}
  words = Private("ann", Words { title: "Candles", occasion: :birthday, text: "Many returns" })
  for id in ["1", "2"] {
    db.verses.put(id, Verse { writer_id: "ann", words, journey: journey.with_alder() })
  }

  db.editors.put("bea", "birch")
  db.publishers.put("birch", Publisher { name: "Birch", wants: "" })
  db
}

test "the letters about a deadline wait for the last verse that shares it, and go as one mail" {
  now = journey.day(10)
  var db = two_with_alder(), tx = saved_state.fake_tx("", now, 0)
  save_journey(edit db, edit tx, "1", journey.with_alder().as_of(now))
  expect (Letters {}.count_for(tx, "bea"), Bundles {}.count_for(tx, "bea")) == (0, 0)
  save_journey(edit db, edit tx, "2", journey.with_alder().as_of(now))
  expect (Letters {}.count_for(tx, "bea"), Bundles {}.count_for(tx, "bea")) == (0, 1)
  expect db.held_letters.size() == 0
}

test "a mail counts the verses that are on offer when it's sent" {
  var db = two_with_alder()
  letters = ["1", "2"].flat_map(id => to_editors(db, id, journey.turn("birch", 10, 20)))
  bea = Member { id: "bea", name: "bea@example.com", role: 2, disabled: false }
  expect still_to_tell(db, letters, bea, journey.day(10))?.subject
    == "2 verses are waiting for your first look"
  expect still_to_tell(db, letters, bea, journey.day(20)) is none

  db.verses.remove("1")
  expect still_to_tell(db, letters, bea, journey.day(10)) == Message {
    subject: one_waiting,
    text: "It's on offer to Birch alone until Feb 4, 2027, 8:00 AM UTC. "
      + "You can buy it, pass or extend once.",
  }
}

// ## Letters that an earlier release left waiting

test "a letter that an earlier release left waiting is still sent" {
  saved = `{"user_id": "al", "subject": "A verse is waiting", "text": "Hi"}`
  member = Member { id: "al", name: "al@example.com", role: 2, disabled: each(true, false) }
  expect still_to_tell(State {}, [json.decode_saved<Letter>(saved)], member, Moment.epoch())
    == if member.disabled { none } else { Message { subject: "A verse is waiting", text: "Hi" } }
}

test "a writer's letter from an earlier release says just what it did" {
  (subject, text) = each<(Text, Text)>(
    (one_sold, "Old Alder bought it for $120.00."),
    (
      one_back,
      "Its last turn has ended with no sale. You can revise it, or line up more publishers.",
    ),
  )

  saved = json.fill(`{"user_id": "ann", "subject": ?, "text": ?, "verse_id": "1"}`, subject, text)
  ann = Member { id: "ann", name: "ann@example.com", role: 1 }
  expect still_to_tell(two_with_alder(), [json.decode_saved<Letter>(saved)], ann, journey.day(0))
    == Message { subject, text, link: :verse("1") }
}

test "an editor's letter from an earlier release announces the same turn, alone or in a bundle" {
  saved = """
    \{"user_id": "bea", "subject": "A verse is waiting for your first look", "text": "Hi",
    "announces": \{"verse_id": "1", "publisher_id": "birch", "starts": "2027-01-25T08:00:00.000Z"}}
    """

  [letter] = to_editors(two_with_alder(), "1", journey.turn("birch", 10, 20)) else panic("to Bea")
  expect json.decode_saved<Letter>(saved) == letter
  expect json.decode_saved<Bundle>(`{"letters": [` + "{saved}, {saved}]}").letters
    == [letter, letter]
}
