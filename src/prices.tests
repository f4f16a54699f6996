// Changing the price of a verse that's out.
import calls { Edit, Seen }
import tasks
import server/scenarios { TestClient, checkpoint, day, kill, move_clock, start }
import ./account { joined, signed_in }
import ./batches
import ./board
import ./desk
import ./journey { Price, Usd }
import ./line_up
import ./main { play }
import ./people { invited }
import ./sales
import ./studio {
  Cake, Cast, House, cake, cast, details, drafts, first_offer, house, last_mail, mail_since,
  offers_titled, passing, priced, saved, send_batch, sent_out, skip_days, subjects, waiting,
}
import ./tracking
import ./verses

// The price of each offer on a desk, and the day on which it ends. Day 0 is when the scene began.
fn offers_at(publisher: House) -> List<(Usd, Int)> {
  offers = publisher.editor.send(Server.desk.offers()).offers.sorted_by(it => it.offer.title[..])
  offers.map(it => (Usd(it.offer.price), day_of(it.ends)))
}

fn day_of(at: Moment) -> Int { (at - Moment.from_seconds(1_803_891_600)) / day }

// The price on a verse's screen, which has to be the one in the list too.
fn shown(reader: TestClient, id: Str) -> Price {
  price = reader.send(Server.tracking.one(id)).price
  expect reader.send(Server.board.rows()).any(row => row.id == id and row.price == price)
  price
}

// The prices in the writer's sales, and then in the buyer's purchases.
fn receipts(writer: TestClient, buyer: House) -> List<Usd> {
  all = writer.send(Server.sales.by_writers()) + buyer.editor.send(Server.sales.to_my_publisher())
  all.map(it => it.price)
}

test "a new price shows at once, mails nobody, moves nothing and is what the next publisher pays"
    with scenarios {
  play(() => {
    Cake { id, ann, birch, .. } = cake()
    skip_days(2)
    (before, since) = (ann.send(Server.tracking.one(id)), checkpoint())
    ann.send(Server.verses.set_price(id, 120.00))
    expect shown(ann, id) == 120.00 and shown(signed_in("admin"), id) == 120.00

    after = ann.send(Server.tracking.one(id))
    expect after.stops == before.stops and after.runs_out.map(day_of) == 30
    expect mail_since(since).is_empty()

    skip_days(8)
    expect offers_at(birch) == [(120.00, 20)]
    skip_days(1)
    birch.editor.send(Server.desk.buy(first_offer(birch.editor)))
    expect last_mail(since, "ann").contains("Birch bought it for $120.00.")
    expect receipts(ann, birch) == [120.00, 120.00] and shown(ann, id) == 120.00
  })
}

test "the last price counts, and goes on with a pass" with scenarios {
  play(() => {
    Cake { id, ann, alder, birch, .. } = cake()
    skip_days(2)
    ann.send(Server.verses.set_price(id, 120.00))
    skip_days(1)
    ann.send(Server.verses.set_price(id, 175.50))
    skip_days(1)
    alder.editor.send(Server.desk.pass(first_offer(alder.editor), ""))
    expect offers_at(birch) == [(175.50, 14)]
  })
}

test "a new price goes on while the server is down, and comes back with the verse" with scenarios {
  play(() => {
    (dogwood, Cake { id, cedar, .. }) = (house("Dogwood"), cake())
    skip_days(2)
    signed_in("ann").send(Server.verses.set_price(id, 120.00))
    skip_days(1)
    kill()
    skip_days(22)
    start([])
    expect offers_at(cedar) == [(120.00, 30)]

    skip_days(5)
    ann = signed_in("ann")  // A session lasts 30 days.
    expect ann.send(Server.verses.to_edit(id)).terms.price == 120.00
    just_dogwood = saved(ann, "Dogwood", [dogwood.id])
    plans = ann.send(Server.batches.preview(just_dogwood.id, [id])).map(it => it.plan)
    expect plans[0].details.terms.price == 120.00
    ann.send(Server.batches.send(just_dogwood.id, Seen.of(plans)))
    expect offers_at(House { ..dogwood, editor: signed_in("dogwood") }) == [(120.00, 40)]
  })
}

type LineChange = drop_birch | cedar_first | add_dogwood

test "a new price outlasts a change to the line-up, and a restart" with scenarios {
  change = each(LineChange.all)
  play(() => {
    (dogwood, Cake { id, ann, alder, birch, cedar }) = (house("Dogwood"), cake())
    ann.send(Server.verses.set_price(id, 120.00))
    ann.send(match change {
      :drop_birch => Server.line_up.remove(id, birch.id)
      :cedar_first => Server.line_up.move(id, cedar.id, birch.id)
      :add_dogwood => Server.line_up.add(id, dogwood.id)
    })

    kill()
    start([])
    expect offers_at(alder) == [(150.00, 10)]
    skip_days(10)
    expect offers_at(if change is :add_dogwood { birch } else { cedar }) == [(120.00, 20)]
  })
}

test "verses that are passed on together each keep their own price, and make one mail"
    with scenarios {
  play(() => {
    Cast { ann, alder, birch, usual, .. } = cast()
    ids = drafts(ann, ["Cake", "Soup"])
    send_batch(ann, usual, ids)
    skip_days(2)
    (seen, since) = (offers_titled(alder.editor, ["Cake", "Soup"]), checkpoint())
    ann.send(Server.verses.set_price(ids[0], 90.00))
    skip_days(1)
    alder.editor.send(passing(seen))
    expect mail_since(since).size == 1 and subjects(since, ["birch"]) == [[waiting(2)]]
    expect offers_at(birch) == [(90.00, 13), (150.00, 13)]
  })
}

test "the publisher who has a verse keeps their price, and the sale is for that" with scenarios {
  price = each<Price>(120.00, 175.50)
  play(() => {
    Cake { id, ann, alder, .. } = cake()
    (old_screen, since) = (first_offer(alder.editor), checkpoint())
    ann.send(Server.verses.set_price(id, price))
    expect offers_at(alder) == [(150.00, 10)]
    alder.editor.send(Server.desk.extend(old_screen))
    skip_days(12)
    expect offers_at(alder) == [(150.00, 13)]

    alder.editor.send(Server.desk.buy(old_screen))
    expect last_mail(since, "ann").contains("Alder bought it for $150.00.")
    expect receipts(ann, alder) == [150.00, 150.00] and shown(ann, id) == 150.00
  })
}

// Moving the clock lets a mutation get to the verse before the job does.
test "a turn has its price from the deadline before it, even if that isn't saved yet"
    with scenarios {
  is_set_again = each(false, true)
  play(() => {
    Cake { id, ann, birch, .. } = cake()
    ann.send(Server.verses.set_price(id, 120.00))
    since = checkpoint()
    move_clock(day * 10)
    if is_set_again { ann.send(Server.verses.set_price(id, 90.00)) }
    birch.editor.send(Server.desk.buy(first_offer(birch.editor)))
    expect last_mail(since, "ann").contains("Birch bought it for $120.00.")
    expect receipts(ann, birch) == [120.00, 120.00]
  })
}

test "a price that's edited after a verse comes back isn't replaced by an earlier one"
    with scenarios {
  play(() => {
    Cast { ann, alder, birch, cedar, usual } = cast()
    id = sent_out(ann, details("Cake"), [alder.id])
    ann.send(Server.verses.set_price(id, 120.00))
    alder.editor.send(Server.desk.pass(first_offer(alder.editor), ""))
    _ = ann.send(Server.verses.update(id, Edit.of(priced("Cake", 120.00), priced("Cake", 60.00))))
    send_batch(ann, usual, [id])
    expect offers_at(birch) == [(60.00, 10)]
    skip_days(10)
    expect offers_at(cedar) == [(60.00, 20)]
  })
}

// ## Refusals

test "a price is from $0.01 to $100,000" with scenarios {
  play(() => {
    Cake { id, ann, .. } = cake()
    limits: List<Price> = [0.01, 100_000.00]
    for price in limits {
      ann.send(Server.verses.set_price(id, price))
      expect shown(ann, id) == price
    }

    // The page's types can't hold these, so they're written into the body of a good call.
    call = Server.verses.set_price(id, 123.45)
    for wrong in ["0.00", "-1.00", "100000.01", "0.001", ""] {
      expect ann.post(call.path, call.body.replace("123.45", wrong)).status() == 400
    }

    expect shown(ann, id) == 100_000.00
    expect ann.post(call.path, call.body).status() == 200 and shown(ann, id) == 123.45
  })
}

test "nobody but its writer changes a price" with scenarios {
  play(() => {
    Cake { id, ann, alder, birch, .. } = cake()
    call = Server.verses.set_price(id, 120.00)
    expect invited("bob").0.send(call) fails e and e.kind is :not_found
    expect signed_in("admin").send(call) fails e
      and e.message == "Only its writer can change a verse."
    for other in [alder.editor, birch.editor, joined("cy")] {
      expect other.send(call) fails e and e.kind is :forbidden
    }

    expect shown(ann, id) == 150.00
  })
}

test "a sold verse's price can't be changed" with scenarios {
  play(() => {
    Cake { id, ann, alder, birch, .. } = cake()
    skip_days(1)
    alder.editor.send(Server.desk.pass(first_offer(alder.editor), ""))
    skip_days(1)
    birch.editor.send(Server.desk.buy(first_offer(birch.editor)))
    expect ann.send(Server.verses.set_price(id, 120.00)) fails e
      and e.message == "This verse has been sold."
    expect receipts(ann, birch) == [150.00, 150.00] and shown(ann, id) == 150.00
  })
}

test "the price of a draft, or of a verse that has come back, is only changed by editing it"
    with scenarios {
  play(() => {
    Cast { ann, alder, .. } = cast()
    ids = drafts(ann, ["Soup"]) + [sent_out(ann, details("Cake"), [alder.id])]
    move_clock(day * 10)
    for id in ids {
      expect ann.send(Server.verses.set_price(id, 120.00)) fails e
        and e.message == "This verse is with you now, so edit it to change its price."
      expect shown(ann, id) == 150.00
    }
  })
}

// ## At the same time

test "a purchase is at the price that was shown, even as the writer changes it" with scenarios {
  play(() => {
    Cake { id, ann, alder, .. } = cake()
    callers = [copy ann, copy alder.editor]
    steps = [Server.verses.set_price(id, 900.00), Server.desk.buy(first_offer(alder.editor))]
    simulate(only: [], () => {
      statuses = tasks.map_index(2, i => callers[i].post_call(steps[i]).status())
      expect statuses == [200, 200] or statuses == [400, 200]
      expect receipts(ann, alder) == [150.00, 150.00] and shown(ann, id) == 150.00
    })
  })
}

test "neither a pass nor a new price is lost when they're made at once" with scenarios {
  play(() => {
    Cake { id, ann, alder, birch, cedar } = cake()
    callers = [copy ann, copy alder.editor]
    steps = [Server.verses.set_price(id, 120.00), Server.desk.pass(first_offer(alder.editor), "")]
    simulate(only: [], () => {
      expect tasks.map_index(2, i => callers[i].post_call(steps[i]).status()) == [200, 200]
      expect offers_at(birch) == [(120.00, 10)] or offers_at(birch) == [(150.00, 10)]
      birch.editor.send(Server.desk.pass(first_offer(birch.editor), ""))
      expect offers_at(cedar) == [(120.00, 10)]
    })
  })
}
