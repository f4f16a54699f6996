import calls { Edit }
import tasks
import server/scenarios { TestClient, anonymous, day, kill, move_clock, start, wait }
import ./account { joined, signed_in }
import ./journey { turn_has_ended }
import ./line_up
import ./main { play }
import ./people { Post, invited }
import ./studio { House, details, drafted, house, sent_out, skip_days }
import ./tracking { Outcome }

// The first offer on this editor's desk, as their page would send it back.
pub fn first_offer(editor: TestClient) -> Seen<Offer> {
  Seen.of(editor.send(Server.desk.offers()).offers[0].offer)
}

fn offer_counts(houses: [House]) -> List<Int> {
  houses.map(it => it.editor.send(Server.desk.offers()).offers.size)
}

fn outcomes(writer: TestClient, id: Str) -> List<Outcome> {
  writer.send(Server.tracking.one(id)).stops.map(stop => stop.outcome)
}

test "a verse is on one desk at a time, from before it's sent until it's back" with scenarios {
  play(() => {
    ((ann, _), houses) = (invited("ann"), [house("Alder"), house("Birch"), house("Cedar")])
    plan = drafted(ann, details("Candles"), houses.map(it => it.id))
    expect offer_counts(houses) == [0, 0, 0]
    ann.send(Server.line_up.send_out(Seen.of(plan)))
    wait(day * 10 - 5s)
    expect offer_counts(houses) == [1, 0, 0]
    wait(5s)
    expect offer_counts(houses) == [0, 1, 0]
    houses[1].editor.send(Server.desk.pass(first_offer(houses[1].editor), ""))
    expect offer_counts(houses) == [0, 0, 1]
    wait(day * 10)
    expect offer_counts(houses) == [0, 0, 0]
  })
}

test "no decision is taken once the turn has run out or been passed on" with scenarios {
  play(() => {
    ((ann, _), alder, birch) = (invited("ann"), house("Alder"), house("Birch"))
    id = sent_out(ann, details("Candles"), [alder.id, birch.id])
    seen = first_offer(alder.editor)
    if each(true, false) { wait(day * 10) } else { alder.editor.send(Server.desk.pass(seen, "")) }
    for call in [Server.desk.buy(seen), Server.desk.pass(seen, ""), Server.desk.extend(seen)] {
      expect alder.editor.send(call) fails e and e.message == turn_has_ended
    }

    expect outcomes(ann, id)[1] is :reading
  })
}

test "a screen from an earlier turn can't buy in a later one" with scenarios {
  play(() => {
    ((ann, _), alder) = (invited("ann"), house("Alder"))
    id = sent_out(ann, details("Candles"), [alder.id])
    seen = first_offer(alder.editor)
    wait(day * 11)
    ann.send(Server.line_up.add(id, alder.id))
    ann.send(Server.line_up.send_out(Seen.of(ann.send(Server.tracking.one(id)).plan)))
    expect alder.editor.send(Server.desk.buy(seen)) fails e and e.message.contains("has ended")
    alder.editor.send(Server.desk.buy(first_offer(alder.editor)))
  })
}

test "an old screen can't decide a later turn that starts at the same moment" with scenarios {
  play(() => {
    ((ann, _), alder, birch) = (invited("ann"), house("Alder"), house("Birch"))
    id = sent_out(ann, details("Candles"), [alder.id, birch.id])
    seen = first_offer(alder.editor)
    move_clock(-1h)
    alder.editor.send(Server.desk.pass(seen, ""))
    ann.send(Server.line_up.add(id, alder.id))
    birch.editor.send(Server.desk.pass(first_offer(birch.editor), ""))
    expect first_offer(alder.editor).value.starts == seen.value.starts

    for call in [Server.desk.buy(seen), Server.desk.pass(seen, ""), Server.desk.extend(seen)] {
      expect alder.editor.send(call) fails e and e.message.contains("has ended")
    }

    alder.editor.send(Server.desk.buy(first_offer(alder.editor)))
  })
}

test "only the publisher whose turn it is can decide" with scenarios {
  play(() => {
    ((ann, _), alder, birch) = (invited("ann"), house("Alder"), house("Birch"))
    id = sent_out(ann, details("Candles"), [alder.id, birch.id])
    seen = first_offer(alder.editor)
    for other in [birch.editor, copy ann, signed_in("admin"), joined("cy"), anonymous()] {
      for call in [Server.desk.buy(seen), Server.desk.pass(seen, ""), Server.desk.extend(seen)] {
        expect other.send(call) fails e and e.kind is :not_found | :forbidden | :signed_out
      }
    }

    expect outcomes(ann, id) == [:reading, :waiting]
    expect alder.editor.send(Server.tracking.one(id)) fails e and e.kind is :forbidden
  })
}

test "an editor who moves to another publisher leaves the old desk behind" with scenarios {
  play(() => {
    ((ann, _), alder, birch) = (invited("ann"), house("Alder"), house("Birch"))
    (al, al_id) = invited("al", :editor, alder.id)
    _ = sent_out(ann, details("Candles"), [alder.id, birch.id])
    seen = first_offer(al)
    (at_alder, at_birch) = (
      Post { role: :editor, publisher_id: alder.id },
      Post { role: :editor, publisher_id: birch.id },
    )
    _ = signed_in("admin").send(Server.people.set_post(al_id, Edit.of(at_alder, at_birch)))
    expect al.send(Server.desk.offers()).offers.is_empty()
    expect al.send(Server.desk.buy(seen)) fails e and e.kind is :not_found
  })
}

// ## At the same time, and when things break

test "when colleagues decide at once, one decision stands and there's one extension"
    with scenarios {
  play(() => {
    ((ann, _), alder, birch) = (invited("ann"), house("Alder"), house("Birch"))
    editors = [copy alder.editor, invited("al", :editor, alder.id).0]
    id = sent_out(ann, details("Candles"), [alder.id, birch.id])
    seen = first_offer(alder.editor)
    simulate(only: [], () => {
      extending = tasks.map_index(2, i => editors[i].post_call(Server.desk.extend(seen)).status())
      expect extending.sorted() == [200, 400]

      decisions = [Server.desk.buy(seen), Server.desk.pass(seen, "")]
      statuses = tasks.map_index(2, i => editors[i].post_call(decisions[i]).status())
      expect (statuses == [200, 400] and outcomes(ann, id) == [:bought])
        or (statuses == [404, 200] and outcomes(ann, id) == [:passed, :reading])
    })
  })
}

test "a pass moves a verse on by one publisher, even if the server crashes" with scenarios {
  play(() => {
    ((ann, _), alder, birch) = (invited("ann"), house("Alder"), house("Birch"))
    id = sent_out(ann, details("Candles"), [alder.id, birch.id])
    passing = Server.desk.pass(first_offer(alder.editor), "")
    same_call = alder.editor.with_header("idempotency-key", "the-pass")
    _ = simulate(() => same_call.post_call(passing))
    same_call.send(passing)
    expect outcomes(ann, id) == [:passed, :reading]
  })
}

test "turns go on while the server is down" with scenarios {
  play(() => {
    ((ann, _), houses) = (invited("ann"), [house("Alder"), house("Birch"), house("Cedar")])
    _ = sent_out(ann, details("Candles"), houses.map(it => it.id))
    began = first_offer(houses[0].editor).value.starts
    houses[0].editor.send(Server.desk.extend(first_offer(houses[0].editor)))
    kill()
    skip_days(24)
    start([])
    expect offer_counts(houses) == [0, 0, 1]
    expect houses[2].editor.send(Server.desk.offers()).offers[0].ends == began + day * 33
  })
}
