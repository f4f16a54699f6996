import calls
import tasks
import server/scenarios { TestClient, anonymous, day, kill, move_clock, start, wait }
import ./account { joined, signed_in }
import ./journey { turn_has_ended }
import ./line_up
import ./main { play }
import ./people { invited }
import ./studio {
  Cast, House, after_mail, cast, change_post, details, drafted, drafts, editor_at, first_offer,
  house, mail_since, numbered, offers_titled, passing, priced, send_batch, sent_out, skip_days,
  titles_at,
}
import ./tracking { Outcome }

fn offer_counts(houses: [House]) -> List<Int> {
  houses.map(it => it.editor.send(Server.desk.offers()).offers.size)
}

fn outcomes(writer: TestClient, id: Str) -> List<Outcome> {
  writer.send(Server.tracking.one(id)).stops.map(stop => stop.outcome)
}

test "a verse is on one desk at a time, from before it's sent until it's back" with scenarios {
  play(() => {
    ((ann, _), houses) = (invited("ann"), [house("Alder"), house("Birch"), house("Cedar")])
    plan = drafted(ann, details("Candles"), houses.map(it => it.id))
    expect offer_counts(houses) == [0, 0, 0]
    ann.send(Server.line_up.send_out(Seen.of(plan)))
    wait(day * 10 - 5s)
    expect offer_counts(houses) == [1, 0, 0]
    wait(5s)
    expect offer_counts(houses) == [0, 1, 0]
    houses[1].editor.send(Server.desk.pass(first_offer(houses[1].editor), ""))
    expect offer_counts(houses) == [0, 0, 1]
    wait(day * 10)
    expect offer_counts(houses) == [0, 0, 0]
  })
}

test "no decision is taken once the turn has run out or been passed on" with scenarios {
  play(() => {
    ((ann, _), alder, birch) = (invited("ann"), house("Alder"), house("Birch"))
    id = sent_out(ann, details("Candles"), [alder.id, birch.id])
    seen = first_offer(alder.editor)
    if each(true, false) { wait(day * 10) } else { alder.editor.send(Server.desk.pass(seen, "")) }
    for call in [Server.desk.buy(seen), Server.desk.pass(seen, ""), Server.desk.extend(seen)] {
      expect alder.editor.send(call) fails e and e.message == turn_has_ended
    }

    expect outcomes(ann, id)[1] is :reading
  })
}

test "a screen from an earlier turn can't buy in a later one" with scenarios {
  play(() => {
    ((ann, _), alder) = (invited("ann"), house("Alder"))
    id = sent_out(ann, details("Candles"), [alder.id])
    seen = first_offer(alder.editor)
    wait(day * 11)
    ann.send(Server.line_up.add(id, alder.id))
    ann.send(Server.line_up.send_out(Seen.of(ann.send(Server.tracking.one(id)).plan)))
    expect alder.editor.send(Server.desk.buy(seen)) fails e and e.message.contains("has ended")
    alder.editor.send(Server.desk.buy(first_offer(alder.editor)))
  })
}

test "an old screen can't decide a later turn that starts at the same moment" with scenarios {
  play(() => {
    ((ann, _), alder, birch) = (invited("ann"), house("Alder"), house("Birch"))
    id = sent_out(ann, details("Candles"), [alder.id, birch.id])
    seen = first_offer(alder.editor)
    move_clock(-1h)
    alder.editor.send(Server.desk.pass(seen, ""))
    ann.send(Server.line_up.add(id, alder.id))
    birch.editor.send(Server.desk.pass(first_offer(birch.editor), ""))
    expect first_offer(alder.editor).value.starts == seen.value.starts

    for call in [Server.desk.buy(seen), Server.desk.pass(seen, ""), Server.desk.extend(seen)] {
      expect alder.editor.send(call) fails e and e.message.contains("has ended")
    }

    alder.editor.send(Server.desk.buy(first_offer(alder.editor)))
  })
}

test "only the publisher whose turn it is can decide" with scenarios {
  play(() => {
    ((ann, _), alder, birch) = (invited("ann"), house("Alder"), house("Birch"))
    id = sent_out(ann, details("Candles"), [alder.id, birch.id])
    seen = first_offer(alder.editor)
    for other in [birch.editor, copy ann, signed_in("admin"), joined("cy"), anonymous()] {
      for call in [Server.desk.buy(seen), Server.desk.pass(seen, ""), Server.desk.extend(seen)] {
        expect other.send(call) fails e and e.kind is :not_found | :forbidden | :signed_out
      }
    }

    expect outcomes(ann, id) == [:reading, :waiting]
    expect alder.editor.send(Server.tracking.one(id)) fails e and e.kind is :forbidden
  })
}

test "an editor who moves to another publisher leaves the old desk behind" with scenarios {
  play(() => {
    ((ann, _), alder, birch) = (invited("ann"), house("Alder"), house("Birch"))
    (al, al_id) = invited("al", :editor, alder.id)
    _ = sent_out(ann, details("Candles"), [alder.id, birch.id])
    seen = first_offer(al)
    change_post(al_id, editor_at(alder.id), editor_at(birch.id))
    expect al.send(Server.desk.offers()).offers.is_empty()
    expect al.send(Server.desk.buy(seen)) fails e and e.kind is :not_found
  })
}

// ## Passing on several

test "verses that are passed on together each start their next turn at once, and get the note"
    with scenarios {
  play(() => {
    Cast { ann, alder, birch, usual, .. } = cast()
    titles = numbered(12)
    ids = drafts(ann, titles)
    send_batch(ann, usual, ids)
    skip_days(2)
    seen = offers_titled(alder.editor, titles)
    for offer in seen[..2] { alder.editor.send(Server.desk.buy(Seen.of(offer))) }
    alder.editor.send(Server.desk.extend(Seen.of(seen[2])))
    alder.editor.send(passing(seen[3..], "Not this season"))
    expect titles_at(alder) == ["Verse 3"] and titles_at(birch) == titles[3..].sorted()

    passed_at = ann.send(Server.tracking.one(ids[3])).stops[0].ends
    expect "{passed_at}".starts_with("2027-03-03")
    expect birch.editor.send(Server.desk.offers()).offers.all(it => it.ends == passed_at + day * 10)
    expect not birch.editor.post_call(Server.desk.offers()).contains("season")
    expect ids.map(id => ann.send(Server.tracking.one(id)).stops[0].note)
      == List.filled(3, Text("")) + List.filled(9, Text("Not this season"))

    skip_days(10)
    expect titles_at(birch).is_empty()
    skip_days(1)
    expect titles_at(birch) == ["Verse 3"]
  })
}

type TurnEnd = bought | passed | ran_out | returned

test "none is passed on if one of the turns has ended, even if that verse is back" with scenarios {
  ending = each(TurnEnd.all)
  play(() => {
    Cast { ann, alder, birch, usual, .. } = cast()
    ids = drafts(ann, ["A", "B"]) + [drafted(ann, priced("C", 5.00, days: 5), []).id]
    send_batch(ann, usual, ids)
    (seen, colleague) =
      (offers_titled(alder.editor, ["A", "B", "C"]), invited("al", :editor, alder.id).0)
    match ending {
      :bought => colleague.send(Server.desk.buy(Seen.of(seen[2])))
      :passed | :returned => colleague.send(passing(seen[2..]))
      :ran_out => skip_days(5)
    }

    if ending is :returned {
      ann.send(Server.line_up.add(ids[2], alder.id))
      ann.send(Server.line_up.move(ids[2], alder.id, usual.line_up.publisher_ids[2]))
      birch.editor.send(Server.desk.pass(first_offer(birch.editor), ""))
    }

    since = after_mail()
    expect alder.editor.send(passing(seen)) fails e and e.message == some_turn_has_ended
    expect mail_since(since).is_empty()
    expect titles_at(alder) == if ending is :returned { ["A", "B", "C"] } else { ["A", "B"] }
    expect titles_at(birch) == if ending is :passed | :ran_out { ["C"] } else { [] }
  })
}

test "from 1 to 50 offers are passed on together, each once, and only by their publisher"
    with scenarios {
  play(() => {
    Cast { ann, alder, birch, usual, .. } = cast()
    ids = drafts(ann, numbered(51))
    send_batch(ann, usual, ids[..50])
    send_batch(ann, usual, ids[50..])
    seen = offers_titled(alder.editor, numbered(51))
    for offers in [[], copy seen, [seen[0], seen[1], seen[0]]] {
      expect alder.editor.send(passing(offers)) fails e and e.kind is :invalid
    }

    for other in [copy birch.editor, copy ann, signed_in("admin"), joined("cy"), anonymous()] {
      expect other.send(passing(seen[..2])) fails e
        and e.kind is :not_found | :forbidden | :signed_out
    }

    alder.editor.send(Server.desk.extend(Seen.of(seen[0])))
    alder.editor.send(passing(seen[..50]))
    expect offer_counts([alder, birch]) == [1, 50]
  })
}

// ## At the same time, and when things break

test "when colleagues decide at once, one decision stands and there's one extension"
    with scenarios {
  play(() => {
    ((ann, _), alder, birch) = (invited("ann"), house("Alder"), house("Birch"))
    editors = [copy alder.editor, invited("al", :editor, alder.id).0]
    id = sent_out(ann, details("Candles"), [alder.id, birch.id])
    seen = first_offer(alder.editor)
    simulate(only: [], () => {
      extending = tasks.map_index(2, i => editors[i].post_call(Server.desk.extend(seen)).status())
      expect extending.sorted() == [200, 400]

      decisions = [Server.desk.buy(seen), Server.desk.pass(seen, "")]
      statuses = tasks.map_index(2, i => editors[i].post_call(decisions[i]).status())
      expect (statuses == [200, 400] and outcomes(ann, id) == [:bought])
        or (statuses == [404, 200] and outcomes(ann, id) == [:passed, :reading])
    })
  })
}

test "a pass moves a verse on by one publisher, even if the server crashes" with scenarios {
  play(() => {
    ((ann, _), alder, birch) = (invited("ann"), house("Alder"), house("Birch"))
    id = sent_out(ann, details("Candles"), [alder.id, birch.id])
    passing = Server.desk.pass(first_offer(alder.editor), "")
    same_call = alder.editor.with_header("idempotency-key", "the-pass")
    _ = simulate(() => same_call.post_call(passing))
    same_call.send(passing)
    expect outcomes(ann, id) == [:passed, :reading]
  })
}

test "when one colleague buys a verse as another passes on several, just one of them succeeds"
    with scenarios {
  play(() => {
    Cast { ann, alder, birch, usual, .. } = cast()
    editors = [copy alder.editor, invited("al", :editor, alder.id).0]
    send_batch(ann, usual, drafts(ann, ["A", "B", "C"]))
    seen = offers_titled(alder.editor, ["A", "B", "C"])
    decisions = [Server.desk.buy(Seen.of(seen[1])), passing(seen)]
    simulate(only: [], () => {
      statuses = tasks.map_index(2, i => editors[i].post_call(decisions[i]).status())
      counts = offer_counts([copy alder, copy birch])
      expect (statuses == [200, 404] and counts == [2, 0])
        or (statuses == [404, 200] and counts == [0, 3])
    })
  })
}

test "several verses are passed on whole and once, even if the server crashes" with scenarios {
  play(() => {
    Cast { ann, alder, birch, usual, .. } = cast()
    send_batch(ann, usual, drafts(ann, ["A", "B", "C"]))
    call = passing(offers_titled(alder.editor, ["A", "B", "C"]))
    same_call = alder.editor.with_header("idempotency-key", "the-pass")
    _ = simulate(() => same_call.post_call(call))
    expect titles_at(birch).size is 0 | 3
    same_call.send(call)
    expect offer_counts([alder, birch]) == [0, 3]
  })
}

test "turns go on while the server is down" with scenarios {
  play(() => {
    ((ann, _), houses) = (invited("ann"), [house("Alder"), house("Birch"), house("Cedar")])
    _ = sent_out(ann, details("Candles"), houses.map(it => it.id))
    began = first_offer(houses[0].editor).value.starts
    houses[0].editor.send(Server.desk.extend(first_offer(houses[0].editor)))
    kill()
    skip_days(24)
    start([])
    expect offer_counts(houses) == [0, 0, 1]
    expect houses[2].editor.send(Server.desk.offers()).offers[0].ends == began + day * 33
  })
}
