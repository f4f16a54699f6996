import calls { Seen }
import server/scenarios { day, move_clock }
import ./desk
import ./journey { turn_has_ended }
import ./line_up
import ./main { play }
import ./people { invited }
import ./studio { details, first_offer, house, sent_out, skip_days }
import ./tracking

test "a turn that has run out stays over if the server's clock is set back" with scenarios {
  play(() => {
    ((ann, _), alder, birch) = (invited("ann"), house("Alder"), house("Birch"))
    _ = sent_out(ann, details("Candles"), [alder.id, birch.id])
    seen = first_offer(alder.editor)
    skip_days(10)
    skip_days(-1)
    expect alder.editor.send(Server.desk.buy(seen)) fails e and e.message == turn_has_ended
    birch.editor.send(Server.desk.buy(first_offer(birch.editor)))
  })
}

test "no decision is dated before its turn if the server's clock is set back" with scenarios {
  play(() => {
    ((ann, _), houses) = (invited("ann"), [house("Alder"), house("Birch"), house("Cedar")])
    id = sent_out(ann, details("Candles"), houses.map(it => it.id))
    houses[0].editor.send(Server.desk.pass(first_offer(houses[0].editor), ""))
    seen = first_offer(houses[1].editor)
    began = seen.value.starts
    move_clock(-1h)

    is_buying = each(true, false)
    houses[1].editor.send(
      if is_buying { Server.desk.buy(seen) } else { Server.desk.pass(seen, "") }
    )
    dates = ann.send(Server.tracking.one(id)).stops.map(stop => (stop.starts, stop.ends))
    expect dates[0].1 == began and dates[1] == (began, began)
    expect is_buying or dates[2] == (began, began + day * 10)
  })
}

test "a verse that's sent out again while the clock is behind gets a full turn after its last"
    with scenarios {
  play(() => {
    ((ann, _), alder, birch) = (invited("ann"), house("Alder"), house("Birch"))
    id = sent_out(ann, details("Candles"), [alder.id])
    skip_days(10)
    skip_days(-4)
    ann.send(Server.line_up.add(id, birch.id))
    before = ann.send(Server.tracking.one(id))
    ann.send(Server.line_up.send_out(Seen.of(before.plan)))

    came_back = before.stops[0].ends
    for stop in [copy before.stops[1], ann.send(Server.tracking.one(id)).stops[1]] {
      expect (stop.starts, stop.ends) == (came_back, came_back + day * 10)
    }

    // The clock is put right, and Birch is then in the last day of their ten.
    skip_days(4 + 9)
    birch.editor.send(Server.desk.buy(first_offer(birch.editor)))
  })
}
