import calls { Edit }
import server/scenarios { day, wait }
import ./account { signed_in }
import ./main { play }
import ./people { invited }
import ./publishers { Profile, add_publisher }
import ./studio { details, drafted, sent_out }
import ./verses { Details }

test "a verse isn't sent out to nobody, twice, or from a screen that's behind" with scenarios {
  play(() => {
    ((ann, _), alder) = (invited("ann"), add_publisher("Alder"))
    empty = drafted(ann, details("Candles"), [])
    expect ann.send(Server.line_up.send_out(Seen.of(empty))) fails e
      and e.message == "Line up at least one publisher first."

    ann.send(Server.line_up.add(empty.id, alder))
    expect ann.send(Server.line_up.send_out(Seen.of(empty))) fails e
      and e.code == "changed_elsewhere"

    sending = Server.line_up.send_out(Seen.of(Plan { ..empty, waiting: [alder] }))
    ann.send(sending)
    expect ann.send(sending) fails e and e.message == "This verse is already out with a publisher."
  })
}

test "a publisher that's paused or made up can't be lined up" with scenarios {
  play(() => {
    ((ann, _), alder) = (invited("ann"), add_publisher("Alder"))
    open = Profile { name: "Alder", wants: "" }
    pausing = Server.publishers.update(alder, Edit.of(open, Profile { ..open, is_paused: true }))
    _ = signed_in("admin").send(pausing)
    expect drafted(ann, details("Candles"), [alder]) fails e
      and e.message == "Alder isn't taking new verses for now."
    expect drafted(ann, details("Candles"), ["nobody"]) fails e and e.kind is :invalid
  })
}

test "the same words can't be out under two titles" with scenarios {
  play(() => {
    ((ann, _), alder, birch) = (invited("ann"), add_publisher("Alder"), add_publisher("Birch"))
    _ = sent_out(ann, details("Candles"), [alder])
    twin = drafted(ann, Details { ..details("Cake"), text: " the words\nof CANDLES" }, [birch])
    expect ann.send(Server.line_up.send_out(Seen.of(twin))) fails e
      and e.message == "“Candles” has the same words, and is already out or sold."
    wait(day * 10)
    ann.send(Server.line_up.send_out(Seen.of(twin)))
  })
}
