import test_tabs { css }
import server/scenarios { becomes_true, day, move_clock, wait }
import ./account { signed_in }
import ./desk
import ./main { play }
import ./people { invited }
import ./studio {
  Cake, add_publisher, after_mail, cake, details, drafted, first_offer, house, one_back, pause,
  sent_out, skip_days, subjects, titles_at, turns_shown,
}
import ./verses
import ./tracking

test "a verse isn't sent out to nobody, twice, or from a screen that's behind" with scenarios {
  play(() => {
    ((ann, _), alder) = (invited("ann"), add_publisher("Alder"))
    empty = drafted(ann, details("Candles"), [])
    expect ann.send(Server.line_up.send_out(Seen.of(empty))) fails e
      and e.message == "Line up at least one publisher first."

    ann.send(Server.line_up.add(empty.id, alder))
    expect ann.send(Server.line_up.send_out(Seen.of(empty))) fails e
      and e.code == "changed_elsewhere"

    sending = Server.line_up.send_out(Seen.of(Plan { ..empty, waiting: [alder] }))
    ann.send(sending)
    expect ann.send(sending) fails e and e.message == "This verse is already out with a publisher."
  })
}

test "a publisher that's paused or made up can't be lined up" with scenarios, test_tabs {
  play(() => {
    ((ann, _), alder) = (invited("ann"), add_publisher("Alder"))
    pause(alder, "Alder")
    expect drafted(ann, details("Candles"), [alder]) fails e
      and e.message == "Alder isn't taking new verses for now."
    expect drafted(ann, details("Candles"), ["nobody"]) fails e and e.kind is :invalid
    tab = ann.open_tab("/verses/{drafted(ann, details("Candles"), []).id}")
    expect tab.is_visible("Next in line") and not tab.is_visible("Line up Alder")
  })
}

// ## Through the page

test "a writer lines up publishers, reorders them and sends the verse out"
    with scenarios, test_tabs {
  play(() => {
    for name in ["Alder", "Birch", "Cedar", "Dogwood"] { _ = add_publisher(name) }
    (ann, _) = invited("ann")
    tab = ann.open_tab("/verses/{drafted(ann, details("Candles"), []).id}")
    for name in ["Cedar", "Dogwood", "Alder", "Birch"] { tab.click("Line up {name}") }
    tab.click("Remove Dogwood")
    expect tab.texts(css(".candidates button")) == ["Dogwood (no editors yet)"]
    tab.set_network(:late_request(1s))
    tab.press_in("Move Alder", "space")
    tab.press("up")
    tab.press("space")
    expect tab.texts(css(".stop strong")) == ["Alder", "Cedar", "Birch"]
    wait(2s)
    expect turns_shown(tab)
      == ["Alder: Mar 1 to Mar 11", "Cedar: Mar 11 to Mar 21", "Birch: Mar 21 to Mar 31"]

    skip_days(1)
    tab.click("Send to Alder")
    expect tab.has_text(css("dialog"), "They'll have 10 days to buy it for $150.00.")
    tab.click("Send it out")
    expect turns_shown(tab)
      == ["Alder: Has it until Mar 12", "Cedar: Mar 12 to Mar 22", "Birch: Mar 22 to Apr 1"]
    expect tab.has_text(css(".summary"), "it runs out of buyers on Apr 1, 2027, 9:0")
    expect tab.has_text(css(".summary"), "could put it off until Apr 10, 2027")
    expect tab.is_visible("With Alder now") and tab.is_visible("9 days, 23 hours left")
    expect not tab.is_visible("Edit") and not tab.is_visible("Delete")
  })
}

test "an open screen follows the verse until it's back, and it can then go out again"
    with scenarios, test_tabs {
  play(() => {
    ((ann, _), alder, birch) = (invited("ann"), add_publisher("Alder"), add_publisher("Birch"))
    tab = ann.open_tab("/verses/{sent_out(ann, details("Candles"), [alder, birch])}")
    skip_days(17)
    expect tab.is_visible("With Birch now") and tab.is_visible("2 days, 23 hours left")
    expect turns_shown(tab) == ["Alder: Ran out of time on Mar 11", "Birch: Has it until Mar 21"]
    expect tab.attribute(css(".track > span"), "style") == "width: 29%;"

    skip_days(5)
    expect tab.has_text(css(".summary"), "It came back on Mar 21")
    expect tab.texts(css(".candidates button"))
      == ["Alder (has seen it) (no editors yet)", "Birch (has seen it) (no editors yet)"]
    tab.click("Line up Alder")
    tab.click("Send to Alder")
    tab.click("Send it out")
    expect turns_shown(tab)[2] == "Alder: Has it until Apr 2"
  })
}

test "a verse whose line-up is emptied stays with its publisher, and then comes back"
    with scenarios, test_tabs {
  play(() => {
    Cake { id, ann, alder, .. } = cake()
    (since, tab) = (after_mail(), ann.open_tab("/verses/{id}"))
    tab.click("Remove Cedar")
    tab.click("Remove Birch")
    expect tab.has_text(css(".summary"), "it runs out of buyers on Mar 11, 2027")
    expect tab.has_text(css(".summary"), "could put it off until Mar 14, 2027")
    expect tab.is_visible(
      "Nobody is waiting, so the verse comes back to you if this turn ends with no sale."
    )

    move_clock(day * 10 - 1m)
    expect titles_at(alder) == ["Cake"]
    wait(1m)
    expect titles_at(alder).is_empty() and tab.texts(css(".summary h2")) == ["Out of buyers"]
    expect subjects(since, ["ann", "birch", "cedar"]) == [[one_back], [], []]
  })
}

test "the last publisher's extension leaves no later date to mention" with scenarios, test_tabs {
  play(() => {
    ((ann, _), alder) = (invited("ann"), house("Alder"))
    id = sent_out(ann, details("Candles"), [alder.id])
    alder.editor.send(Server.desk.extend(first_offer(alder.editor)))
    summary = ann.open_tab("/verses/{id}").texts(css(".summary p"))[0]
    expect summary.contains("on Mar 14, 2027") and summary.ends_with("A pass brings that forward.")
  })
}

test "a publisher whose turn has begun can't be removed from an old screen"
    with scenarios, test_tabs {
  play(() => {
    ((ann, _), alder, birch) = (invited("ann"), add_publisher("Alder"), add_publisher("Birch"))
    id = sent_out(ann, details("Candles"), [alder, birch])
    wait(day * 10 - 10s)
    tab = ann.open_tab("/verses/{id}")
    tab.set_network(:offline)
    wait(15s)
    tab.click("Remove Birch")
    tab.set_network(:ok)
    expect becomes_true(20s, () => tab.has_text(css("body"), "turn has already begun"))
    expect ann.send(Server.tracking.one(id)).stops[1].outcome is :reading
  })
}

test "an admin sees another's line-up, with nothing to press" with scenarios, test_tabs {
  play(() => {
    id = drafted(invited("ann").0, details("Candles"), [add_publisher("Alder")]).id
    tab = signed_in("admin").open_tab("/verses/{id}")
    expect turns_shown(tab) == ["Alder: Mar 1 to Mar 11"]
    expect tab.count(css("main button, main a")) == 0
  })
}
