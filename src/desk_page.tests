// An editor's desk, through the page.
import calls { Seen }
import test_tabs { BrowserTab, css }
import server/scenarios { becomes_true, day, move_clock, wait }
import ../share/batch { some_turn_has_ended }
import ./desk
import ./journey { Terms, turn_has_ended }
import ./line_up
import ./main { play }
import ./people { invited }
import ./studio {
  Cake, Cast, cake, cast, details, drafted, drafts, first_offer, house, numbered, offers_titled,
  priced, send_batch, sent_out, skip_days, titles_at, turns_shown,
}
import ./tracking
import ./verses { Details }

test "the desk lists what's on offer now, with the soonest deadline first"
    with scenarios, test_tabs {
  play(() => {
    ((ann, _), alder, birch) = (invited("ann"), house("Alder"), house("Birch"))
    tab = alder.editor.open_tab("/")
    expect tab.is_visible("On offer to Alder") and tab.is_visible("Nothing to read just now")

    hurried = Details {
      ..details("Cake"),
      terms: Terms { price: 1_200.50, days: 2, extra_days: 1 },
    }

    _ = sent_out(ann, details("Candles"), [alder.id])
    _ = sent_out(ann, hurried, [alder.id])
    _ = sent_out(ann, details("Not yet"), [birch.id, alder.id])
    skip_days(1)
    expect tab.texts(css(".offer blockquote")) == ["The words of Cake", "The words of Candles"]
    expect tab.texts(css(".offer .primary")) == ["Buy for $1,200.50", "Buy for $150.00"]
    expect tab.texts(css(".time-left")) == ["23 hours left", "8 days, 23 hours left"]
    expect tab.texts(css(".offer figcaption")) == ["by ann", "by ann"]
    expect tab.attribute(css(".offer:last-child .track > span"), "style") == "width: 89%;"
    expect tab.texts(css(".urgent")) == ["23 hours left"]

    skip_days(9)
    expect tab.texts(css(".offer h2")) == ["Not yet"]
  })
}

test "an editor extends and then passes, and the next one buys" with scenarios, test_tabs {
  play(() => {
    ((ann, _), alder, birch) = (invited("ann"), house("Alder"), house("Birch"))
    id = sent_out(ann, details("Candles"), [alder.id, birch.id])
    (first, second) = (alder.editor.open_tab("/"), birch.editor.open_tab("/"))
    first.click("Extend 3 days")
    expect first.has_text(css("dialog"), "You'll have until Mar 14, 2027")
    first.click("Extend it")
    expect first.has_text(css(".until"), "Yours until Mar 14")
      and not first.is_visible("Extend 3 days")
    expect first.has_text(css(".until"), "Extended")

    skip_days(12)
    expect second.count(css(".offer")) == 0
    first.click("Pass")
    first.type("A note for the writer, if you like", "Too sweet for us")
    first.click("Pass on it")
    expect first.is_visible("You've passed, and the verse has left your desk.")
    expect first.count(css(".offer")) == 0
    expect becomes_true(3s, () => second.has_text(css(".until"), "Yours until Mar 23"))

    wait(1s)
    second.click("Buy for $150.00")
    second.click("Buy it")
    expect second.is_visible("“Candles” is yours. It's with your purchases.")

    writer = ann.open_tab("/verses/{id}")
    expect turns_shown(writer) == ["Alder: Passed on Mar 13", "Birch: Bought it on Mar 13"]
    expect writer.is_visible("Sold to Birch") and writer.is_visible("Too sweet for us")
    expect writer.is_visible("They bought it for $150.00.")
    expect writer.texts(css(".stop small")).map(it => it.ends_with("Extended")) == [true, false]
    expect writer.count(css("main button, main a")) == 0
    expect ann.send(Server.line_up.add(id, alder.id)) fails e and e.message.contains("been sold")
    expect ann.send(Server.verses.to_edit(id)) fails e and e.message.contains("been sold")
  })
}

test "a pass takes a note of 500 characters, and no more" with scenarios, test_tabs {
  play(() => {
    Cake { id, ann, alder, .. } = cake()
    tab = alder.editor.open_tab("/")
    tab.click("Pass")
    tab.type("A note for the writer, if you like", "é".repeat(501))
    tab.click("Pass on it")
    expect tab.is_visible("Keep the note to 500 characters.")
    expect tab.texts(css(".offer figure h2")) == ["Cake"] and titles_at(alder) == ["Cake"]

    tab.type("A note for the writer, if you like", "é".repeat(500))
    tab.click("Pass on it")
    expect ann.send(Server.tracking.one(id)).stops[0].note == "é".repeat(500)
  })
}

test "Buy on an old screen is refused, and the editor is told why" with scenarios, test_tabs {
  play(() => {
    ((ann, _), alder, birch) = (invited("ann"), house("Alder"), house("Birch"))
    id = sent_out(ann, details("Candles"), [alder.id, birch.id])
    move_clock(day * 10 - 10s)
    tab = alder.editor.open_tab("/")
    tab.click("Buy for $150.00")
    tab.set_network(:offline)

    // Either a colleague has passed, or the deadline comes while the purchase is on its way.
    has_passed = each(true, false)
    if has_passed {
      alder.editor.send(Server.desk.pass(first_offer(alder.editor), ""))
    }

    tab.click("Buy it")
    if not has_passed { wait(15s) }
    tab.set_network(:ok)
    expect becomes_true(20s, () => tab.has_text(css("body"), turn_has_ended))
    expect becomes_true(20s, () => tab.count(css(".offer")) == 0)
    expect tab.has_text(css("body"), turn_has_ended) and not tab.screen().contains("is yours")
    expect ann.send(Server.tracking.one(id)).status is :on_offer
  })
}

test "a question that's left open goes with the verse when the turn ends"
    with scenarios, test_tabs {
  play(() => {
    ((ann, _), alder) = (invited("ann"), house("Alder"))
    _ = sent_out(ann, details("Candles"), [alder.id])
    tab = alder.editor.open_tab("/")
    tab.click(each("Buy for $150.00", "Pass", "Extend 3 days"))
    skip_days(10)
    expect tab.count(css("dialog, .offer")) == 0
    expect not tab.screen().contains("Candles")
  })
}

test "a question that's left open in a background tab isn't asked about a later turn"
    with scenarios, test_tabs {
  play(() => {
    ((ann, _), alder) = (invited("ann"), house("Alder"))
    id = sent_out(ann, details("Candles"), [alder.id])
    tab = alder.editor.open_tab("/")
    tab.click(each("Pass", "Buy for $150.00", "Extend 3 days"))
    tab.hide()
    skip_days(10)
    ann.send(Server.line_up.add(id, alder.id))
    ann.send(Server.line_up.send_out(Seen.of(ann.send(Server.tracking.one(id)).plan)))
    tab.show()
    expect becomes_true(3s, () => tab.count(css(".offer")) == 1)
    expect tab.count(css("dialog")) == 0

    wait(1s)
    tab.click("Buy for $150.00")
    tab.click("Buy it")
    expect ann.send(Server.tracking.one(id)).status is :sold
  })
}

test "a purchase whose reply is lost is still reported as made" with scenarios, test_tabs {
  play(() => {
    ((ann, _), alder) = (invited("ann"), house("Alder"))
    id = sent_out(ann, details("Candles"), [alder.id])
    tab = alder.editor.open_tab("/")
    tab.click("Buy for $150.00")
    tab.set_network(each(:lost_request(1), :lost_reply(1)))
    tab.click("Buy it")
    expect becomes_true(20s, () => tab.screen().contains("“Candles” is yours"))
    expect ann.send(Server.tracking.one(id)).status is :sold
  })
}

// ## Passing on several

const note_for_each = "A note to go with each, if you like"

fn ticked(tab: BrowserTab) -> List<Text> { tab.texts(css(".offer:has(:checked) figure h2")) }

test "an editor ticks offers, reads their titles and passes on them with one note"
    with scenarios, test_tabs {
  play(() => {
    Cast { ann, alder, birch, usual, .. } = cast()
    ids = drafts(ann, ["A", "B", "C"])
    send_batch(ann, usual, ids)
    tab = alder.editor.open_tab("/")
    expect tab.is_disabled("Pass on several…")
    tab.click("Tick all")
    tab.click("Tick B")
    tab.click("Pass on 2 verses…")
    expect tab.texts(css("dialog li")) == ["A", "C"]
    tab.type(note_for_each, "Not this season")

    // Neither a colleague's extension nor a spell in a background tab gets in the way.
    alder.editor.send(Server.desk.extend(first_offer(alder.editor)))
    tab.hide()
    wait(10m)
    tab.show()
    expect becomes_true(3s, () => tab.texts(css("dialog li")) == ["C", "A"])
    tab.set_network(each(:ok, :lost_request(1), :lost_reply(1)))
    tab.click("Pass on them")
    expect becomes_true(20s, () => tab.is_visible("You've passed on 2 verses."))
    expect tab.texts(css(".offer h2")) == ["B"] and titles_at(birch) == ["A", "C"]
    expect ids.map(id => ann.send(Server.tracking.one(id)).stops[0].note)
      == ["Not this season", "", "Not this season"]
  })
}

test "one press ticks the first 50 offers" with scenarios, test_tabs {
  play(() => {
    Cast { ann, alder, usual, .. } = cast()
    ids = drafts(ann, numbered(51))
    send_batch(ann, usual, ids[..50])
    send_batch(ann, usual, ids[50..])
    tab = alder.editor.open_tab("/")
    tab.click("Tick all")
    expect tab.is_disabled("Tick Verse 51")
    tab.click("Pass on 50 verses…")
    tab.click("Pass on them")
    expect titles_at(alder) == ["Verse 51"]
  })
}

test "passing on several is refused if one has gone since they were listed"
    with scenarios, test_tabs {
  (is_bought, has_caught_up) = (each(true, false), each(true, false))
  play(() => {
    Cast { ann, alder, birch, usual, .. } = cast()
    send_batch(
      ann,
      usual,
      drafts(ann, ["A", "B"]) + [drafted(ann, priced("Cake", 5.00, days: 5), []).id],
    )
    move_clock(day * 5 - 30s)
    tab = alder.editor.open_tab("/")
    tab.click("Tick all")
    tab.click("Pass on 3 verses…")
    if not has_caught_up { tab.set_network(:offline) }
    if is_bought {
      alder.editor.send(Server.desk.buy(Seen.of(offers_titled(alder.editor, ["Cake"])[0])))
    }

    wait(35s)
    expect not tab.screen().contains("Cake")
    tab.click("Pass on them")
    tab.set_network(:ok)
    wait(20s)
    expect tab.has_text(css("dialog"), some_turn_has_ended)
    expect titles_at(alder) == ["A", "B"]
      and titles_at(birch) == if is_bought { [] } else { ["Cake"] }
    expect ticked(tab) == ["A", "B"] and tab.texts(css("dialog li")) == ["A", "B"]

    tab.click("Pass on them")
    expect titles_at(alder).is_empty()
  })
}

test "a tick doesn't carry over to a second look" with scenarios, test_tabs {
  play(() => {
    ((ann, _), alder) = (invited("ann"), house("Alder"))
    id = sent_out(ann, details("Candles"), [alder.id])
    tab = alder.editor.open_tab("/")
    tab.click("Tick all")
    tab.click("Pass on 1 verse…")
    tab.hide()
    skip_days(10)
    ann.send(Server.line_up.add(id, alder.id))
    ann.send(Server.line_up.send_out(Seen.of(ann.send(Server.tracking.one(id)).plan)))
    tab.show()
    expect becomes_true(3s, () => tab.count(css(".offer")) == 1) and ticked(tab).is_empty()
    tab.click("Tick all")
    expect tab.count(css("dialog")) == 0
  })
}

// ## A desk that has lost touch with the server

const out_of_touch = "Checking what's still on offer"

test "an offline desk drops a verse at its deadline, and not before" with scenarios, test_tabs {
  play(() => {
    ((ann, _), alder, birch) = (invited("ann"), house("Alder"), house("Birch"))
    _ = sent_out(ann, details("Candles"), [alder.id, birch.id])
    _ = sent_out(ann, priced("Cake", 5.00, days: 11), [alder.id])
    move_clock(day * 10 - 40s)
    tab = alder.editor.open_tab("/")
    tab.set_network(:offline)
    tab.click(
      css(".offer:first-child button", text: each("Buy for $150.00", "Pass", "Extend 3 days"))
    )
    wait(37s)
    expect tab.texts(css(".offer blockquote")) == ["The words of Candles", "The words of Cake"]
    wait(3s)
    expect first_offer(birch.editor).value.title == "Candles"
    expect tab.texts(css(".offer blockquote")) == ["The words of Cake"]
    expect tab.count(css("dialog")) == 0 and not tab.screen().contains("Candles")
  })
}

test "an offline desk soon hides its verses, since a colleague may have passed"
    with scenarios, test_tabs {
  play(() => {
    ((ann, _), alder, birch) = (invited("ann"), house("Alder"), house("Birch"))
    _ = sent_out(ann, details("Candles"), [alder.id, birch.id])
    _ = sent_out(ann, details("Cake"), [alder.id])
    tab = alder.editor.open_tab("/")
    tab.set_network(:offline)
    alder.editor.send(Server.desk.pass(first_offer(alder.editor), ""))
    move_clock(each(0h, -1h))
    wait(2m)
    expect tab.is_visible(out_of_touch) and not tab.screen().contains("The words of")
    expect not tab.is_visible("Nothing to read just now")

    // Coming back to the screen doesn't start the count again.
    tab.click("Purchases")
    wait(1m)
    tab.back()
    expect not tab.screen().contains("The words of")

    tab.set_network(:ok)
    tab.visit("/")
    expect becomes_true(1m, () => tab.texts(css(".offer h2")) == ["Cake"])
  })
}

test "a desk comes back by itself when the network does" with scenarios, test_tabs {
  play(() => {
    ((ann, _), alder) = (invited("ann"), house("Alder"))
    _ = sent_out(ann, details("Candles"), [alder.id])
    tab = alder.editor.open_tab("/")
    tab.set_network(:offline)
    wait(1h)
    expect tab.count(css(".offer")) == 0
    tab.set_network(:ok)
    expect becomes_true(1m, () => tab.count(css(".offer")) == 1)
    expect not tab.is_visible(out_of_touch)
  })
}

test "a desk that's online shows a verse without a break, to the end of the turn"
    with scenarios, test_tabs {
  play(() => {
    ((ann, _), alder) = (invited("ann"), house("Alder"))
    _ = sent_out(ann, details("Candles"), [alder.id])
    move_clock(day * 10 - 6m)
    tab = alder.editor.open_tab("/")

    // The question would be withdrawn if the verse were hidden even for a moment.
    tab.click("Buy for $150.00")
    wait(6m - 3s)
    tab.click("Buy it")
    expect tab.screen().contains("“Candles” is yours")
  })
}

test "a half-written note outlasts a spell in a background tab" with scenarios, test_tabs {
  play(() => {
    ((ann, _), alder) = (invited("ann"), house("Alder"))
    id = sent_out(ann, details("Candles"), [alder.id])
    tab = alder.editor.open_tab("/")
    tab.click("Pass")
    tab.type("A note for the writer, if you like", "Too sweet")
    tab.hide()
    wait(10m)
    tab.show()
    expect becomes_true(3s, () => tab.is_visible("Pass on it"))
    tab.click("Pass on it")
    expect ann.send(Server.tracking.one(id)).stops[0].note == "Too sweet"
  })
}

// Moving the date lets no time pass on the monotonic clock, which is how a sleep can look.
test "a device that wakes up offline doesn't show a verse whose turn has ended"
    with scenarios, test_tabs {
  play(() => {
    ((ann, _), alder, birch) = (invited("ann"), house("Alder"), house("Birch"))
    _ = sent_out(ann, details("Candles"), [alder.id, birch.id])
    tab = alder.editor.open_tab("/")
    tab.set_network(:offline)
    move_clock(day * 10 + 1h)
    wait(1s)
    expect tab.is_visible(out_of_touch) and not tab.screen().contains("Candles")
  })
}
