// Sending a batch, through the page.
import calls { Edit, Seen }
import test_tabs { BrowserTab, css }
import server/scenarios { becomes_true, checkpoint, day, wait }
import ./account { signed_in }
import ./desk
import ./line_up
import ./main { play }
import ./people { invited }
import ./saved_line_ups
import ./studio {
  Cast, cast, details, drafted, drafts, first_offer, numbered, pause, preview_all, priced,
  rearrange, sent_out, skip_days, subjects, titles_at, waiting, worded,
}
import ./verses

fn ticked(tab: BrowserTab) -> List<Text> { tab.texts(css("tr:has(.tick :checked) .row-link")) }

test "a writer ticks verses, reads what each will do, and sends them" with scenarios, test_tabs {
  play(() => {
    Cast { ann, alder, birch, cedar, usual } = cast()
    _ = sent_out(ann, priced("D", 20.50), [alder.id])
    alder.editor.send(Server.desk.pass(first_offer(alder.editor), ""))
    _ = drafted(ann, priced("E", 7.00, days: 4), [])
    _ = drafts(ann, ["Unticked"])
    _ = sent_out(ann, details("Out"), [birch.id])
    pause(birch.id, "Birch")

    tab = ann.open_tab("/")
    expect tab.is_disabled("Send a batch…") and tab.count(css(".tick")) == 3
    for title in ["D", "Unticked", "E", "Unticked"] { tab.click("Tick {title}") }
    tab.click("Send 2 verses…")
    tab.type(css("dialog select"), usual.id)
    expect tab.texts(css(".previews .heading > *")) == ["D", "$20.50", "E", "$7.00"]
    expect tab.texts(css(".previews > :first-child .order li")) == ["Cedar"]
    expect tab.texts(css(".previews > :last-child .order li")) == ["Alder", "Cedar"]
    expect tab.texts(css(".previews small")) == [
      "Alder is left out: it has had a turn.",
      "Birch is left out: it's paused.",
      "10-day turns, running out on Mar 11, 2027.",
      "Birch is left out: it's paused.",
      "4-day turns, running out on Mar 9, 2027.",
    ]

    skip_days(1)
    expect tab.has_text(css(".previews"), "running out on Mar 12, 2027")
    tab.click("Send out 2 verses")
    expect tab.is_visible("You've sent out 2 verses.") and tab.count(css("dialog")) == 0
    expect [alder, cedar].map(titles_at) == [["E"], ["D"]] and ticked(tab).is_empty()
  })
}

test "one press ticks all that can be ticked among those shown, up to 50"
    with scenarios, test_tabs {
  play(() => {
    Cast { ann, alder, usual, .. } = cast()
    _ = drafts(ann, numbered(55) + ["Soup"])
    _ = sent_out(ann, details("Soup that's out"), [alder.id])
    tab = ann.open_tab("/")
    tab.type("Search", "soup")
    tab.click("Tick all")
    expect ticked(tab) == ["Soup"] and tab.is_disabled("Tick all")

    tab.type("Search", "verse")
    tab.click("Tick all")
    expect tab.is_visible("Send 26 verses…")
    tab.click("Next page")
    preview_all(tab, 50, usual.id)
    expect tab.is_disabled("Tick Verse 50") and not tab.is_disabled("Tick Verse 49")
    tab.click("Send out 50 verses")
    expect titles_at(alder) == (numbered(49) + ["Soup", "Soup that's out"]).sorted()
  })
}

test "an admin ticks only their own verses, and keeps the ticks while they save a line-up"
    with scenarios, test_tabs {
  play(() => {
    (Cast { ann, alder, .. }, admin) = (cast(), signed_in("admin"))
    _ = drafts(ann, ["Ann's"])
    tab = admin.open_tab("/")
    expect not tab.is_visible("Tick all")
    _ = drafts(admin, ["Mine"])
    wait(5s)
    tab.click("Tick all")
    tab.click("Clear")
    expect ticked(tab).is_empty()
    tab.click("Tick all")
    tab.click("Send 1 verse…")
    tab.click("Save a line-up")
    tab.click("New line-up")
    tab.type("Name", "Mine")
    tab.click("Line up Alder")
    tab.click("Save")

    tab.click("Verses")
    expect ticked(tab) == ["Mine"]
    tab.click("Send 1 verse…")
    expect tab.texts(css("dialog option")) == ["Choose one", "Mine"]
    tab.type(css("dialog select"), admin.send(Server.saved_line_ups.list())[0].id)
    tab.click("Send out 1 verse")
    expect titles_at(alder) == ["Mine"]
  })
}

test "a preview names each verse at fault, and the rest go once those are unticked"
    with scenarios, test_tabs {
  play(() => {
    Cast { ann, alder, usual, .. } = cast()
    _ = sent_out(ann, priced("Tired", 5.00, days: 1), usual.line_up.publisher_ids)
    skip_days(3)
    _ = drafted(ann, worded("Best", "You're the best, Mom."), [])
    _ = drafted(ann, worded("Mom", "You’re the best, Mom!"), [])
    _ = drafts(ann, ["Cake"])
    tab = ann.open_tab("/")
    preview_all(tab, 4, usual.id)
    expect tab.texts(css(".fault")) == [
      "“Tired” has no publisher left in this line-up.",
      "“Mom” has the same words as “Best”, which is in this batch too.",
    ]

    expect tab.is_disabled("Send out 4 verses")
    tab.click("Untick Mom")
    tab.click("Untick Tired")
    tab.click("Send out 2 verses")
    expect titles_at(alder) == ["Best", "Cake"]
  })
}

table Meanwhile | why: Str                                  | still_ticked: List<Text> {
  repriced      | "The words or terms for “B” have changed" | ["A", "B"]
  sent          | "“B” is already out with a publisher."    | ["A"]
  deleted       | "One of those verses has been deleted"    | ["A"]
  rearranged    | "The publishers for “A” have changed"     | ["A", "B"]
  paused        | "The publishers for “A” have changed"     | ["A", "B"]
}

test "an open preview is refused once it's out of date, and is then shown afresh"
    with scenarios, test_tabs {
  (change, has_caught_up) = (each(Meanwhile.all), each(true, false))
  play(() => {
    Cast { ann, alder, birch, cedar, usual } = cast()
    (_, b) = (drafts(ann, ["A"]), drafted(ann, details("B"), [birch.id]))
    tab = ann.open_tab("/")
    preview_all(tab, 2, usual.id)
    if not has_caught_up { tab.set_network(:offline) }
    match change {
      :repriced => _ = ann.send(Server.verses.update(b.id, Edit.of(b.details, priced("B", 9.00))))
      :sent => ann.send(Server.line_up.send_out(Seen.of(b)))
      :deleted => ann.send(Server.verses.delete(Seen.of(b)))
      :rearranged => rearrange(ann, usual, [cedar.id, alder.id, birch.id])
      :paused => pause(birch.id, "Birch")
    }

    wait(5s)
    tab.click("Send out 2 verses")
    tab.set_network(:ok)
    wait(20s)
    expect tab.has_text(css("dialog"), change.why) and ticked(tab) == change.still_ticked
    expect titles_at(alder).is_empty() and titles_at(cedar).is_empty()
    tab.click("Preview again")
    expect tab.texts(css(".previews strong")) == change.still_ticked
    expect tab.has_text(css(".previews"), "$9.00") == (change is :repriced)

    tab.click(css("dialog .primary"))
    expect titles_at(if change is :rearranged { cedar } else { alder }) == change.still_ticked
  })
}

test "a preview's fault goes when it's mended in another tab" with scenarios, test_tabs {
  play(() => {
    Cast { ann, alder, birch, usual, .. } = cast()
    _ = drafts(ann, ["A", "B"])
    rearrange(ann, usual, [alder.id])
    pause(alder.id, "Alder")
    tab = ann.open_tab("/")
    preview_all(tab, 2, usual.id)
    expect tab.count(css(".fault")) == 2
    rearrange(ann, ann.send(Server.saved_line_ups.list())[0], [birch.id])
    expect becomes_true(5s, () => tab.texts(css(".order li")) == ["Birch", "Birch"])
    expect not tab.is_disabled("Send out 2 verses")
  })
}

test "a batch whose reply is lost is sent and mailed once, and is reported as sent"
    with scenarios, test_tabs {
  play(() => {
    Cast { ann, alder, usual, .. } = cast()
    _ = (drafts(ann, ["A", "B"]), invited("al", :editor, alder.id))
    tab = ann.open_tab("/")
    preview_all(tab, 2, usual.id)
    wait(1h)
    since = checkpoint()
    tab.set_network(each(:ok, :lost_request(1), :lost_reply(1)))
    tab.click("Send out 2 verses")
    expect becomes_true(20s, () => tab.is_visible("You've sent out 2 verses."))
    expect subjects(since, ["alder", "al"]) == [[waiting(2)], [waiting(2)]]
    on_desk = alder.editor.send(Server.desk.offers())
    expect on_desk.offers.map(it => it.ends - on_desk.now > day * 10 - 2m) == [true, true]
  })
}
