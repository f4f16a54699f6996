import calls { Edit, ExportCall }
import tasks
import server/scenarios { TestClient, day, wait }
import ./account { joined, signed_in }
import ./desk
import ./line_up
import ./main { play }
import ./people { invited }
import ./saved_line_ups { LineUp, NamedLineUp }
import ./studio {
  Cast, after_mail, cast, confirming, details, drafted, drafts, first_offer, house, mail_since,
  numbered, offers_titled, passing, pause, priced, rearrange, saved, send_batch, sent_out,
  skip_days, titles_at, worded,
}
import ./tracking { Status }
import ./board

fn statuses(writer: TestClient, ids: [Text]) -> List<Status> {
  ids.map(id => writer.send(Server.tracking.one(id)).status)
}

// Checks that the call is refused for this reason, changes no verse and mails nobody.
fn expect_refusal(writer: TestClient, call: ExportCall<()>, why: Str) {
  (since, before) = (after_mail(), everything())
  expect writer.send(call) fails e and e.message == why
  expect mail_since(since).is_empty() and everything() == before
}

fn everything() -> List<(Plan, Status)> {
  admin = signed_in("admin")
  verses = admin.send(Server.board.rows()).map(row => admin.send(Server.tracking.one(row.id)))
  verses.map(it => (it.plan, it.status))
}

// A call for plans that no preview gave.
fn forged(named: NamedLineUp, plans: [Plan]) -> ExportCall<()> {
  Server.batches.send(named.id, Seen.of(plans.map(it => Plan {
    ..it,
    waiting: named.line_up.publisher_ids,
  })))
}

// The scene began on March 1.
fn runs_out(shown: [Previewed]) -> List<Text> {
  shown.map(it => "{it.runs_out else panic("it has publishers")}".first_bytes(10))
}

test "a batch replaces each line-up, and goes out at one moment on each verse's own terms"
    with scenarios {
  play(() => {
    (Cast { ann, alder, birch, cedar, usual }, dogwood) = (cast(), house("Dogwood"))
    ids = drafts(ann, ["A", "B"]) + [drafted(ann, priced("C", 5.00, days: 5), [dogwood.id]).id]
    before = everything()
    shown = ann.send(Server.batches.preview(usual.id, ids))
    expect shown.all(it => it.plan.waiting == [alder.id, birch.id, cedar.id] and it.fault is none)
    expect runs_out(shown) == ["2027-03-31", "2027-03-31", "2027-03-16"] and everything() == before

    send_batch(ann, usual, ids)
    expect [alder, birch, cedar, dogwood].map(titles_at) == [["A", "B", "C"], [], [], []]
    stops = ids.map(id => ann.send(Server.tracking.one(id)).stops)
    began = stops[0][0].starts
    expect stops.map(it => (it[0].starts, it[0].ends))
      == [(began, began + day * 10), (began, began + day * 10), (began, began + day * 5)]
    expect stops[2].map(it => it.publisher) == ["Alder", "Birch", "Cedar"]
  })
}

test "a batch leaves out those who are paused or have had a turn, and needs someone left"
    with scenarios {
  has_cedar_seen_it = each(false, true)
  play(() => {
    Cast { ann, alder, birch, cedar, usual } = cast()
    d = sent_out(
      ann,
      details("D"),
      if has_cedar_seen_it { [alder.id, cedar.id] } else { [alder.id] },
    )
    alder.editor.send(Server.desk.pass(first_offer(alder.editor), ""))
    if has_cedar_seen_it { skip_days(10) }
    pause(birch.id, "Birch")
    ids = [d] + drafts(ann, ["E"])
    if has_cedar_seen_it {
      why = "“D” has no publisher left in this line-up. Nothing was sent."
      return expect_refusal(ann, confirming(ann, usual, ids.reversed()), why)
    }

    shown = ann.send(Server.batches.preview(usual.id, ids))
    expect shown.map(it => it.plan.waiting) == [[cedar.id], [alder.id, cedar.id]]
    paused = LeftOut { publisher_id: birch.id, reason: :paused }
    expect shown.map(it => it.left_out)
      == [[LeftOut { publisher_id: alder.id, reason: :had_a_turn }, paused], [paused]]
    expect runs_out(shown) == ["2027-03-11", "2027-03-21"]
    send_batch(ann, usual, ids)
    expect [alder, birch, cedar].map(titles_at) == [["E"], [], ["D"]]
  })
}

test "a batch can't have a copy of one that's in it, out or sold" with scenarios {
  play(() => {
    Cast { ann, alder, birch, usual, .. } = cast()
    best = drafted(ann, worded("Best", "You're the best, Mom."), [birch.id]).id
    mom = drafted(ann, worded("Mom", "You’re the best, Mom!"), []).id
    (cake, soup) = (drafts(ann, ["Cake"])[0], drafts(ann, ["Soup"])[0])
    expect_refusal(
      ann,
      confirming(ann, usual, [best, cake, mom]),
      "“Mom” has the same words as “Best”, which is in this batch too. Nothing was sent.",
    )
    expect_refusal(
      ann,
      confirming(ann, usual, [cake, cake]),
      "“Cake” has the same words as “Cake”, which is in this batch too. Nothing was sent.",
    )

    late = confirming(ann, usual, [soup, mom])
    send_batch(ann, usual, [best, cake])
    why = "“Mom” has the same words as “Best”, which is already out or sold. Nothing was sent."
    expect_refusal(ann, late, why)
    alder.editor.send(Server.desk.buy(first_offer(alder.editor)))
    expect statuses(ann, [best]) == [:sold]
    expect_refusal(ann, late, why)

    // Another writer's copy is a different verse, even to an admin who can read both.
    admin = signed_in("admin")
    theirs = drafted(admin, worded("Mine", "You're the best, Mom."), []).id
    send_batch(admin, saved(admin, "Usual", [alder.id]), [theirs])
  })
}

test "a batch has from 1 to 50 verses" with scenarios {
  play(() => {
    Cast { ann, alder, usual, .. } = cast()
    plans = numbered(51).map(title => drafted(ann, details(title), []))
    expect_refusal(ann, forged(usual, plans[..each(0, 51)]), "A batch has from 1 to 50 verses.")
    ann.send(forged(usual, plans[..50]))
    expect titles_at(alder).size == 50
  })
}

test "50 of the longest verses can be sent together, and passed on with the longest note"
    with scenarios {
  filler = each("🌹", "\u{1}")  // These take the most bytes to save, and to send.
  play(() => {
    Cast { ann, alder, birch, usual, .. } = cast()
    titles = numbered(50).map(title => title + filler.repeat(80 - title.size))
    ids = titles.map(
      title => ann.send(Server.verses.add(worded(title, title + filler.repeat(920))))
    )
    send_batch(ann, usual, ids)
    alder.editor.send(passing(offers_titled(alder.editor, titles), filler.repeat(500)))
    expect titles_at(birch) == titles.sorted()
  })
}

test "a batch has only its sender's own verses, and their own line-up" with scenarios {
  play(() => {
    (Cast { ann, alder, usual, .. }, (bob, _), admin) = (cast(), invited("bob"), signed_in("admin"))
    (anns, bobs) = (drafted(ann, details("Ann's"), []), drafted(bob, details("Bob's"), []))
    admins = drafted(admin, details("Admin's"), [])
    not_yours = "One of those verses has been deleted, or isn't yours."
    expect_refusal(ann, forged(usual, [anns, bobs]), not_yours)
    expect_refusal(admin, forged(saved(admin, "Mine", [alder.id]), [admins, anns]), not_yours)
    expect confirming(ann, usual, [anns.id, bobs.id]) fails e and e.message == not_yours

    no_line_up = "That line-up isn't here. It may have been deleted."
    expect_refusal(bob, forged(usual, [bobs]), no_line_up)
    expect_refusal(admin, forged(usual, [admins]), no_line_up)
    for other in [alder.editor, joined("cy")] {
      expect_refusal(other, forged(usual, [anns]), "That's only for the studio's writers.")
    }
  })
}

test "a batch can't be made to reach a publisher whom its preview would leave out" with scenarios {
  play(() => {
    Cast { ann, birch, usual, .. } = cast()
    pause(birch.id, "Birch")
    expect_refusal(
      ann,
      forged(usual, [drafted(ann, details("A"), [])]),
      "The publishers for “A” have changed since the preview. Nothing was sent.",
    )
  })
}

table Meanwhile   | why: Str {
  repriced        | "The words or terms for “B” have changed since the preview. Nothing was sent."
  reworded        | "The words or terms for “B” have changed since the preview. Nothing was sent."
  sent            | "“B” is already out with a publisher."
  sold            | "“B” has been sold."
  deleted         | "One of those verses has been deleted, or isn't yours."
  rearranged      | "The publishers for “A” have changed since the preview. Nothing was sent."
  paused          | "The publishers for “A” have changed since the preview. Nothing was sent."
  line_up_deleted | "That line-up isn't here. It may have been deleted."
}

test "a preview can't be confirmed once what it showed has changed" with scenarios {
  change = each(Meanwhile.all)
  play(() => {
    Cast { ann, alder, birch, cedar, usual } = cast()
    (a, b) = (drafts(ann, ["A"])[0], drafted(ann, details("B"), [cedar.id]))
    call = confirming(ann, usual, [a, b.id])
    match change {
      :repriced => _ = ann.send(Server.verses.update(b.id, Edit.of(b.details, priced("B", 9.00))))
      :reworded => _ = ann.send(Server.verses.update(b.id, Edit.of(b.details, worded("B", "New"))))
      :sent | :sold => ann.send(Server.line_up.send_out(Seen.of(b)))
      :deleted => ann.send(Server.verses.delete(Seen.of(b)))
      :rearranged => rearrange(ann, usual, [cedar.id, alder.id, birch.id])
      :paused => pause(birch.id, "Birch")
      :line_up_deleted => ann.send(Server.saved_line_ups.delete(Seen.of(usual)))
    }

    if change is :sold {
      cedar.editor.send(Server.desk.buy(first_offer(cedar.editor)))
    }

    expect_refusal(ann, call, change.why)
  })
}

test "time, a new name and a line-up made by hand don't spoil a preview" with scenarios {
  play(() => {
    Cast { ann, alder, cedar, usual, .. } = cast()
    ids = drafts(ann, ["A", "B"])
    call = confirming(ann, usual, ids)
    renaming = Edit.of(usual.line_up, LineUp { ..usual.line_up, name: "Other" })
    _ = ann.send(Server.saved_line_ups.update(usual.id, renaming))
    ann.send(Server.line_up.add(ids[0], cedar.id))
    wait(1h)
    ann.send(call)
    on_desk = alder.editor.send(Server.desk.offers())
    expect on_desk.offers.size == 2
    expect on_desk.offers.all(it => day * 10 - 1m <= it.ends - on_desk.now <= day * 10)
  })
}

test "changing or deleting a saved line-up changes no verse that was sent with it" with scenarios {
  play(() => {
    Cast { ann, birch, cedar, usual, .. } = cast()
    send_batch(ann, usual, drafts(ann, ["A", "B"]))
    if each(true, false) {
      ann.send(Server.saved_line_ups.delete(Seen.of(usual)))
    } else {
      rearrange(ann, usual, [cedar.id])
    }

    skip_days(10)
    expect titles_at(birch) == ["A", "B"]
    skip_days(10)
    expect titles_at(cedar) == ["A", "B"]
  })
}

// ## At the same time, and when things break

test "of two batches that share a verse or its copy and are sent at once, just one goes"
    with scenarios {
  is_copy = each(false, true)
  play(() => {
    Cast { ann, alder, usual, .. } = cast()
    ids = drafts(ann, ["A", "B", "C", "B!"])
    sendings = [
      confirming(ann, usual, ids[..2]),
      confirming(ann, usual, [ids[2], ids[if is_copy { 3 } else { 1 }]]),
    ]
    simulate(only: [], () => {
      replies = tasks.map_index(2, i => ann.post_call(sendings[i]).status())
      expect (replies == [200, 400] and titles_at(alder) == ["A", "B"])
        or (replies == [400, 200] and titles_at(alder) == [if is_copy { "B!" } else { "B" }, "C"])
    })
  })
}

test "a batch is sent whole and once, even if the server crashes" with scenarios {
  play(() => {
    Cast { ann, alder, usual, .. } = cast()
    ids = drafts(ann, ["A", "B", "C"])
    (call, same_call) = (confirming(ann, usual, ids), ann.with_header("idempotency-key", "batch"))
    _ = simulate(() => same_call.post_call(call))
    expect titles_at(alder).size is 0 | 3
    same_call.send(call)
    expect ids.map(id => ann.send(Server.tracking.one(id)).stops.map(it => it.outcome))
      == List.filled(3, [:reading, :waiting, :waiting])
  })
}
