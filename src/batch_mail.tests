// The mail about verses that move together.
import calls { Edit, Seen }
import tasks
import server/scenarios { checkpoint, day, kill, move_clock, set_peer, start, wait }
import ./desk
import ./line_up
import ./main { play }
import ./people { invited }
import ./studio {
  Cast, after_mail, back, cast, change_post, details, drafted, drafts, editor_at, first_offer,
  house, last_mail, mail_since, numbered, offers_titled, one_back, one_sold, one_waiting, passing,
  priced, saved, send_batch, sent_out, skip_days, subjects, waiting,
}
import ./verses

test "verses make one mail for as long as they move together" with scenarios {
  play(() => {
    Cast { ann, alder, usual, .. } = cast()
    _ = invited("al", :editor, alder.id)
    ids = drafts(ann, ["Candles", "Balloons"])
      + [drafted(ann, priced("Cake", 5.00, days: 5), []).id]
    (began, names) = (checkpoint(), ["alder", "al", "birch", "cedar", "ann"].map(it => Text(it)))
    send_batch(ann, usual, ids)
    expect subjects(began, names) == [[waiting(3)], [waiting(3)], [], [], []]
    expect last_mail(began, "al").lines()[0]
      == "They're on offer to Alder alone, and the earliest deadline is Mar 6, 2027, 9:00 AM UTC. "
        + "You can buy each one, pass or extend once."

    var since = checkpoint()
    skip_days(5)
    expect subjects(since, names) == [[], [], [one_waiting], [], []]
    expect last_mail(since, "birch").lines()[0]
      == "It's on offer to Birch alone until Mar 11, 2027, 9:00 AM UTC. "
        + "You can buy it, pass or extend once."

    since = checkpoint()
    skip_days(5)
    expect subjects(since, names) == [[], [], [waiting(2)], [one_waiting], []]
    expect last_mail(since, "birch").contains("the earliest deadline is Mar 21, 2027")

    since = checkpoint()
    skip_days(5)
    expect subjects(since, names) == [[], [], [], [], [one_back]]
    expect last_mail(since, "ann").contains("https://app.example/verses/{ids[2]}")

    since = checkpoint()
    skip_days(5)
    skip_days(10)
    expect subjects(since, names) == [[], [], [], [waiting(2)], [back(2)]]
    expect last_mail(since, "ann").lines().last() == "https://app.example"
    mails = mail_since(began)
    for word in ["Candles", "Balloons", "Cake", "Usual"] {
      expect not mails.any(it => it.whole.contains(word))
    }
  })
}

test "the next publisher hears once of the verses that were passed on, and of no others"
    with scenarios {
  play(() => {
    Cast { ann, alder, usual, .. } = cast()
    send_batch(ann, usual, drafts(ann, numbered(12)))
    skip_days(2)
    (seen, since) = (offers_titled(alder.editor, numbered(12)), checkpoint())
    for offer in seen[..2] { alder.editor.send(Server.desk.buy(Seen.of(offer))) }
    alder.editor.send(Server.desk.extend(Seen.of(seen[2])))
    alder.editor.send(passing(seen[3..], "Not this season"))
    expect subjects(since, ["birch", "cedar"]) == [[waiting(9)], []]
    expect last_mail(since, "birch").contains("the earliest deadline is Mar 13, 2027")
    expect not last_mail(since, "birch").contains("season")
  })
}

test "one pass tells each next publisher and each writer of just their own verses" with scenarios {
  play(() => {
    (Cast { ann, alder, birch, cedar, .. }, (bob, _)) = (cast(), invited("bob"))
    (titles, writers) = (numbered(6), [copy ann, copy bob, copy ann, copy ann, copy ann, copy bob])
    next: List<List<Text>> = [[birch.id], [birch.id], [cedar.id], [], [], []]
    for i, title in titles {
      _ = sent_out(writers[i], details(title), [copy alder.id] + next[i])
    }

    since = after_mail()
    alder.editor.send(passing(offers_titled(alder.editor, titles)))
    expect subjects(since, ["birch", "cedar", "ann", "bob"])
      == [[waiting(2)], [one_waiting], [back(2)], [one_back]]

    // Ann's verse and Bob's now share a deadline, and each comes back to its own writer.
    later = checkpoint()
    skip_days(10)
    expect subjects(later, ["ann", "bob"]) == [[back(2)], [one_back]]
  })
}

type FirstToSave = job | line_up | extension | pass | sale

// Moving the clock lets a mutation get to one of the verses before the job does.
test "a shared deadline makes one mail, whichever change is the first to save it" with scenarios {
  first = each(FirstToSave.all)
  play(() => {
    Cast { ann, alder, birch, usual, .. } = cast()
    ids = drafts(ann, ["A", "B", "C"])
    send_batch(ann, usual, ids)
    since = after_mail()
    move_clock(day * 10)
    match first {
      :job => {}
      :line_up => ann.send(Server.line_up.add(ids[1], alder.id))
      :extension => birch.editor.send(Server.desk.extend(first_offer(birch.editor)))
      :pass => birch.editor.send(Server.desk.pass(first_offer(birch.editor), ""))
      :sale => birch.editor.send(Server.desk.buy(first_offer(birch.editor)))
    }

    expect subjects(since, ["birch"]) == [[waiting(if first is :pass | :sale { 2 } else { 3 })]]
  })
}

type WithReturned = edit_one | delete_one | edit_two_and_delete_the_last | send_two_again

test "verses that come back together make one mail, even if their writer gets to them first"
    with scenarios {
  step = each(WithReturned.all)
  play(() => {
    Cast { ann, alder, usual, .. } = cast()
    plans = ["A", "B", "C"].map(title => drafted(ann, details(title), []))
    send_batch(ann, saved(ann, "Short", [alder.id]), plans.map(it => it.id))
    since = after_mail()
    move_clock(day * 10)
    edited = match step {
      :edit_one => 1
      :edit_two_and_delete_the_last => 2
      else => 0
    }

    for plan in plans[..edited] {
      _ = ann.send(Server.verses.update(plan.id, Edit.of(plan.details, details("New"))))
    }

    is_deleting = step is :delete_one | :edit_two_and_delete_the_last
    if is_deleting { ann.send(Server.verses.delete(Seen.of(plans[2]))) }
    if step is :send_two_again { send_batch(ann, usual, [plans[0].id, plans[1].id]) }
    expect subjects(since, ["ann", "birch"]) == [
      [back(if is_deleting { 2 } else { 3 })],
      if step is :send_two_again { [waiting(2)] } else { [] },
    ]
  })
}

// The first change wakes the job, so only one that's sent with it can get to the last verse.
test "a writer hears of a verse that's back, though they delete the other as it's being saved"
    with scenarios {
  play(() => {
    Cast { ann, alder, .. } = cast()
    plans = ["A", "B"].map(title => drafted(ann, details(title), []))
    send_batch(ann, saved(ann, "Short", [alder.id]), plans.map(it => it.id))
    since = after_mail()
    move_clock(day * 10)
    changes = [Server.line_up.add(plans[0].id, alder.id), Server.verses.delete(Seen.of(plans[1]))]
    expect tasks.map_index(2, i => ann.post_call(changes[i]).status()) == [200, 200]
    expect subjects(since, ["ann"]) == [[one_back]]
  })
}

test "deadlines that pass while the server is down make a mail each" with scenarios {
  play(() => {
    (Cast { ann, alder, cedar, usual, .. }, gate) = (cast(), house("Gate"))

    // These two get to Cedar on day 10 by different ways, and the third a little later.
    _ = sent_out(ann, priced("Quick", 5.00, days: 5), [gate.id] + usual.line_up.publisher_ids)
    _ = sent_out(ann, details("Slow"), [gate.id, alder.id, cedar.id])
    gate.editor.send(passing(offers_titled(gate.editor, ["Quick", "Slow"])))
    wait(1m)
    _ = sent_out(ann, details("Later"), [alder.id, cedar.id])
    since = after_mail()
    kill()
    skip_days(11)
    start([])
    expect subjects(since, ["birch", "cedar"]) == [[], [waiting(2), one_waiting]]
    expect mail_since(since)
      .any(it => it.is_to("cedar") and it.body.contains("the earliest deadline is Mar 16, 2027"))
  })
}

test "a shared deadline is mailed for all its verses, even if the server crashes" with scenarios {
  play(() => {
    Cast { ann, usual, .. } = cast()
    send_batch(ann, usual, drafts(ann, ["A", "B", "C"]))
    since = after_mail()
    _ = simulate(() => skip_days(10))
    wait(15m)

    // A mail can arrive twice, if the server stops just as the relay takes it.
    expect Set.of(subjects(since, ["birch"])[0]) == Set.of([waiting(3)])
  })
}

test "mail that was held up counts just the verses that are still on offer to its reader"
    with scenarios {
  gone = each(0, 1, 2, 3)
  play(() => {
    Cast { ann, alder, birch, usual, .. } = cast()
    (_, al_id) = invited("al", :editor, alder.id)
    ids = [5, 7, 10].map(days => drafted(ann, priced("{days} days", 5.00, days: days), []).id)
    since = checkpoint()
    set_peer("smtp", :down)
    send_batch(ann, usual, ids)
    for _ in 0..gone {
      alder.editor.send(Server.desk.buy(first_offer(alder.editor)))
    }

    change_post(al_id, editor_at(alder.id), editor_at(birch.id))
    set_peer("smtp", :ok)
    wait(15m)

    expected: List<List<Text>> = [[waiting(3)], [waiting(2)], [one_waiting], []]
    expect subjects(since, ["alder", "al"]) == [copy expected[gone], []]
    if gone < 3 {
      expect last_mail(since, "alder").contains(["is Mar 6,", "is Mar 8,", "until Mar 11,"][gone])
    }
  })
}

test "mail that was held up gives the deadline as it has been extended, and offers no extension"
    with scenarios {
  is_batch = each(false, true)
  play(() => {
    Cast { ann, alder, usual, .. } = cast()
    quick = drafted(ann, priced("Quick", 5.00, days: 1), []).id
    since = checkpoint()
    set_peer("smtp", :down)
    send_batch(ann, usual, if is_batch { [quick] + drafts(ann, ["Slow"]) } else { [quick] })
    alder.editor.send(Server.desk.extend(first_offer(alder.editor)))
    skip_days(2)
    set_peer("smtp", :ok)
    wait(15m)

    expect subjects(since, ["alder"]) == [[if is_batch { waiting(2) } else { one_waiting }]]
    expect last_mail(since, "alder").lines()[0]
      == if is_batch {
        "They're on offer to Alder alone, and the earliest deadline is Mar 5, 2027, 9:00 AM UTC. "
          + "You can buy each one or pass."
      } else {
        "It's on offer to Alder alone until Mar 5, 2027, 9:00 AM UTC. You can buy it or pass."
      }
  })
}

test "mail that was held up outlasts a restart" with scenarios {
  play(() => {
    Cast { ann, alder, usual, .. } = cast()
    since = checkpoint()
    set_peer("smtp", :down)
    send_batch(ann, usual, drafts(ann, ["A", "B", "C"]))
    alder.editor.send(Server.desk.buy(first_offer(alder.editor)))
    kill()
    start([])
    set_peer("smtp", :ok)
    wait(15m)

    expect subjects(since, ["alder", "ann"]) == [[waiting(2)], [one_sold]]
    expect last_mail(since, "alder").lines()[0]
      == "They're on offer to Alder alone, and the earliest deadline is Mar 11, 2027, 9:00 AM UTC. "
        + "You can buy each one, pass or extend once."
    expect last_mail(since, "ann").lines()[0] == "Alder bought it for $150.00."
  })
}
