// Someone who has been invited, and hasn't accepted yet.
import test_tabs { open_tab }
import server/scenarios { checkpoint, set_peer, wait }
import ./account { Me, signed_in }
import ./desk
import ./main { play }
import ./people { Post, accept_invitation, invitation, invited }
import ./studio {
  details, drafts, editor_at, first_offer, house, numbered, one_waiting, priced, saved, send_batch,
  sent_out, skip_days, subjects, waiting,
}

test "an invitation that's withdrawn leaves nothing behind, and its address can be invited again"
    with scenarios, test_tabs {
  play(() => {
    (cedar, admin) = (house("Cedar"), signed_in("admin"))
    code = invitation(admin, "Cy", editor_at(cedar.id))
    office = admin.open_tab("/people")
    expect office.is_visible("cy@example.com")
    office.click("Change cy@example.com")
    office.click("Withdraw the invitation")
    expect not office.is_visible("cy@example.com") and not office.is_visible("Cy")

    tab = open_tab("/reset#{code}")
    tab.type("Password", "a-password")
    tab.click("Set password")
    expect tab.is_visible("This link has been used or has expired.")

    (cy, _) = invited("Cy")
    expect cy.send(Server.account.me()) == Me { name: "Cy", role: :writer, publisher_name: "" }
    expect admin.send(Server.people.list()).filter(it => it.name == "Cy").map(it => it.post)
      == [Post { role: :writer, publisher_id: none }]
  })
}

test "an editor hears of no verse until they've accepted, and then only of new ones"
    with scenarios {
  play(() => {
    ((ann, _), cedar, names) = (invited("ann"), house("Cedar"), ["cedar", "cy"].map(it => Text(it)))
    _ = invitation(signed_in("admin"), "cy", editor_at(cedar.id))
    var since = checkpoint()
    skip_days(1)
    _ = sent_out(ann, details("Candles"), [cedar.id])
    expect subjects(since, names) == [[one_waiting], []]

    // By now the invitation has expired.
    since = checkpoint()
    skip_days(8)
    send_batch(ann, saved(ann, "Cedar", [cedar.id]), drafts(ann, ["A", "B"]))
    expect subjects(since, names) == [[waiting(2)], []]

    code = invitation(signed_in("admin"), "cy", editor_at(cedar.id))
    since = checkpoint()
    expect accept_invitation("cy", code).send(Server.desk.offers()).offers.size == 3
    wait(15m)
    expect subjects(since, names) == [[], []]
    skip_days(1)
    _ = sent_out(ann, details("Cake"), [cedar.id])
    expect subjects(since, names) == [[one_waiting], [one_waiting]]
  })
}

type Arrival = alone | in_a_batch | by_a_pass | at_a_deadline
type Accepts = beforehand | while_mail_is_held | afterward

test "however a verse arrives, an editor is mailed just if they had accepted by then"
    with scenarios {
  (arrival, accepts) = (each(Arrival.all), each(Accepts.all))
  play(() => {
    ((ann, _), alder, cedar) = (invited("ann"), house("Alder"), house("Cedar"))
    _ = sent_out(ann, priced("Candles", 5.00, days: 1), [alder.id, cedar.id])
    code = invitation(signed_in("admin"), "cy", editor_at(cedar.id))
    if accepts is :beforehand { _ = accept_invitation("cy", code) }

    // The mail to Birch uses up the queue's tries, so a later letter waits without being looked at.
    birch = house("Birch")
    for i in 0..16 { _ = invited("bea{i}", :editor, birch.id) }
    since = checkpoint()
    set_peer("smtp", :slow(20s))
    _ = sent_out(ann, details("Soup"), [birch.id])
    send_batch(ann, saved(ann, "Birch", [birch.id]), drafts(ann, numbered(2)))
    match arrival {
      :alone => _ = sent_out(ann, details("Cake"), [cedar.id])
      :in_a_batch => send_batch(ann, saved(ann, "Cedar", [cedar.id]), drafts(ann, ["A", "B"]))
      :by_a_pass => alder.editor.send(Server.desk.pass(first_offer(alder.editor), ""))
      :at_a_deadline => skip_days(1)
    }

    if accepts is :while_mail_is_held { _ = accept_invitation("cy", code) }
    set_peer("smtp", :ok)
    wait(15m)
    if accepts is :afterward { _ = accept_invitation("cy", code) }
    wait(15m)
    expect subjects(since, ["cedar", "cy"]).map(it => it.size) == [1, Int(accepts is :beforehand)]
  })
}
