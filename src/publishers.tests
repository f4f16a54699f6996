import test_tabs { css }
import server/scenarios { TestClient, becomes_true }
import ./account { signed_in }
import ./desk
import ./main { play }
import ./people { Post, id_of, invited }
import ./tracking
import ./studio {
  Cake, add_publisher, after_mail, cake, change_post, details, editor_at, first_offer, house,
  one_waiting, pause, sent_out, skip_days, subjects,
}

test "an admin adds publishers, which are listed by name, and pauses one"
    with scenarios, test_tabs {
  play(() => {
    tab = signed_in("admin").open_tab("/publishers")
    expect tab.is_visible("No publishers yet")
    for name in ["Birch", "alder"] {
      tab.click("Add a publisher")
      tab.type("Name", name)
      tab.click("Save")
    }

    tab.click("Edit Birch")
    tab.type("What they're looking for", "Short and dry")
    tab.click("Pause this publisher")
    tab.click("Save")
    expect tab.texts(css(".publisher h2")) == ["alder", "Birch"]
    expect tab.texts(css(".publisher .badge")) == ["No editors yet", "Paused", "No editors yet"]
    expect tab.is_visible("Short and dry")
  })
}

test "a publisher that's paused keeps its place in line, is mailed and can buy" with scenarios {
  play(() => {
    Cake { id, ann, birch, .. } = cake()
    since = after_mail()
    pause(birch.id, "Birch")
    skip_days(10)
    expect "{birch.editor.send(Server.desk.offers()).offers[0].ends}".starts_with("2027-03-21")
    expect subjects(since, ["birch"]) == [[one_waiting]]
    birch.editor.send(Server.desk.buy(first_offer(birch.editor)))
    expect ann.send(Server.tracking.one(id)).stops.map(it => it.outcome) == [:ran_out, :bought]
  })
}

test "no two publishers share a name" with scenarios, test_tabs {
  play(() => {
    _ = add_publisher("Alder")
    tab = signed_in("admin").open_tab("/publishers")
    tab.click("Add a publisher")
    tab.type("Name", " ALDER")
    tab.click("Save")
    expect tab.is_visible("There's already a publisher with that name.")
  })
}

test "a publisher can't be given another's name, and a new one shows in what it has bought"
    with scenarios, test_tabs {
  play(() => {
    Cake { id, ann, alder, .. } = cake()
    alder.editor.send(Server.desk.buy(first_offer(alder.editor)))
    office = signed_in("admin").open_tab("/publishers")
    office.click("Edit Alder")
    office.type("Name", "BIRCH")
    office.click("Save")
    expect office.is_visible("There's already a publisher with that name.")
    expect office.is_focused("Name")

    office.type("Name", "Alder Press")
    office.click("Save")
    expect office.texts(css(".publisher h2")) == ["Alder Press", "Birch", "Cedar"]
    expect ann.open_tab("/sales").texts(css("tbody td:nth-child(3)")) == ["Alder Press"]
    expect ann.open_tab("/verses/{id}").is_visible("Sold to Alder Press")
  })
}

test "only an admin adds a publisher" with scenarios, test_tabs {
  play(() => {
    (ann, _) = invited("ann")
    expect not ann.open_tab("/publishers").is_visible("Add a publisher")
    expect ann.send(Server.publishers.add(Profile { name: "Alder", wants: "" })) fails e
      and e.kind is :forbidden
  })
}

test "a publisher has editors only while one of them can sign in" with scenarios {
  play(() => {
    ((ann, _), admin, alder) = (invited("ann"), signed_in("admin"), add_publisher("Alder"))
    admin.send(Server.people.invite("Amy", "amy@example.com", editor_at(alder)))
    expect not has_editors(ann)

    ((_, al_id), (_, abe_id)) = (invited("al", :editor, alder), invited("abe", :editor, alder))
    admin.send(Server.people.set_disabled(al_id, true))
    expect has_editors(ann)
    admin.send(Server.people.set_disabled(abe_id, true))
    expect not has_editors(ann)
    admin.send(Server.people.set_disabled(al_id, false))
    expect has_editors(ann)
    change_post(al_id, editor_at(alder), Post { role: :writer })
    expect not has_editors(ann)
  })
}

fn has_editors(writer: TestClient) -> Bool { writer.send(Server.publishers.list())[0].has_editors }

test "a writer is warned when the only editor of a publisher in their line-up is disabled"
    with scenarios, test_tabs {
  play(() => {
    ((ann, _), admin) = (invited("ann"), signed_in("admin"))
    houses = [house("Alder"), house("Birch"), house("Cedar"), house("Dogwood")]
    id = sent_out(ann, details("Candles"), houses[..3].map(it => it.id))
    (verse, listed) = (ann.open_tab("/verses/{id}"), ann.open_tab("/publishers"))
    expect verse.count(css(".unread")) == 0 and listed.count(css(".publisher .badge")) == 0

    for name in ["alder", "cedar", "dogwood"] {
      admin.send(Server.people.set_disabled(id_of(admin, name), true))
    }

    expect becomes_true(5s, () => listed.count(css(".publisher .badge")) == 3)
    expect becomes_true(
      5s,
      () => verse.texts(css(".candidates button")) == ["Dogwood (no editors yet)"],
    )
    expect verse.texts(css(".unread")) == [
      "Alder has no editor who can sign in, so nobody there can read this verse.",
      "Cedar has no editor who can sign in, so nobody there can read this verse.",
    ]
  })
}
