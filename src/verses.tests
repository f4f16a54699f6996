import test_tabs { css }
import server/scenarios { becomes_true, day, wait }
import ./account { joined, signed_in }
import ./board
import ./main { play }
import ./people { Post, invited }
import ./roles { Role }
import ./studio { add_publisher, change_post, details, drafted, house, sent_out }
import ./line_up

test "a verse can't be edited or deleted while it's out, but can once it's back" with scenarios {
  play(() => {
    (ann, _) = invited("ann")
    id = sent_out(ann, details("Candles"), [add_publisher("Alder")])
    editing = Server.verses.update(id, Edit.of(details("Candles"), details("Cake")))
    deleting = Server.verses.delete(Seen.of(Plan { id, details: details("Cake"), waiting: [] }))
    expect ann.send(editing) fails e and e.message.contains("while a publisher has it")
    expect ann.send(deleting) fails e and e.message.contains("while a publisher has it")

    wait(day * 10)
    expect ann.send(deleting) fails e and e.code == "changed_elsewhere"
    expect ann.send(editing).title == "Cake"
    expect ann.send(editing) fails e and e.code == "changed_elsewhere"
    ann.send(deleting)
    expect ann.send(Server.verses.to_edit(id)) fails e and e.kind is :not_found
  })
}

test "nobody but its writer changes a verse or its line-up" with scenarios {
  play(() => {
    ((ann, _), alder, birch) = (invited("ann"), house("Alder"), add_publisher("Birch"))
    plan = drafted(ann, details("Candles"), [alder.id])
    for other in [invited("bo").0, alder.editor, joined("cy"), signed_in("admin")] {
      change = Edit.of(plan.details, details("Cake"))
      expect other.send(Server.verses.update(plan.id, change)) fails e
        and e.kind is :forbidden | :not_found
      for call in [
        Server.verses.delete(Seen.of(plan)),
        Server.line_up.add(plan.id, birch),
        Server.line_up.remove(plan.id, alder.id),
        Server.line_up.move(plan.id, alder.id, none),
        Server.line_up.send_out(Seen.of(plan)),
      ] {
        expect other.send(call) fails e and e.kind is :forbidden | :not_found
      }
    }
  })
}

test "an editor or a newcomer can't add a verse" with scenarios {
  play(() => {
    for other in [house("Alder").editor, joined("cy")] {
      expect other.send(Server.verses.add(details("Candles"))) fails e and e.kind is :forbidden
    }
  })
}

// ## Through the page

test "a writer adds a verse, mends a mistake, edits it and deletes it" with scenarios, test_tabs {
  play(() => {
    tab = invited("ann").0.open_tab("/verses/new")
    tab.type("Title", "Candles")
    tab.type("Occasion", "get_well")
    tab.type("Verse", "One more year")
    tab.type("Price in dollars", "87.5")
    tab.type("Days in a turn", "0")
    expect tab.texts(css(".verse-card > *")) == ["Get well", "Candles", "One more year"]
    tab.click("Save and line up publishers")
    expect tab.is_visible("Enter a number of days from 1 to 90.")
    tab.type("Days in a turn", "1")
    tab.click("Save and line up publishers")
    expect tab.texts(css(".terms dd")) == ["$87.50", "1 day", "7 days"] and tab.is_visible("Draft")

    tab.click("Edit")
    tab.type("Verse", "Two more years")
    tab.type("Days in an extension", "2")
    tab.click("Save")
    expect tab.texts(css(".verse-card > *")) == ["Get well", "Candles", "Two more years", "by ann"]
    expect tab.texts(css(".terms dd")) == ["$87.50", "1 day", "2 days"]

    address = tab.address()
    tab.click("Delete")
    tab.click("Delete it")
    expect tab.address() == "/"
    tab.visit(address)
    expect tab.is_visible("That verse isn't here. It may have been deleted.")
  })
}

table Limit  | label: Str             | most: Text        | too_much: Text    | why: Str {
  title      | "Title"                | "é".repeat(80)    | "é".repeat(81)    | "Enter a title of up to 80 characters."
  text       | "Verse"                | "é".repeat(1_000) | "é".repeat(1_001) | "Enter a verse of up to 1,000 characters."
  days       | "Days in a turn"       | "90"              | "91"              | "Enter a number of days from 1 to 90."
  extra_days | "Days in an extension" | "90"              | "91"              | "Enter a number of days from 1 to 90."
}

test "the form saves a verse that's at every limit, and nothing that's over one"
    with scenarios, test_tabs {
  over = each(Limit.all)
  play(() => {
    (ann, _) = invited("ann")
    tab = ann.open_tab("/verses/new")
    tab.type("Price in dollars", "150")
    for limit in Limit.all { tab.type(limit.label, limit.most) }
    tab.type(over.label, over.too_much)
    tab.click("Save and line up publishers")
    expect tab.is_visible(over.why) and ann.send(Server.board.rows()).is_empty()

    tab.type(over.label, over.most)
    tab.click("Save and line up publishers")
    [row] = ann.send(Server.board.rows()) else panic("one verse is saved")
    expect ann.send(Server.verses.to_edit(row.id)) == Details {
      title: Limit.title.most,
      text: Limit.text.most,
      terms: Terms { price: 150.00, days: 90, extra_days: 90 },
    }
  })
}

test "a verse that's half written survives a reload" with scenarios, test_tabs {
  play(() => {
    tab = invited("ann").0.open_tab("/verses/new")
    tab.type("Verse", "Roses are")
    wait(2s)
    tab.reload()
    expect tab.value("Verse") == "Roses are"
  })
}

const only_for_writers = "That's only for the studio's writers."

test "an editor or a newcomer gets no form for a new verse" with scenarios, test_tabs {
  play(() => {
    for other in [house("Alder").editor, joined("cy")] {
      tab = other.open_tab("/verses/new")
      expect tab.is_visible(only_for_writers) and tab.count(css("form")) == 0
    }
  })
}

test "a writer or an admin gets the form for a new verse, and can save it"
    with scenarios, test_tabs {
  role = each(Role.writer, Role.admin)
  play(() => {
    tab = invited("ann", role).0.open_tab("/verses/new")
    tab.type("Title", "Best")
    tab.type("Verse", "You’re the best, Mom.")
    tab.type("Price in dollars", "150")
    tab.click("Save and line up publishers")
    expect tab.is_visible("Draft") and tab.is_visible("You’re the best, Mom.")
  })
}

test "the form for a new verse goes with its writer's role, and their draft comes back with it"
    with scenarios, test_tabs {
  play(() => {
    (ann, ann_id) = invited("ann")
    (tab, newcomer) = (ann.open_tab("/verses/new"), Post { role: :newcomer })
    tab.type("Verse", "Roses are")
    change_post(ann_id, Post {}, newcomer)
    expect becomes_true(5s, () => tab.count(css("form")) == 0) and tab.is_visible(only_for_writers)

    change_post(ann_id, newcomer, Post {})
    expect becomes_true(5s, () => tab.count(css("form")) == 1) and tab.value("Verse") == "Roses are"
  })
}

test "a writer who is offline can start a verse" with scenarios, test_tabs {
  play(() => {
    tab = invited("ann").0.open_tab("/")
    tab.set_network(:offline)
    tab.click("New verse")
    expect tab.is_visible("Save and line up publishers")
  })
}

test "a verse that's half written outlasts a promotion and an outage" with scenarios, test_tabs {
  play(() => {
    (ann, ann_id) = invited("ann")
    tab = ann.open_tab("/verses/new")
    tab.type("Verse", "Roses are")
    change_post(ann_id, Post {}, Post { role: :admin })
    expect becomes_true(5s, () => tab.is_visible("People"))
    tab.set_network(:offline)
    wait(2m)
    expect tab.value("Verse") == "Roses are" and tab.is_focused("Verse")
  })
}
