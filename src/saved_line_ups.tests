import tasks
import test_tabs { css }
import server/scenarios { TestClient, kill, start }
import ./account { joined, signed_in }
import ./main { play }
import ./people { invited }
import ./studio { add_publisher, house, pause, rearrange, saved }

fn listed(writer: TestClient) -> List<NamedLineUp> { writer.send(Server.saved_line_ups.list()) }

const name_is_taken = "You already have a line-up with that name."

test "a line-up needs a name of its own among its owner's, and outlasts a restart" with scenarios {
  play(() => {
    ((ann, _), (bob, _), alder) = (invited("ann"), invited("bob"), add_publisher("Alder"))
    (usual, backup) = (saved(ann, "Usual", [alder]), saved(ann, "backup", [alder]))
    expect saved(ann, "usual", [alder]) fails e and e.message == name_is_taken
    renaming = Edit.of(backup.line_up, LineUp { ..backup.line_up, name: "USUAL " })
    expect ann.send(Server.saved_line_ups.update(backup.id, renaming)) fails e
      and e.message == name_is_taken

    bobs = saved(bob, "Usual", [alder])
    kill()
    start([])
    expect listed(ann) == [backup, usual] and listed(bob) == [bobs]

    recased = LineUp { ..usual.line_up, name: "USUAL" }
    expect ann.send(Server.saved_line_ups.update(usual.id, Edit.of(usual.line_up, recased)))
      == recased
  })
}

test "a line-up's name has 1 to 60 characters, and isn't blank" {
  expect LineUpName.of(each("U", "é".repeat(60))) is not none
  expect LineUpName.of(each("", " \u{a0}", "u".repeat(61))) is none
}

test "a line-up has one or more publishers, none twice, who may be paused" with scenarios {
  play(() => {
    ((ann, _), alder, birch) = (invited("ann"), add_publisher("Alder"), add_publisher("Birch"))
    pause(birch, "Birch")
    usual = saved(ann, "Usual", [birch, alder])
    (line, why) = each<(List<Text>, Text)>(
      ([], "Line up at least one publisher."),
      ([alder, birch, alder], "A publisher can only be in a line-up once."),
      ([alder, "nobody"], "There's no such publisher."),
    )

    expect saved(ann, "Other", line) fails e and e.message == why
    expect rearrange(ann, usual, line) fails e and e.message == why
    expect listed(ann) == [usual]
  })
}

test "nobody but its owner sees or changes a line-up, not even an admin" with scenarios {
  play(() => {
    ((ann, _), alder, birch) = (invited("ann"), house("Alder"), add_publisher("Birch"))
    usual = saved(ann, "Usual", [alder.id])
    deleting = Server.saved_line_ups.delete(Seen.of(usual))
    for other in [invited("bob").0, signed_in("admin")] {
      expect listed(other).is_empty()
      expect rearrange(other, usual, [birch]) fails e and e.kind is :not_found
      expect other.send(deleting) fails e and e.kind is :not_found
      _ = saved(other, "Usual", [birch])
    }

    for other in [alder.editor, joined("cy")] {
      expect listed(other) fails e and e.kind is :forbidden
      expect saved(other, "Mine", [birch]) fails e and e.kind is :forbidden
      expect rearrange(other, usual, [birch]) fails e and e.kind is :forbidden
      expect other.send(deleting) fails e and e.kind is :forbidden
    }

    expect listed(ann) == [usual]
  })
}

test "a line-up isn't changed or deleted from a screen that's behind" with scenarios {
  play(() => {
    ((ann, _), alder, birch) = (invited("ann"), add_publisher("Alder"), add_publisher("Birch"))
    usual = saved(ann, "Usual", [alder, birch])
    rearrange(ann, usual, [birch, alder])
    expect rearrange(ann, usual, [alder]) fails e and e.code == "changed_elsewhere"
    expect ann.send(Server.saved_line_ups.delete(Seen.of(usual))) fails e
      and e.code == "changed_elsewhere"

    ann.send(Server.saved_line_ups.delete(Seen.of(listed(ann)[0])))
    expect listed(ann).is_empty()
  })
}

test "of two line-ups that are saved at once under one name, just one is kept" with scenarios {
  play(() => {
    ((ann, _), alder) = (invited("ann"), add_publisher("Alder"))
    savings = ["Usual", "usual"].map(name => {
      Server.saved_line_ups.add(LineUp { name, publisher_ids: [alder] })
    })

    simulate(only: [], () => {
      expect tasks.map_index(2, i => ann.post_call(savings[i]).status()).sorted() == [200, 400]
    })
  })
}

// ## Through the page

test "a writer saves a line-up, renames it, rearranges it and deletes it"
    with scenarios, test_tabs {
  play(() => {
    (alder, birch, cedar) = (house("Alder").id, house("Birch").id, add_publisher("Cedar"))
    pause(birch, "Birch")
    (ann, _) = invited("ann")
    tab = ann.open_tab("/")
    tab.click("Line-ups")
    expect tab.is_visible("No line-ups yet") and tab.texts(css("[aria-current]")) == ["Line-ups"]
    tab.click("New line-up")
    tab.type("Name", "Usual")
    tab.click("Save")
    expect tab.has_text(css("dialog"), "Line up at least one publisher.")
    for name in ["Cedar", "Alder", "Birch"] { tab.click("Line up {name}") }
    tab.click("Save")
    expect tab.texts(css(".saved li")) == ["Cedar (no editors yet)", "Alder", "Birch (paused)"]

    tab.click("Edit Usual")
    tab.type("Name", "Best first")
    tab.click("Remove Birch")
    tab.press_in("Move Alder", "space")
    tab.press("up")
    tab.press("space")
    tab.click("Save")
    expect listed(ann).map(it => it.line_up)
      == [LineUp { name: "Best first", publisher_ids: [alder, cedar] }]

    tab.click("New line-up")
    tab.type("Name", "best FIRST")
    tab.click("Line up Alder")
    tab.click("Save")
    expect tab.is_visible(name_is_taken)
    tab.click("Cancel")

    tab.click("Delete Best first")
    tab.click("Delete it")
    expect tab.is_visible("No line-ups yet")
  })
}
