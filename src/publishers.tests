import test_tabs { css }
import server/scenarios
import ./account { signed_in }
import ./main { play }
import ./people { invited }

// Returns the new publisher's id.
pub fn add_publisher(name: Str, wants: Str = "") -> Text {
  signed_in("admin").send(Server.publishers.add(Profile { name, wants }))
}

test "an admin adds publishers, which are listed by name, and pauses one"
    with scenarios, test_tabs {
  play(() => {
    tab = signed_in("admin").open_tab("/publishers")
    expect tab.is_visible("No publishers yet")
    for name in ["Birch", "alder"] {
      tab.click("Add a publisher")
      tab.type("Name", name)
      tab.click("Save")
    }

    tab.click("Edit Birch")
    tab.type("What they're looking for", "Short and dry")
    tab.click("Pause this publisher")
    tab.click("Save")
    expect tab.texts(css(".publisher h2")) == ["alder", "Birch"]
    expect tab.texts(css(".publisher .badge")) == ["No editors yet", "Paused", "No editors yet"]
    expect tab.is_visible("Short and dry")
  })
}

test "no two publishers share a name" with scenarios, test_tabs {
  play(() => {
    _ = add_publisher("Alder")
    tab = signed_in("admin").open_tab("/publishers")
    tab.click("Add a publisher")
    tab.type("Name", " ALDER")
    tab.click("Save")
    expect tab.is_visible("There's already a publisher with that name.")
  })
}

test "only an admin adds a publisher" with scenarios, test_tabs {
  play(() => {
    (ann, _) = invited("ann")
    expect not ann.open_tab("/publishers").is_visible("Add a publisher")
    expect ann.send(Server.publishers.add(Profile { name: "Alder", wants: "" })) fails e
      and e.kind is :forbidden
  })
}
