import test_tabs { BrowserTab, css }
import server/scenarios { TestClient }
import ./account { signed_in }
import ./desk
import ./main { play }
import ./people { invited }
import ./studio { drafted, first_offer, house, priced, sent_out, skip_days }

// Ann has a verse of each status, and a second on offer, on March 6. Bo has one draft.
fn busy_writer() -> TestClient {
  ((ann, _), alder, birch) = (invited("ann"), house("Alder"), house("Birch"))
  _ = sent_out(ann, priced("Sold", 80.00), [birch.id, alder.id])
  birch.editor.send(Server.desk.buy(first_offer(birch.editor)))
  _ = drafted(ann, priced("Unsent", 5.00), [alder.id])
  _ = sent_out(ann, priced("Slow", 100.00), [birch.id, alder.id])
  birch.editor.send(Server.desk.extend(first_offer(birch.editor)))
  _ = sent_out(ann, priced("Quick", 20.25, days: 4), [alder.id, birch.id])
  _ = sent_out(ann, priced("Back", 40.00, days: 2), [alder.id])
  _ = drafted(invited("bo").0, priced("Bo's", 7.00), [])
  skip_days(5)
  ann
}

fn titles(tab: BrowserTab) -> List<Text> { tab.texts(css(".row-link")) }

test "a writer sees where each of their verses is, and when it runs out" with scenarios, test_tabs {
  play(() => {
    tab = busy_writer().open_tab("/")
    expect titles(tab) == ["Quick", "Slow", "Back", "Unsent", "Sold"]
    expect tab.texts(css("td .badge")) == ["On offer", "On offer", "Out of buyers", "Draft", "Sold"]
    expect tab.texts(css(".where span"))
      == ["Birch", "Birch", "With its writer", "With its writer", "Birch"]
    expect tab.texts(css(".where small")) == [
      "Until Mar 9, 2027", "Until Mar 14, 2027", "Since Mar 3, 2027", "Not sent out yet",
      "Bought Mar 1, 2027",
    ]
    expect tab.texts(css("tbody td:last-child"))
      == ["$20.25", "$100.00", "$40.00", "$5.00", "$80.00"]
    expect tab.texts(css(".runs-out")) == ["Mar 9, 2027", "Mar 24, 2027"]
    expect tab.attribute(css("tr:has(a):nth-of-type(1) .beads"), "aria-label")
      == "Alder ran out of time. Birch has it"
    expect ["ran_out", "reading", "waiting", "bought"].map(
      kind => tab.count(css("td .bead.{kind}"))
    ) == [2, 2, 2, 1]
    expect tab.texts(css(".stats dt")) == ["On offer", "Out of buyers", "Draft", "Sold"]
    expect tab.texts(css(".stats dd"))
      == ["2", "$120.25 asked", "1", "$40.00 asked", "1", "$5.00 asked", "1", "$80.00 earned"]

    tab.type("Search", "words of slow")
    expect titles(tab) == ["Slow"]
    tab.click("Slow")
    expect tab.is_visible("With Birch now")
  })
}

test "an admin sees every writer's verses, and a new writer sees none" with scenarios, test_tabs {
  play(() => {
    _ = busy_writer()
    tab = signed_in("admin").open_tab("/")
    expect titles(tab) == ["Quick", "Slow", "Back", "Unsent", "Bo's", "Sold"]
    expect tab.texts(css("tbody td:nth-child(2)")) == ["ann", "ann", "ann", "ann", "bo", "ann"]
    expect invited("cy").0.open_tab("/").is_visible("No verses yet")
  })
}
