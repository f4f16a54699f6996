import test_tabs { css }
import server/scenarios
import ./account { signed_in }
import ./desk
import ./main { play }
import ./people { invited }
import ./studio { add_publisher, details, first_offer, house, priced, sent_out, skip_days }

test "a writer sees what each publisher did with their own verses" with scenarios, test_tabs {
  play(() => {
    ((ann, _), alder, birch) = (invited("ann"), house("Alder"), add_publisher("Birch"))
    for title in ["One", "Two", "Three"] {
      _ = sent_out(ann, details(title), [alder.id, birch])
      seen = first_offer(alder.editor)
      alder.editor.send(
        if title == "One" { Server.desk.buy(seen) } else { Server.desk.pass(seen, "") }
      )
    }

    _ = sent_out(ann, priced("Four", 1.00, days: 1), [birch])
    _ = sent_out(invited("bo").0, details("Bo's"), [alder.id, birch])
    skip_days(2)
    tab = ann.open_tab("/publishers")
    expect tab.texts(css(".publisher:first-child dt")) == ["Reading", "Bought", "Passed", "Ran out"]
    expect tab.texts(css(".publisher:has(.badge) h2")) == ["Birch"]
    expect tab.texts(css(".record dd")) == ["0", "1", "2", "0", "2", "0", "0", "1"]
    expect signed_in("admin").open_tab("/publishers").texts(css(".record dd"))
      == ["1", "1", "2", "0", "2", "0", "0", "1"]
  })
}
