// Changing a price, through the page.
import test_tabs { BrowserTab, css }
import server/scenarios { becomes_true, wait }
import ./account { signed_in }
import ./desk
import ./main { play }
import ./people { invited }
import ./studio {
  Cake, cake, details, drafted, first_offer, house, preview_all, saved, sent_out, skip_days,
}
import ./verses

fn set_price(tab: BrowserTab, typed: Str) {
  tab.click("Change price")
  tab.type("Price in dollars", typed)
  tab.click("Save")
}

fn price_on(tab: BrowserTab) -> Text { tab.texts(css(".terms dd"))[0] }

fn listed_prices(tab: BrowserTab) -> List<Text> { tab.texts(css("tbody td:last-child")) }

const alder_keeps = "Alder can still buy it for $150.00. The new price starts when their turn ends."

test "a writer changes a price, and follows it to the sale" with scenarios, test_tabs {
  play(() => {
    (Cake { id, ann, alder, birch, .. }, admin) = (cake(), signed_in("admin"))
    skip_days(2)
    (tab, list) = (ann.open_tab("/verses/{id}"), ann.open_tab("/"))
    expect tab.count(css(".kept-price")) == 0
    tab.click("Change price")
    expect tab.value("Price in dollars") == "150.00" and tab.is_visible(alder_keeps)
    tab.type("Price in dollars", "120")
    tab.click("Save")
    expect tab.is_visible("The new price is $120.00.") and tab.count(css("dialog")) == 0

    for screen in [copy tab, admin.open_tab("/verses/{id}")] {
      expect screen.texts(css(".terms dd")) == ["$120.00", "10 days", "3 days"]
      expect screen.is_visible(alder_keeps) and screen.has_text(css(".summary"), "Mar 31, 2027")
    }

    for board in [copy list, admin.open_tab("/")] {
      expect becomes_true(5s, () => listed_prices(board) == ["$120.00"])
      expect board.is_visible("$120.00 asked")
    }

    expect alder.editor.open_tab("/").is_visible("Buy for $150.00")
    skip_days(9)
    expect price_on(tab) == "$120.00" and tab.count(css(".kept-price")) == 0
    buyer = birch.editor.open_tab("/")
    buyer.click("Buy for $120.00")
    buyer.click("Buy it")
    expect becomes_true(5s, () => tab.is_visible("They bought it for $120.00."))
    expect becomes_true(5s, () => list.is_visible("$120.00 earned"))
    for ledger in [birch.editor.open_tab("/purchases"), ann.open_tab("/sales")] {
      expect listed_prices(ledger) == ["$120.00"]
      expect ledger.texts(css(".stats dd")) == ["1", "$120.00"]
    }
  })
}

test "a sale to the publisher who kept the old price is shown at that price"
    with scenarios, test_tabs {
  play(() => {
    Cake { id, ann, alder, .. } = cake()
    (tab, buyer) = (ann.open_tab("/verses/{id}"), alder.editor.open_tab("/"))
    buyer.click("Buy for $150.00")
    set_price(tab, "900")
    wait(5s)
    buyer.click("Buy it")
    expect becomes_true(5s, () => tab.is_visible("They bought it for $150.00."))
    expect price_on(tab) == "$150.00" and not tab.is_visible("Change price")
    expect ann.open_tab("/").is_visible("$150.00 earned")
  })
}

test "the form starts from the latest price, and the last one that's saved counts"
    with scenarios, test_tabs {
  play(() => {
    Cake { id, ann, .. } = cake()
    tab = ann.open_tab("/verses/{id}")
    set_price(tab, "120")
    tab.click("Change price")
    expect tab.value("Price in dollars") == "120.00"
    tab.type("Price in dollars", "1")
    tab.click("Cancel")
    tab.click("Change price")
    expect tab.value("Price in dollars") == "120.00"

    tab.type("Price in dollars", "175.5")
    ann.send(Server.verses.set_price(id, 99.00))
    wait(5s)
    tab.click("Save")
    expect price_on(tab) == "$175.50"
    set_price(tab, "150")
    expect price_on(tab) == "$150.00" and tab.count(css(".kept-price")) == 0
  })
}

test "the form takes $0.01 and $100,000, and says why it refuses a price"
    with scenarios, test_tabs {
  play(() => {
    Cake { id, ann, .. } = cake()
    tab = ann.open_tab("/verses/{id}")
    set_price(tab, "0.01")
    expect price_on(tab) == "$0.01"
    set_price(tab, "100000")
    for wrong in ["0", "100000.01", ""] {
      set_price(tab, wrong)
      why = if wrong == "" { "This is required." } else { "Enter a price from $0.01 to $100,000." }
      expect tab.is_visible(why)
      tab.click("Cancel")
      expect price_on(tab) == "$100,000.00"
    }
  })
}

test "only its writer has the button, and only while the verse is out" with scenarios, test_tabs {
  play(() => {
    Cake { id, ann, alder, .. } = cake()
    for other in [invited("bob").0, signed_in("admin"), copy alder.editor] {
      for address in [Text("/"), "/verses/{id}"] {
        expect not other.open_tab(address).is_visible("Change price")
      }
    }

    draft = drafted(ann, details("Soup"), [])
    expect not ann.open_tab("/verses/{draft.id}").is_visible("Change price")
  })
}

test "a verse that has come back is edited and previewed at its new price"
    with scenarios, test_tabs {
  play(() => {
    ((ann, _), alder, dogwood) = (invited("ann"), house("Alder"), house("Dogwood"))
    just_dogwood = saved(ann, "Dogwood", [dogwood.id])
    tab = ann.open_tab("/verses/{sent_out(ann, details("Cake"), [alder.id])}")
    set_price(tab, "120")
    skip_days(10)
    expect not tab.is_visible("Change price")
    tab.click("Edit")
    expect tab.value("Price in dollars") == "120.00"

    tab.visit("/")
    preview_all(tab, 1, just_dogwood.id)
    expect tab.texts(css(".previews .heading > *")) == ["Cake", "$120.00"]
    tab.click("Send out 1 verse")
    expect dogwood.editor.open_tab("/").is_visible("Buy for $120.00")
  })
}

test "a writer whose form is open is told that the verse has been sold" with scenarios, test_tabs {
  has_heard = each(false, true)
  play(() => {
    Cake { id, ann, alder, birch, .. } = cake()
    alder.editor.send(Server.desk.pass(first_offer(alder.editor), ""))
    tab = ann.open_tab("/verses/{id}")
    tab.click("Change price")
    tab.type("Price in dollars", "120")
    if not has_heard { tab.set_network(:offline) }
    birch.editor.send(Server.desk.buy(first_offer(birch.editor)))
    wait(5s)
    expect tab.has_text(css(".summary"), "With Birch now") == not has_heard

    tab.set_network(:ok)
    tab.click("Save")
    wait(5s)
    expect tab.has_text(css("dialog"), "This verse has been sold.")
    tab.click("Cancel")
    expect tab.is_visible("They bought it for $150.00.") and price_on(tab) == "$150.00"
  })
}
