// The steps under "Selling a first verse" in README.md.
import test_tabs { BrowserTab, css, open_tab }
import server/scenarios { checkpoint }
import ./account { mailed_code, sign_in_by_form }
import ./main { play }

fn invite(tab: BrowserTab, name: Str, publisher: Str?) {
  tab.click("Invite someone")
  tab.type("Their name", name)
  tab.type("Their email", "{name.lower_ascii()}@example.com")
  if publisher is some(theirs) {
    tab.type("Their role", "Editor at a publisher")
    tab.type("Their publisher", theirs)
  }

  tab.click("Invite")
}

fn open_link(tab: BrowserTab, name: Str, code: Str) {
  tab.visit("/reset#{code}")
  tab.type("Password", "a-password")
  tab.click("Set password")
  tab.click("Sign in with it")
  sign_in_by_form(tab, name, "a-password")
}

test "in an empty studio, one publisher passes on a verse and the next buys it"
    with scenarios, test_tabs {
  play(() => {
    (tab, since) = (open_tab("/"), checkpoint())
    sign_in_by_form(tab, "admin", "a-password")
    tab.click("Publishers")
    for name in ["Alder", "Birch"] {
      tab.click("Add a publisher")
      tab.type("Name", name)
      tab.click("Save")
    }

    tab.click("People")
    invite(tab, "Ann", none)
    invite(tab, "Al", "Alder")
    invite(tab, "Bea", "Birch")
    (anns, als, beas) =
      (mailed_code("ann", since), mailed_code("al", since), mailed_code("bea", since))

    open_link(tab, "ann", anns)
    tab.click("New verse")
    tab.type("Title", "Cake")
    tab.type("Verse", "One more candle, one more wish")
    tab.type("Price in dollars", "150")
    tab.click("Save and line up publishers")
    for step in ["Line up Alder", "Line up Birch", "Send to Alder", "Send it out"] {
      tab.click(step)
    }

    expect tab.is_visible("With Alder now")

    open_link(tab, "al", als)
    for step in ["Pass", "Pass on it"] { tab.click(step) }
    open_link(tab, "bea", beas)
    for step in ["Buy for $150.00", "Buy it", "Purchases"] { tab.click(step) }
    expect tab.texts(css(".row-link")) == ["Cake"]

    for step in ["Account", "Sign out"] { tab.click(step) }
    sign_in_by_form(tab, "ann", "a-password")
    tab.click("Sales")
    expect tab.texts(css(".row-link")) == ["Cake"]
    expect tab.texts(css("tbody td:not(:has(.verse-label))"))
      == ["Ann", "Birch", "Mar 1, 2027", "$150.00"]
  })
}
