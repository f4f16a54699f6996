// A dialog whose request hasn't been answered, and so can't be called off.
import test_tabs { BrowserTab, css }
import server/scenarios { TestClient, becomes_true, checkpoint, wait }
import ./batches { Cast, cast, drafts, titles_at }
import ./board
import ./main { play }
import ./saved_line_ups { NamedLineUp }
import ./studio { details, sent_out }

const given_up = "The server can't be reached. Please try again."

fn says_too_late(tab: BrowserTab) -> Bool { tab.has_text(css("dialog"), "too late to cancel") }

fn previewing_two(ann: TestClient, usual: NamedLineUp) -> BrowserTab {
  _ = drafts(ann, ["A", "B"])
  tab = ann.open_tab("/")
  tab.click("Tick all")
  tab.click("Send 2 verses…")
  tab.type(css("dialog select"), usual.id)
  tab
}

test "a batch that's waiting for the connection can't be canceled, and goes when it returns"
    with scenarios, test_tabs {
  play(() => {
    Cast { ann, alder, usual, .. } = cast()
    (tab, since) = (previewing_two(ann, usual), checkpoint())
    tab.set_network(:offline)
    tab.click("Send out 2 verses")
    wait(4s)
    expect tab.is_disabled("Cancel") and tab.is_disabled(css("dialog select"))
    tab.press("escape")
    expect says_too_late(tab)

    wait(9s)
    tab.set_network(:ok)
    expect becomes_true(10s, () => tab.is_visible("You've sent out 2 verses."))
    wait(5s)
    expect titles_at(alder) == ["A", "B"] and tab.count(css("dialog")) == 0
    expect since.outgoing_calls("MAIL alder@example.com").size == 1
  })
}

test "a batch that's canceled before Send, or once the page has given up, is never sent"
    with scenarios, test_tabs {
  is_pressed = each(false, true)
  play(() => {
    Cast { ann, usual, .. } = cast()
    tab = previewing_two(ann, usual)
    tab.set_network(:offline)
    if is_pressed {
      tab.click("Send out 2 verses")
      wait(40s)
      expect tab.is_visible(given_up) and not says_too_late(tab)
    }

    tab.click("Cancel")
    expect tab.count(css("dialog")) == 0
    tab.set_network(:ok)
    wait(2m)
    expect ann.send(Server.board.rows()).map(row => row.status) == [:draft, :draft]
  })
}

test "a verse can't be kept while a pass is waiting for the connection" with scenarios, test_tabs {
  play(() => {
    Cast { ann, alder, birch, .. } = cast()
    _ = sent_out(ann, details("Candles"), [alder.id, birch.id])
    tab = alder.editor.open_tab("/")
    tab.click("Pass")
    tab.set_network(:offline)
    tab.click("Pass on it")
    expect tab.is_disabled("Keep it for now") and says_too_late(tab)
    tab.set_network(:ok)
    expect becomes_true(10s, () => titles_at(birch) == ["Candles"])
  })
}
