// How a verse is set on its card, and what a buyer copies.
import test_tabs { BrowserTab, css }
import server/scenarios
import ./desk { first_offer }
import ./line_up { worded }
import ./main { play }
import ./people { invited }
import ./studio { house, sent_out }

const tree = "      *\n     Joy\n    to you\n  and to yours\nthis Christmas time"

test "a buyer copies a verse with all of its indents" with scenarios, test_tabs {
  play(() => {
    ((ann, _), alder) = (invited("ann"), house("Alder"))
    _ = sent_out(ann, worded("Tree", tree), [alder.id])
    alder.editor.send(Server.desk.buy(first_offer(alder.editor)))
    tab = alder.editor.open_tab("/purchases")
    tab.click("Tree")
    tab.click("Copy the words")
    expect tab.copied() == tree
  })
}

fn previewed_width(tab: BrowserTab, text: Str) -> F64 {
  tab.type("Verse", text)
  tab.bounding_box(css("blockquote")).width
}

test "an indent, or a run of spaces, takes up its room on a card" with scenarios, test_tabs {
  play(() => {
    tab = invited("ann").0.open_tab("/verses/new")
    space = previewed_width(tab, "to you") - previewed_width(tab, "toyou")
    for (text, extra) in [("    to you", 4.0), ("to   you", 2.0)] {
      added = previewed_width(tab, text) - previewed_width(tab, "to you")
      expect (text, (added / space).round()) == (text, extra)
    }
  })
}
