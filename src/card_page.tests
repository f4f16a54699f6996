// How a verse is set on its card, and what a buyer copies.
import test_tabs { BoundingBox, BrowserTab, css }
import server/scenarios
import ./desk
import ./main { play }
import ./people { invited }
import ./studio { first_offer, house, sent_out, worded }
import ./verses

const tree = "      *\n     Joy\n    to you\n  and to yours\nthis Christmas time"

test "a buyer copies a verse with all of its indents" with scenarios, test_tabs {
  play(() => {
    ((ann, _), alder) = (invited("ann"), house("Alder"))
    _ = sent_out(ann, worded("Tree", tree), [alder.id])
    alder.editor.send(Server.desk.buy(first_offer(alder.editor)))
    tab = alder.editor.open_tab("/purchases")
    tab.click("Tree")
    tab.click("Copy the words")
    expect tab.copied() == tree
  })
}

test "a verse's indents are saved as they're typed, and outlast an edit" with scenarios, test_tabs {
  play(() => {
    (ann, _) = invited("ann")
    tab = ann.open_tab("/verses/new")
    tab.type("Title", "Tree")
    tab.type("Verse", tree)
    tab.type("Price in dollars", "150")
    tab.click("Save and line up publishers")
    id = Text(tab.address().cut_last('/').1 else panic("it's at /verses/ID"))
    tab.visit("/verses/{id}/edit")
    tab.type("Title", "Fir")
    tab.click("Save")
    saved = ann.send(Server.verses.to_edit(id))
    expect saved.title == "Fir" and saved.text == tree
  })
}

fn previewed_width(tab: BrowserTab, text: Str) -> F64 {
  tab.type("Verse", text)
  tab.bounding_box(css("blockquote")).width
}

test "an indent, or a run of spaces, takes up its room on a card" with scenarios, test_tabs {
  play(() => {
    tab = invited("ann").0.open_tab("/verses/new")
    space = previewed_width(tab, "to you") - previewed_width(tab, "toyou")
    for (text, extra) in [("    to you", 4.0), ("to   you", 2.0)] {
      added = previewed_width(tab, text) - previewed_width(tab, "to you")
      expect (text, (added / space).round()) == (text, extra)
    }
  })
}

// ## Any spacing

table Piece  | text: Str {
  word       | "Joy"
  space      | " "
  tab        | "\t"
  no_break   | "\u{a0}"
  wide_space | "\u{3000}"
  line_break | "\n"
  windows    | "\r\n"
}

// Two of these and a word fit in a verse's 1,000 characters.
type Pieces = List<Piece> where it.size <= 166

test "a buyer copies just what was saved" (before: Pieces, after: Pieces)
    with scenarios, test_tabs {
  text = (before + [:word] + after).map(it => it.text).join("")
  play(() => {
    ((ann, _), alder) = (invited("ann"), house("Alder"))
    _ = sent_out(ann, worded("Joy", text), [alder.id])
    alder.editor.send(Server.desk.buy(first_offer(alder.editor)))
    tab = alder.editor.open_tab("/purchases")
    tab.click("Joy")
    tab.click("Copy the words")
    expect tab.copied() == text
  })
}

// Runs `check` on each card that shows these words, from the writer's preview to the receipt.
fn on_every_card(text: Str, window_width: Int, check: fn(BrowserTab)) {
  ((ann, _), alder) = (invited("ann"), house("Alder"))
  id = sent_out(ann, worded("Joy", text), [alder.id])
  (writer, editor) = (ann.open_tab("/verses/new"), alder.editor.open_tab("/"))
  for tab in [writer, editor] { tab.resize(window_width, 800) }
  writer.type("Verse", text)
  check(writer)
  writer.visit("/verses/{id}")
  check(writer)
  check(editor)
  alder.editor.send(Server.desk.buy(first_offer(alder.editor)))
  editor.visit("/purchases")
  editor.click("Joy")
  check(editor)
}

// Where the words of each line that isn't blank are.
fn lines_shown(tab: BrowserTab) -> List<BoundingBox> {
  tab.bounding_boxes(css("blockquote span")).filter(it => it.width > 0.0)
}

fn is_centered(tab: BrowserTab, left: F64, right: F64) -> Bool {
  card = tab.bounding_box(css(".verse-card"))
  ((left - card.x) - (card.x + card.width - right)).abs() < 1.0
}

test "on every card, indented lines start by their spaces from one edge, as a block in the middle"
    with scenarios, test_tabs {
  set_time_limit(2m)
  (text, indents) = each<(Text, List<F64>)>(
    (tree, [6.0, 5.0, 4.0, 2.0, 0.0]),
    ("   Just the first\nline", [3.0, 0.0]),
    ("\n \n  After blank lines\n\nand with spaces at its end      \n\n", [2.0, 0.0]),
    ("Pasted from a page\n\u{a0}\u{a0}so", [0.0, 2.0]),
  )

  play(() => {
    ruler = invited("bo").0.open_tab("/verses/new")
    space = previewed_width(ruler, "to you") - previewed_width(ruler, "toyou")
    on_every_card(text, 1280, tab => {
      lines = lines_shown(tab)
      edge = lines.map(it => it.x).min() else panic("there are lines")
      expect lines.map(it => ((it.x - edge) / space).round()) == indents
      expect is_centered(tab, edge, lines.map(it => it.x + it.width).max() else edge)
    })
  })
}

test "on every card, a verse with no indents is centered line by line, with its runs of spaces"
    with scenarios, test_tabs {
  set_time_limit(2m)
  play(() => {
    on_every_card("  \ntoyou\nto you    \n  \nto   you\n", 1280, tab => {
      [joined, single, triple] = lines_shown(tab) else panic("three lines have words")
      expect [joined, single, triple].all(it => is_centered(tab, it.x, it.x + it.width))
      expect ((triple.width - joined.width) / (single.width - joined.width)).round() == 3.0
      (line_height, block) = (single.y - joined.y, tab.bounding_box(css("blockquote")))
      expect [triple.y - joined.y, block.height].map(it => (it / line_height).round()) == [3.0, 4.0]
    })
  })
}

test "on a phone, a line of 200 characters wraps inside every card" with scenarios, test_tabs {
  set_time_limit(2m)
  text = each("    " + "Joy ".repeat(49), "    " + "y".repeat(196), "J" + " ".repeat(198) + "y")
  play(() => {
    on_every_card(text, 390, tab => {
      card = tab.bounding_box(css(".verse-card"))
      expect card.x >= 0.0 and card.x + card.width <= 390.0
      expect not tab.overflows_horizontally(css("html, dialog, .verse-card"))
    })
  })
}
