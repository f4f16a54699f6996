// These break each rule about verses on purpose. The mutations never do, so nothing else would
// notice if one were weakened. Each goes through `State.rules`, and names the rule that refused.
import server/private_rows { Private }
import server/saved_state
import ./journey { PastTurn, Sale, day, turn, with_alder }
import ./roles { Role }
import ./state { State, Words }

fn sample(text: Str = "Many happy returns") -> Verse {
  words = Words { title: "Returns", occasion: :birthday, text }
  Verse { writer_id: "ann", words: Private("ann", words), journey: with_alder() }
}

// Returns the name of the rule that's broken, or "". Al is Alder's editor, and Bea is Birch's.
// Abe is listed for Alder, but has lost the role.
fn broken_by(user_id: Str, on_day: Int, before: Verse?, after: Verse?) -> Text {
  role = if user_id is "al" | "bea" { Role.editor } else { Role.writer }
  var start = State {}, tx = saved_state.fake_tx(user_id, day(on_day), role.rank())
  start.editors.put("abe", "alder")
  start.editors.put("al", "alder")
  start.editors.put("bea", "birch")
  if before is some(verse) { start.verses.put("1", verse) }
  var end = copy start
  if after is some(verse) { end.verses.put("1", verse) } else { end.verses.remove("1") }
  saved_state.run_rules(start, end, edit tx)
  if tx.broken_rule is some(rule) { "{rule.text()}" } else { "" }
}

// The same for an edit of the sample's journey, which starts as it stands on that day.
fn broken_by_edit(user_id: Str, on_day: Int, make_edit: fn(edit Journey)) -> Text {
  var journey = with_alder().as_of(day(on_day))
  make_edit(edit journey)
  broken_by(user_id, on_day, sample(), Verse { ..sample(), journey })
}

test "only its writer adds or deletes a verse, and not while it's out" {
  rule = "only its writer adds or deletes a verse, and not while it's out"
  draft = Verse { ..sample(), journey: Journey { terms: with_alder().terms } }
  expect broken_by("ann", 0, none, draft) == "" and broken_by("ann", 30, sample(), none) == ""
  expect broken_by("bo", 0, none, draft) == rule
  expect broken_by("ann", 0, none, sample()) == rule
  expect broken_by("ann", 30, none, Verse { ..draft, journey: with_alder().as_of(day(30)) }) == rule
  expect broken_by("bo", 0, draft, none) == rule
  expect broken_by("ann", 29, sample(), none) == rule
  expect broken_by("ann", 0, draft, Verse { ..draft, writer_id: "bo" }) == rule
}

test "words and terms stay as they are while a verse is out" {
  rule = "words and terms only change in their writer's hands, or by a new price as a turn ends"
  expect broken_by_edit("ann", 30, journey => { journey.terms.price = 1.00 }) == ""
  expect broken_by_edit(each("ann", "al"), 1, journey => { journey.terms.price = 1.00 }) == rule
  expect broken_by_edit("bo", 30, journey => { journey.terms.days = 1 }) == rule
  expect broken_by("ann", 1, sample(), sample("Other words")) == rule
}

// The same for a verse whose writer has set a new price of $120.
fn broken_after_new_price(user_id: Str, on_day: Int, make_edit: fn(edit Journey)) -> Text {
  before = Verse { ..sample(), journey: Journey { ..with_alder(), new_price: 120.00 } }
  var journey = before.journey.as_of(day(on_day))
  make_edit(edit journey)
  broken_by(user_id, on_day, before, Verse { ..before, journey })
}

test "a new price comes in just as the turn ends" {
  rule = "words and terms only change in their writer's hands, or by a new price as a turn ends"
  expect broken_after_new_price("", each(10, 25, 30), _ => {}) == ""
  expect broken_after_new_price("al", 2, journey => journey.pass("alder", "", day(2))) == ""
  expect broken_after_new_price("ann", 2, journey => { journey.terms.price = 120.00 }) == rule
  expect broken_after_new_price("", 10, journey => { journey.terms.price = 150.00 }) == rule
  expect rule == broken_after_new_price("al", 2, journey => {
    journey.pass("alder", "", day(2))
    journey.terms.price = 150.00
  })

  expect rule == broken_after_new_price("al", 2, journey => {
    journey.buy("alder", "al", day(2))
    journey.terms.price = 120.00
  })
}

test "only its writer sets a new price, or takes one back" {
  (rule, other) = ("only its writer sets a new price", each("bo", "al", ""))
  expect broken_by_edit("ann", 2, journey => journey.set_price(120.00, day(2))) == ""
  expect broken_by_edit(other, 2, journey => journey.set_price(120.00, day(2))) == rule
  expect broken_after_new_price(other, 2, journey => { journey.new_price = none }) == rule
  expect broken_after_new_price("al", 2, journey => journey.buy("alder", "al", day(2))) == ""
  expect rule == broken_by_edit("al", 2, journey => {
    journey.pass("alder", "", day(2))
    journey.set_price(120.00, day(2))
  })
}

test "a verse that's sold or is with its writer has no new price" {
  expect broken_by_edit("ann", 30, journey => { journey.new_price = 120.00 })
    == "a new price only waits while a verse is out"

  var repriced = sold_to_alder(8)
  repriced.journey.new_price = 120.00
  expect broken_by("ann", 9, sold_to_alder(8), repriced)
    == "a verse is sold once, to the publisher whose turn it is"
}

fn sold_to_alder(on_day: Int) -> Verse {
  sale = Sale { turn: turn("alder", 0, 10), at: day(on_day), editor_id: "al" }
  Verse { ..sample(), journey: Journey { ..with_alder(), stage: :sold(sale), waiting: [] } }
}

test "a verse is sold once, to the publisher whose turn it is" {
  rule = "a verse is sold once, to the publisher whose turn it is"
  expect broken_by("al", 9, sample(), sold_to_alder(9)) == ""
  expect broken_by("al", 10, sample(), sold_to_alder(each(9, 10))) == rule
  expect broken_by(each("ann", "bea", "abe"), 9, sample(), sold_to_alder(9)) == rule
  expect broken_by(each("ann", "al"), 9, sold_to_alder(8), sample()) == rule
  expect broken_by("ann", 40, sold_to_alder(8), none) != ""
}

test "a clock that's set back can't date a sale or a pass before its turn" {
  expect broken_by("al", -1, sample(), sold_to_alder(0)) == ""
  expect broken_by("al", -1, sample(), sold_to_alder(each(-1, 1)))
    == "a verse is sold once, to the publisher whose turn it is"

  expect broken_by_edit("al", -1, journey => journey.pass("alder", "", day(-1))) == ""
  expect broken_by_edit("al", -1, journey => { journey.stage = :offered(turn("birch", -1, 9)) })
    == "the next publisher gets a full turn at once, and can extend it once"
}

test "only its publisher changes a turn, and only its writer sends a verse out" {
  rule = "only whoever has a verse can move it on"
  expect broken_by_edit("al", 2, journey => journey.pass("alder", "", day(2))) == ""
  expect broken_by_edit(each("ann", "bea"), 2, journey => journey.pass("alder", "", day(2))) == rule
  expect broken_by_edit("ann", 2, journey => journey.extend("alder", day(2))) == rule
  unsent = Verse { ..sample(), journey: Journey { ..with_alder(), stage: :with_writer } }
  expect broken_by("al", 0, unsent, sample()) == rule
}

test "the next turn is a full one that starts at once, and a turn is extended once" {
  rule = "the next publisher gets a full turn at once, and can extend it once"
  wrong =
    each(turn("birch", 2, 10), turn("birch", 10, 20), turn("cedar", 2, 12), turn("alder", 0, 13))
  expect broken_by_edit("al", 2, journey => { journey.stage = :offered(wrong) }) == rule
  expect broken_by_edit("al", 2, journey => { journey.stage = :with_writer }) == rule

  var once = sample()
  once.journey.extend("alder", day(2))
  var twice = copy once
  twice.journey.stage = :offered(Turn { ..turn("alder", 0, 16), is_extended: true })
  expect broken_by("al", 2, sample(), once) == "" and broken_by("al", 2, once, twice) == rule
}

test "a new line-up begins with a full turn, by its writer's choice, and not with a second look" {
  rule = "the next publisher gets a full turn at once, and can extend it once"
  expect broken_by_edit("ann", 31, journey => journey.send_out_to(["dogwood"], day(31))) == ""
  expect broken_by_edit("ann", 31, journey => journey.send_out_to(["birch"], day(31))) == rule
  expect broken_by_edit("bo", 31, journey => journey.send_out_to(["dogwood"], day(31)))
    == "only whoever has a verse can move it on"

  wrong = each(turn("dogwood", 31, 40), turn("dogwood", 30, 40))
  expect broken_by_edit("ann", 31, journey => { journey.stage = :offered(wrong) }) == rule
  expect broken_by_edit("al", 2, journey => { journey.stage = :offered(turn("dogwood", 2, 12)) })
    == rule
}

test "only its writer arranges a line-up" {
  expect broken_by_edit("ann", 2, journey => journey.waiting.reverse()) == ""
  expect broken_by_edit(each("al", "bo"), 2, journey => journey.drop_from_line("birch", day(2)))
    == "only its writer arranges a line-up"
}

test "anyone may record a turn that has run out, and nobody rewrites one" {
  expect broken_by_edit("", 25, _ => {}) == ""
  expect broken_by_edit("ann", 25, journey => { journey.past[0].ending = :passed("") })
    == "past turns are never rewritten"
}

test "a pass is recorded just as it happened, and no turn is made up" {
  rule = "a turn is recorded when it ends, just as it was"
  var last_look = sample()
  last_look.journey.waiting = []
  var passed = copy last_look.journey
  passed.pass("alder", "", day(2))
  true_record = copy passed.past[0]
  expect broken_by("al", 2, last_look, Verse { ..sample(), journey: passed }) == ""
  expect broken_by_edit("ann", each(2, 30), journey => journey.past.push(true_record)) == rule

  passed.past = each<List<PastTurn>>(
    [],
    [true_record, true_record],
    [PastTurn { ..true_record, ending: :ran_out }],
    [PastTurn { ..true_record, turn: turn("alder", 0, 10) }],
    [PastTurn { ..true_record, turn: turn("birch", 0, 2) }],
    [PastTurn { ..true_record, turn: Turn { ..true_record.turn, is_extended: true } }],
  )
  expect broken_by("al", 2, last_look, Verse { ..sample(), journey: passed }) == rule
}

test "turns that overlap are refused, unless an earlier release saved them" {
  first = PastTurn { turn: turn("dogwood", -10, 0), ending: :ran_out }
  expect Journey { ..with_alder(), past: [first] }.is_in_order()

  past = each<List<PastTurn>>(
    [PastTurn { ..first, turn: turn("dogwood", -10, 1) }],
    [PastTurn { ..first, turn: turn("dogwood", 0, -1) }],
    [first, first],
  )
  misdated = Verse { ..sample(), journey: Journey { ..with_alder(), past } }
  expect not misdated.journey.is_in_order()

  var sold = copy misdated
  sold.journey.buy("alder", "al", day(2))
  expect not sold.journey.is_in_order() and broken_by("al", 2, misdated, sold) == ""
}

test "no change puts a publisher in a line-up twice, even the one who has the verse" {
  expect broken_by_edit("ann", 2, journey => journey.waiting.push(each("alder", "birch", "cedar")))
    == "a publisher is in a line-up at most once"
  expect broken_by_edit("ann", 10, journey => journey.waiting.push("alder")) == ""
}

test "a running turn has a length" {
  expect turn_has_a_length(with_alder())
  expect not turn_has_a_length(Journey {
    ..with_alder(),
    stage: :offered(turn("alder", 1, each(0, 1))),
  })
}
