// These tests break each rule in `State.rules` on purpose. The mutations never do, so nothing else
// would notice if a rule were weakened or removed.
import ./journey { with_alder }

// Returns whether the rules let `user_id` make this edit, starting from a State with one publisher.
fn is_allowed(user_id: Str, role: Int = 0, make_edit: fn(edit State)) -> Bool {
  var before = State {}
  before.publishers.insert("alder", Publisher { name: "Alder", wants: "" })
  var after = copy before, tx = saved_state.fake_tx(user_id, Moment.epoch(), role)
  make_edit(edit after)
  saved_state.run_rules(before, after, edit tx)
  tx.broken_rule is none  // It's an Error, whose text() is the rule's message, or else its name.
}

test "only an admin can set someone else's name" {
  expect is_allowed("ann", current => current.names.put("ann", "Ann"))
  expect not is_allowed("bo", current => current.names.put("ann", "Ann"))
  expect is_allowed("bo", Role.admin.rank(), current => current.names.put("ann", "Ann"))
}

test "only an admin changes a publisher, and nobody removes one" {
  (admin, larch) = (Role.admin.rank(), Publisher { name: "Larch", wants: "" })
  expect is_allowed("ann", admin, current => current.publishers.put("larch", larch))
  expect not is_allowed("bo", current => current.publishers.put(each("alder", "larch"), larch))
  expect not is_allowed("ann", admin, current => current.publishers.remove("alder"))
}

test "only an admin says who speaks for a publisher" {
  expect is_allowed("ann", Role.admin.rank(), current => current.editors.put("bo", "alder"))
  expect not is_allowed("bo", Role.editor.rank(), current => current.editors.put("bo", "alder"))
}

test "only its owner changes a saved line-up, and not even an admin" {
  (usual, admin) = (SavedLineUp { name: "Usual", publisher_ids: ["alder"] }, Role.admin.rank())
  expect is_allowed("ann", current => current.line_ups.put(("ann", "1"), usual))
  expect not is_allowed("bo", admin, current => current.line_ups.put(("ann", "1"), usual))
}

// The job that saves a turn's end may be late, and the next publisher's desk mustn't wait for it.
test "a verse that's out is indexed under each publisher who may have it next" {
  var db = State {}
  words =
    Private("ann", Words { title: "Candles", occasion: :birthday, text: "Many happy returns" })
  db.verses.put("1", Verse { writer_id: "ann", words, journey: with_alder() })
  expect db.verses.count_by(it => it.in_line, each("alder", "birch", "cedar")) == 1
}
