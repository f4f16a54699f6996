// Choosing who sees a verse and in what order, and sending it out. Each step names publishers and
// not positions, so it still means the same thing if the verse has moved on meanwhile.
import calls { Seen }
import unicode
import server/backend { Now, Tx, User }
import ./access { OpenVerse }
import ./saving
import ./state { State }
import ./verses { Plan }

export mutation add(user: User, edit db: State, edit tx: Tx, id: Text, publisher_id: Text) {
  var journey = access.own_verse(db, user, tx.now, id).journey
  publisher = db.publishers.get(publisher_id) else fail calls.invalid("There's no such publisher.")
  if publisher.is_paused {
    fail calls.invalid("{publisher.name} isn't taking new verses for now.")
  }

  journey.line_up(publisher_id, tx.now)
  saving.save_journey(edit db, edit tx, id, journey)
}

export mutation remove(user: User, edit db: State, edit tx: Tx, id: Text, publisher_id: Text) {
  var journey = access.own_verse(db, user, tx.now, id).journey
  journey.drop_from_line(publisher_id, tx.now)
  saving.save_journey(edit db, edit tx, id, journey)
}

export mutation move(
  user: User,
  edit db: State,
  edit tx: Tx,
  id: Text,
  publisher_id: Text,
  next_id: Text?,
) {
  var journey = access.own_verse(db, user, tx.now, id).journey
  journey.move_in_line(publisher_id, next_id, tx.now)
  saving.save_journey(edit db, edit tx, id, journey)
}

export mutation send_out(user: User, edit db: State, edit tx: Tx, seen: Seen<Plan>) {
  // It goes to the publishers whom the writer saw, in that order.
  claim if succeeds {
    db.verses.row(seen.value.id)?.journey is some(sent)
      and sent.stage is :offered(turn)
      and seen.value.waiting.first() == turn.publisher_id
      and sent.waiting == seen.value.waiting[1..]
  }

  claim if succeeds {
    access.open(old db, user, tx.now, seen.value.id) is some(sent)
      and every id: Text { not is_twin_out(old db, user, tx.now, sent, id) }
  }

  verse = access.own_verse(db, user, tx.now, seen.value.id)
  var journey = copy verse.journey
  journey.send_out(tx.now)
  seen.check_unchanged(Plan(verse))
  check_no_twin_is_out(db, user, tx.now, verse)
  saving.save_journey(edit db, edit tx, verse.id, journey)
}

// A verse that was entered twice by mistake would otherwise reach two publishers at once.
fn check_no_twin_is_out(db: State, user: User, now: Now, verse: OpenVerse) {
  // Different words are never refused, and nor is a copy of another writer's.
  claim if access.standing(db, user) is :writer | :admin {
    fails == any id: Text { is_twin_out(db, user, now, verse, id) }
  }

  text = plain(verse.words.text)
  for other in access.own_verses(db, user, now) {
    if other.journey.stage is :with_writer or plain(other.words.text) != text { continue }
    fail calls.invalid("“{other.words.title}” has the same words, and is already out or sold.")
  }
}

// Whether `id` is a verse of the user's own that's out or sold, with the same words as `verse`.
pub spec fn is_twin_out(db: State, user: User, now: Now, verse: OpenVerse, id: Str) -> Bool {
  access.open(db, user, now, id) is some(other)
    and other.writer_id == user.id
    and other.journey.stage is :offered(_) | :sold(_)
    and plain(other.words.text) == plain(verse.words.text)
}

// Leaves out case, punctuation, how the words are spaced or broken into lines, and whatever is
// invisible.
pub fn plain(text: Str) -> Text {
  visible = unicode.split_where(text, c => c.is_space() or unicode.is_default_ignorable(c)).join("")
  var kept = ""
  for (at, c) in unicode.char_indices(visible) {
    is_emoji = c is '#' | '*' and visible[at + 1..].starts_with(keycap)
    if is_emoji or not is_punctuation(c) { kept.push_char(c) }
  }

  with_one_i(unicode.name_key(kept))
}

// Turkish pairs I with ı and İ with i, and a verse's words can't settle its language. So all four
// are one letter. In a key, I is already i, and İ is an i with a dot among the marks after it.
fn with_one_i(take key: Text) -> Text {
  if not key.contains("ı") and not key.contains("{dot_above}") { return key }
  var kept = "", is_on_i = false
  for c in unicode.nfd(key.replace("ı", "i")).chars {
    if unicode.mark_category(c) is none { is_on_i = c == 'i' }
    if not (is_on_i and c == dot_above) { kept.push_char(c) }
  }

  unicode.nfc(kept)
}

const dot_above: Char = '\u{307}'

// This makes an emoji of the # or * before it.
const keycap = "\u{20e3}"

fn is_punctuation(c: Char) -> Bool { unicode.category(c).label.starts_with("P") }
