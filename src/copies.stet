// A writer's verse is a copy of another of theirs if it has the same words, once both are made
// plain. One that was entered twice by mistake mustn't reach two publishers at once, or sell twice.
import calls
import unicode
import server/backend { Now, User }
import ./access { OpenVerse }
import ./state { State }

// ## Finding a copy

// Whether `id` is a verse of the user's own that's out or sold, with the same words as `verse`.
pub spec fn is_copy_out(db: State, user: User, now: Now, verse: OpenVerse, id: Str) -> Bool {
  access.open(db, user, now, id) is some(other)
    and other.writer_id == user.id
    and other.journey.stage is :offered(_) | :sold(_)
    and plain(other.words.text) == plain(verse.words.text)
}

pub fn check_none_is_out(db: State, user: User, now: Now, verse: OpenVerse) {
  // Different words are never refused, and nor is a copy of another writer's.
  claim if access.standing(db, user) is :writer | :admin {
    fails == any id: Text { is_copy_out(db, user, now, verse, id) }
  }

  text = plain(verse.words.text)
  title = titles_out(db, user, now, [text], :oldest).get(text) else return
  fail calls.invalid("“{title}” has the same words, and is already out or sold.")
}

// Which to name, if an earlier release has let out several verses with the same words.
pub type Naming = oldest | newest

// For each of these plain texts that the user has out or sold, the title that it has there.
pub fn titles_out(
  db: State,
  user: User,
  now: Now,
  texts: [Text],
  naming: Naming,
) -> Map<Text, Text> {
  claim succeeds == (access.standing(db, user) is :writer | :admin)
  claim if succeeds {
    every verse: OpenVerse {
      if texts.has(plain(verse.words.text)) {
        result.has(plain(verse.words.text))
          == any id: Text { is_copy_out(db, user, now, verse, id) }
      }
    }
  }

  titles_among(access.own_verses(db, user, now), texts, naming)
}

// `verses` has the oldest first. Making a text plain is slow, so this does it at most once for each
// verse, and stops when it has found all that it's looking for.
fn titles_among(take verses: List<OpenVerse>, texts: [Text], naming: Naming) -> Map<Text, Text> {
  claim every text: Text {
    result.has(text) == (texts.has(text) and verses.any(it => is_out_with(it, text)))
  }

  if naming is :newest { verses.reverse() }
  var titles = Map<Text, Text>()
  for done, verse in verses {
    invariant every text: Text {
      titles.has(text) == (texts.has(text) and verses[..done].any(it => is_out_with(it, text)))
    }

    if verse.journey.stage is :with_writer { continue }
    text = plain(verse.words.text)
    if not texts.has(text) or titles.has(text) { continue }
    titles[text] = verse.words.title
    if texts.all(it => titles.has(it)) { break }
  }

  titles
}

spec fn is_out_with(verse: OpenVerse, text: Str) -> Bool {
  verse.journey.stage is :offered(_) | :sold(_) and plain(verse.words.text) == text
}

// ## Which words are the same

// Leaves out case, punctuation, how the words are spaced or broken into lines, and whatever is
// invisible.
pub fn plain(text: Str) -> Text {
  visible = unicode.split_where(text, c => c.is_space() or unicode.is_default_ignorable(c)).join("")
  var kept = ""
  for (at, c) in unicode.char_indices(visible) {
    is_emoji = c is '#' | '*' and visible[at + 1..].starts_with(keycap)
    if is_emoji or not is_punctuation(c) { kept.push_char(c) }
  }

  with_one_i(unicode.name_key(kept))
}

// Turkish pairs I with ı and İ with i, and a verse's words can't settle its language. So all four
// are one letter. In a key, I is already i, and İ is an i with a dot among the marks after it.
fn with_one_i(take key: Text) -> Text {
  if not key.contains("ı") and not key.contains("{dot_above}") { return key }
  var kept = "", is_on_i = false
  for c in unicode.nfd(key.replace("ı", "i")).chars {
    if unicode.mark_category(c) is none { is_on_i = c == 'i' }
    if not (is_on_i and c == dot_above) { kept.push_char(c) }
  }

  unicode.nfc(kept)
}

const dot_above: Char = '\u{307}'

// This makes an emoji of the # or * before it.
const keycap = "\u{20e3}"

fn is_punctuation(c: Char) -> Bool { unicode.category(c).label.starts_with("P") }
