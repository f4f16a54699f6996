// Where letters wait to be sent. Each verse gets letters of its own, and those about verses that
// moved together are queued as one mail.
import json { Json }
import server/jobs
import server/saved_state { Tx }
import ./access
import ./news { Letter }
import ./state { State }

pub data Letters {}

pub Letters is jobs.Queue {
  name = "letters"
  Value = Letter
}

// Two or more letters to one person, which go as one mail.
pub data Bundle { letters: List<Letter> }

pub Bundle is Json { is_saved = true }

pub data Bundles {}

pub Bundles is jobs.Queue {
  name = "bundles"
  Value = Bundle
}

// Queues one mail for each person and each kind of news. Someone who hasn't accepted their
// invitation misses it for good, even if they accept while it would have been held up.
pub fn post(edit tx: Tx, letters: [Letter]) {
  for _, alike in letters.group_by(it => (it.user_id, it.news.kind())) {
    if tx.members.get(alike[0].user_id) is some(member) and not access.has_accepted(member) {
      continue
    }

    if alike is [only] {
      Letters {}.add(edit tx, only.user_id, only)
    } else {
      Bundles {}.add(edit tx, alike[0].user_id, Bundle { letters: alike })
    }
  }
}

// Verses that share a deadline are saved one by one, by the job or by whoever gets to them first.
// So their letters are held, for the change that saves the last verse that's overdue.
pub fn hold(edit db: State, deadline: Moment, verse_id: Str, take letters: List<Letter>) {
  db.held_letters.put((deadline, verse_id), letters)
}

// Queues the letters that are held, a deadline at a time, unless a verse is still overdue.
pub fn post_held(edit db: State, edit tx: Tx) {
  overdue = db.verses.all_by(it => it.deadline.index).through(tx.now)
  if overdue.limit(1).count() > 0 { return }
  for _, held in db.held_letters.all().to_list().group_by(((key, _)) => key.0) {
    post(edit tx, held.flat_map(((_, letters)) => letters))
    for (key, _) in held { db.held_letters.remove(key) }
  }
}
