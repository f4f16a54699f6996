// Saves each change to a verse's journey, together with the mail that it calls for.
import server/backend { Now }
import server/saved_state { Tx }
import ./journey { Journey }
import ./news { Letter, letters_about }
import ./outbox
import ./state { State, Verse }

// This compares the journey with what was saved, so whichever change first records a new turn sends
// the news of it.
pub fn save_journey(edit db: State, edit tx: Tx, id: Str, journey: Journey) {
  outbox.post(edit tx, record(edit db, tx.now, id, journey))
  outbox.post_held(edit db, edit tx)
}

// The same for verses that move together, by id.
pub fn save_journeys(edit db: State, edit tx: Tx, journeys: [(Text, Journey)]) {
  proved require journeys.all_distinct(it => it.0)
  claim are_saved(journeys, old db, db)

  spec before = db
  var letters = List<Letter>()
  for done, (id, journey) in journeys {
    invariant are_saved(journeys[..done], before, db)

    letters += record(edit db, tx.now, id, journey)
  }

  outbox.post(edit tx, letters)
  outbox.post_held(edit db, edit tx)
}

// Whether these verses have these journeys, and no verse has changed in any other way.
spec fn are_saved(journeys: [(Text, Journey)], before: State, after: State) -> Bool {
  (every it in journeys {
    before.verses.row(it.0) is some(saved)
      and after.verses.row(it.0) == Verse { ..saved, journey: it.1 }
  })
    and every id: Text {
      journeys.any(it => it.0 == id) or after.verses.row(id) == before.verses.row(id)
    }
}

// Returns the letters about what this change decides, and holds those about a deadline.
fn record(edit db: State, now: Now, id: Str, journey: Journey) -> List<Letter> {
  saved = db.verses.get(id) else panic("the caller has just read it")
  current = Verse { ..saved, journey: saved.journey.as_of(now) }
  if current.journey.past.size > saved.journey.past.size
      and current.journey.past.last() is some(ran_out) {
    outbox.hold(edit db, ran_out.turn.ends, id, letters_about(db, id, saved, current.journey))
  }

  db.verses.put(id, Verse { ..saved, journey })
  letters_about(db, id, current, journey)
}
