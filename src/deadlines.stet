// Saves the end of each turn that runs out. No rule waits for this, since every query and mutation
// works out the turn for itself. But this is how the next publisher hears of their turn, and once
// it's saved, setting the clock back can't reopen the last one.
import server/backend
import server/jobs
import server/saved_state { Tx }
import ./saving
import ./state { State, database }

pub fn add_job(edit router: backend.Router) {
  router.background(
    () => jobs.when_due(database, db => db.verses.times(it => it.deadline), hand_on)
  )
}

fn hand_on(edit db: State, edit tx: Tx, id: Str) {
  verse = db.verses.get(id) else panic("a row that's due is there")
  saving.save_journey(edit db, edit tx, id, verse.journey.as_of(tx.now))
}
