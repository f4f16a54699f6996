// Sending several verses out at once, with a saved line-up. A mutation that fails saves nothing, so
// a batch goes whole or not at all.
import calls { Seen }
import server/backend { Now, Tx, User }
import ../share/batch { largest_batch }
import ./access { OpenVerse }
import ./journey { Journey }
import ./line_up
import ./news
import ./state { State }
import ./verses { Plan }

pub type Reason = had_a_turn | paused

pub data LeftOut { publisher_id: Text, reason: Reason }

// A verse as it would be sent now. The writer confirms its `plan`, which has no dates, so that time
// passing doesn't change it. `fault` says why it would have the batch refused.
pub data Previewed { plan: Plan, left_out: List<LeftOut>, runs_out: Moment?, fault: Text? }

export query preview(
  user: User,
  db: State,
  now: Now,
  line_up_id: Text,
  ids: List<Text>,
) -> List<Previewed> {
  line = access.own_line_up(db, user, line_up_id).publisher_ids
  if not 1 <= ids.size <= largest_batch {
    fail calls.invalid("A batch has from 1 to {largest_batch} verses.")
  }

  batch = ids.map(id => at_rest(db, user, now, id))
  faults = copies(db, user, now, batch)
  List.filled_by(batch.size, i => previewed(db, batch[i], line, faults[i], now))
}

export mutation send(
  user: User,
  edit db: State,
  edit tx: Tx,
  line_up_id: Text,
  seen: Seen<List<Plan>>,
) {
  current = preview(user, db, tx.now, line_up_id, seen.value.map(plan => plan.id))
  for i, plan in seen.value { check_as_previewed(plan, current[i]) }

  journeys = seen.value.map(plan => {
    var journey = access.own_verse(db, user, tx.now, plan.id).journey
    journey.send_out_to(plan.waiting, tx.now)
    (plan.id, journey)
  })

  news.save_journeys(edit db, edit tx, journeys)
}

fn check_as_previewed(seen: Plan, current: Previewed) {
  if current.fault is some(why) { fail calls.invalid("{why} Nothing was sent.") }
  if seen == current.plan { return }
  changed = if seen.details == current.plan.details { "publishers" } else { "words or terms" }
  fail calls.invalid(
    "The {changed} for “{current.plan.details.title}” have changed since the preview. Nothing was sent."
  )
}

fn at_rest(db: State, user: User, now: Now, id: Str) -> OpenVerse {
  verse = access.verse_to_batch(db, user, now, id)
  match verse.journey.stage {
    :with_writer => verse
    :offered(_) => fail calls.invalid("“{verse.words.title}” is already out with a publisher.")
    :sold(_) => fail calls.invalid("“{verse.words.title}” has been sold.")
  }
}

fn previewed(db: State, verse: OpenVerse, line: [Text], as_copy: Text?, now: Now) -> Previewed {
  waiting = line.filter(id => reason_to_leave_out(db, verse.journey, id) is none)
  Previewed {
    plan: Plan { ..Plan(verse), waiting },
    left_out: line.filter_map(publisher_id => {
      LeftOut { publisher_id, reason: try reason_to_leave_out(db, verse.journey, publisher_id) }
    }),
    runs_out: Journey { ..verse.journey, waiting }.forecast(now).last()?.ends,
    fault: if waiting.is_empty() {
      "“{verse.words.title}” has no publisher left in this line-up."
    } else {
      as_copy
    },
  }
}

fn reason_to_leave_out(db: State, journey: Journey, publisher_id: Str) -> Reason? {
  if journey.past.any(record => record.turn.publisher_id == publisher_id) { return :had_a_turn }
  publisher = db.publishers.get(publisher_id) else panic("no publisher is ever removed")
  if publisher.is_paused { :paused } else { none }
}

// For each verse, what it's a copy of, if anything. That's slow to work out from a verse's words,
// so it's done once for each and not for each pair.
fn copies(db: State, user: User, now: Now, batch: [OpenVerse]) -> List<Text?> {
  out = access.own_verses(db, user, now).filter(it => it.journey.stage is not :with_writer)
  texts_out = out.map(it => line_up.plain(it.words.text))
  texts = batch.map(it => line_up.plain(it.words.text))
  List.filled_by(batch.size, i => {
    if texts_out.find(texts[i]) is some(place) {
      some(copy_of(batch[i], out[place], "is already out or sold"))
    } else if texts[..i].find(texts[i]) is some(place) {
      some(copy_of(batch[i], batch[place], "is in this batch too"))
    } else {
      none
    }
  })
}

fn copy_of(verse: OpenVerse, other: OpenVerse, whereabouts: Str) -> Text {
  "“{verse.words.title}” has the same words as “{other.words.title}”, which {whereabouts}."
}
