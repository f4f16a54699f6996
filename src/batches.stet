// Sending several verses out at once, with a saved line-up. A mutation that fails saves nothing, so
// a batch goes whole or not at all.
import calls { Seen }
import server/backend { Now, Tx, User }
import ../share/batch { largest_batch }
import ./access { OpenVerse }
import ./copies { is_copy_out, plain }
import ./journey { Journey, Turn }
import ./saving
import ./state { State }
import ./verses { Plan }

// ## The preview

pub type Reason = had_a_turn | paused

pub data LeftOut { publisher_id: Text, reason: Reason }

// A verse as it would be sent now. The writer confirms its `plan`, which has no dates, so that time
// passing doesn't change it. `fault` says why it would have the batch refused.
pub data Previewed { plan: Plan, left_out: List<LeftOut>, runs_out: Moment?, fault: Text? }

export query preview(
  user: User,
  db: State,
  now: Now,
  line_up_id: Text,
  ids: List<Text>,
) -> List<Previewed> {
  claim if succeeds { result.size == ids.size and 1 <= ids.size <= 50 }
  claim if succeeds {
    every it in result {
      if it.fault is none { may_send(it.plan, line_up_id, db, user, now) }
    }
  }

  claim if succeeds { has_no_copies(result) }

  line = access.own_line_up(db, user, line_up_id).publisher_ids
  if not 1 <= ids.size <= largest_batch {
    fail calls.invalid("A batch has from 1 to {largest_batch} verses.")
  }

  // Making a text plain is slow, so it's done once for each verse and not for each pair.
  chosen = ids.map(id => at_rest(db, user, now, id))
  texts = chosen.map(verse => plain(verse.words.text))
  out = copies.titles_out(db, user, now, texts, :newest)
  var batch = List<Previewed>()
  for done, verse in chosen {
    invariant batch.size == done and has_no_copies(batch)
    invariant every i, it in batch { texts[i] == plain(it.plan.details.text) }
    invariant every it in batch {
      if it.fault is none { may_send(it.plan, line_up_id, db, user, now) }
    }

    (title, text) = (verse.words.title, texts[done])
    prove text == plain(verse.words.text) and texts.has(text)
    var next = previewed(db, verse, line, now)
    if out.get(text) is some(other) {
      next.fault = "“{title}” has the same words as “{other}”, which is already out or sold."
    } else if texts[..done].find(text) is some(place) {
      other = batch[place].plan.details.title
      next.fault = "“{title}” has the same words as “{other}”, which is in this batch too."
    }

    batch.push(next)
  }

  batch
}

// Whether this is the user's own verse as it stands, is with them and has no copy that's out or
// sold, and is for just those in their saved line-up who may have it, in order.
spec fn may_send(plan: Plan, line_up_id: Str, db: State, user: User, now: Now) -> Bool {
  verse = access.open(db, user, now, plan.id) else return false
  chosen = db.line_ups.row((user.id, line_up_id)) else return false
  access.standing(db, user) is :writer | :admin
    and verse.writer_id == user.id
    and verse.journey.stage is :with_writer
    and plan.details == Plan(verse).details
    and plan.waiting == chosen.publisher_ids.filter(id => may_have(db, verse.journey, id))
    and not plan.waiting.is_empty()
    and plan.waiting.all_distinct(id => id)
    and every id: Text { not is_copy_out(db, user, now, verse, id) }
}

spec fn may_have(db: State, journey: Journey, publisher_id: Str) -> Bool {
  db.publishers.row(publisher_id)?.is_paused == false
    and every record in journey.past { record.turn.publisher_id != publisher_id }
}

// Whether each verse that's a copy of an earlier one has a fault.
spec fn has_no_copies(batch: [Previewed]) -> Bool {
  every i, it in batch {
    it.fault is not none or every j in 0..i {
      plain(batch[j].plan.details.text) != plain(it.plan.details.text)
    }
  }
}

fn at_rest(db: State, user: User, now: Now, id: Str) -> OpenVerse {
  claim if succeeds {
    access.open(db, user, now, id) == result
      and (result.id, result.writer_id) == (id, user.id)
      and result.journey.stage is :with_writer
  }

  verse = access.verse_to_batch(db, user, now, id)
  match verse.journey.stage {
    :with_writer => verse
    :offered(_) => fail calls.invalid("“{verse.words.title}” is already out with a publisher.")
    :sold(_) => fail calls.invalid("“{verse.words.title}” has been sold.")
  }
}

fn previewed(db: State, verse: OpenVerse, line: [Text], now: Now) -> Previewed {
  claim result.plan == Plan { ..Plan(verse), waiting: result.plan.waiting }
  claim result.plan.waiting == line.filter(id => may_have(db, verse.journey, id))
  claim if line.all_distinct(id => id) { result.plan.waiting.all_distinct(id => id) }
  claim (result.fault is none) == not result.plan.waiting.is_empty()

  var waiting = List<Text>(), left_out = List<LeftOut>()
  for publisher_id in line {
    publisher = db.publishers.get(publisher_id) else panic("no publisher is ever removed")
    if verse.journey.past.any(record => record.turn.publisher_id == publisher_id) {
      left_out.push(LeftOut { publisher_id, reason: :had_a_turn })
    } else if publisher.is_paused {
      left_out.push(LeftOut { publisher_id, reason: :paused })
    } else {
      waiting.push(publisher_id)
    }
  }

  no_publisher: Text = "“{verse.words.title}” has no publisher left in this line-up."
  Previewed {
    plan: Plan { ..Plan(verse), waiting },
    left_out,
    runs_out: Journey { ..verse.journey, waiting }.forecast(now).last()?.ends,
    fault: if waiting.is_empty() { no_publisher } else { none },
  }
}

// ## Sending

export mutation send(
  user: User,
  edit db: State,
  edit tx: Tx,
  line_up_id: Text,
  seen: Seen<List<Plan>>,
) {
  spec plans = seen.value
  claim if succeeds { 1 <= plans.size <= 50 }
  claim if succeeds { plans.all_distinct(plan => plain(plan.details.text)) }
  claim if succeeds {
    every plan in plans {
      may_send(plan, line_up_id, old db, user, old tx.now)
        and db.verses.row(plan.id) is some(saved)
        and is_sent(saved.journey, plan, old db, old tx.now)
    }
  }

  claim every id: Text {
    plans.any(plan => plan.id == id) or db.verses.row(id) == (old db).verses.row(id)
  }

  current = preview(user, db, tx.now, line_up_id, seen.value.map(plan => plan.id))
  var journeys = List<(Text, Journey)>()
  for place, plan in seen.value {
    invariant journeys.size == place
    invariant every i, (id, journey) in journeys {
      id == plans[i].id
        and current[i].plan == plans[i]
        and current[i].fault is none
        and is_sent(journey, plans[i], db, tx.now)
    }

    check_as_previewed(plan, current[place])
    var journey = access.own_verse(db, user, tx.now, plan.id).journey
    journey.send_out_to(plan.waiting, tx.now)
    journeys.push((plan.id, journey))
  }

  saving.save_journeys(edit db, edit tx, journeys)
}

// Whether the plan's first publisher has begun a full turn, with the rest waiting in order.
spec fn is_sent(journey: Journey, plan: Plan, db: State, now: Now) -> Bool {
  was = db.verses.row(plan.id)?.journey.as_of(now) else return false
  publisher_id = plan.waiting.first() else return false
  starts = max(now, was.past.last()?.turn.ends else now)
  (journey.terms, journey.past) == (was.terms, was.past)
    and journey.stage
      == :offered(Turn { publisher_id, starts, ends: starts + 24h * was.terms.days })
    and starts < starts + 24h * was.terms.days
    and journey.waiting == plan.waiting[1..]
}

fn check_as_previewed(seen: Plan, current: Previewed) {
  if current.fault is some(why) { fail calls.invalid("{why} Nothing was sent.") }
  if seen == current.plan { return }
  changed = if seen.details == current.plan.details { "publishers" } else { "words or terms" }
  fail calls.invalid(
    "The {changed} for “{current.plan.details.title}” have changed since the preview. Nothing was sent."
  )
}
