// What may become of a verse in one change. `State.rules` holds every mutation and job to these.
//
// They say again, from the outside, what decisions.stet does. Keep the two apart, so that one slip
// can't change both.
import server/change_time { ChangeTime }
import ./journey { Journey, Terms, Turn }
import ./state { Verse }

// Who is making a change, and when. A job has no user, and only an editor has a publisher.
pub data Actor { user_id: Text, publisher_id: Text?, now: ChangeTime }

pub fn only_writer_adds_or_deletes(before: Verse?, after: Verse?, actor: Actor) -> Bool {
  match (before, after) {
    (none, some(added)) => added.writer_id == actor.user_id
      and added.journey.stage is :with_writer
      and added.journey.past.is_empty()
    (some(deleted), none) => is_in_writers_hands(deleted, actor)
    else => before?.writer_id == after?.writer_id
  }
}

// The words and terms stay as they are for a whole turn, and any new price comes in as it ends.
pub fn offer_changes_only_between_turns(before: Verse, after: Verse, actor: Actor) -> Bool {
  if is_in_writers_hands(before, actor) { return true }
  was = before.journey.as_of(actor.now)
  has_turn_ended = after.journey.past.size > was.past.size
  price = if has_turn_ended { was.new_price else was.terms.price } else { was.terms.price }
  after.words == before.words and after.journey.terms == Terms { ..was.terms, price }
}

// Anyone else's change does away with a new price just when it ends the turn.
pub fn only_writer_sets_price(before: Verse, after: Verse, actor: Actor) -> Bool {
  (was, journey) = (before.journey.as_of(actor.now), after.journey)
  if before.writer_id == actor.user_id { return true }
  has_turn_ended =
    journey.past.size > was.past.size or (was.stage is :offered(_) and journey.stage is :sold(_))

  if has_turn_ended { journey.new_price is none } else { journey.new_price == was.new_price }
}

fn is_in_writers_hands(verse: Verse, actor: Actor) -> Bool {
  verse.writer_id == actor.user_id and verse.journey.as_of(actor.now).stage is :with_writer
}

pub fn is_sold_once_and_in_turn(before: Verse, after: Verse, actor: Actor) -> Bool {
  if before.journey.stage is :sold(_) { return after == before }
  :sold(sale) = after.journey.stage else return true
  before.journey.turn_at(actor.now) == sale.turn
    and sale.turn.publisher_id == actor.publisher_id
    and sale.at == max(actor.now, sale.turn.starts)
    and sale.turn.starts <= sale.at < sale.turn.ends
}

// A running turn is its publisher's to change, and a verse that's at rest is its writer's.
pub fn only_holder_moves_it(before: Verse, after: Verse, actor: Actor) -> Bool {
  was = before.journey.as_of(actor.now)
  if after.journey.stage == was.stage { return true }
  match was.stage {
    :offered(turn) => turn.publisher_id == actor.publisher_id
    :with_writer => before.writer_id == actor.user_id
    :sold(_) => false
  }
}

pub fn turns_are_full(before: Verse, after: Verse, actor: Actor) -> Bool {
  was = before.journey.as_of(actor.now)
  if after.journey.stage == was.stage { return true }
  match after.journey.stage {
    :offered(turn) => is_next_turn(was, turn, actor.now)
      or is_first_extension(was, turn)
      or begins_new_line_up(was, turn, actor.now)
    :with_writer => was.waiting.is_empty()
    :sold(_) => true
  }
}

fn is_next_turn(was: Journey, turn: Turn, now: Moment) -> Bool {
  publisher_id = was.waiting.first() else return false
  came_back = was.past.last()?.turn.ends else now
  starts = max(now, if was.stage is :offered(passed) { passed.starts } else { came_back })
  turn == Turn { publisher_id, starts, ends: starts + 24h * was.terms.days }
}

// A batch replaces a verse's line-up and sends it out in one change, and never for a second look.
fn begins_new_line_up(was: Journey, turn: Turn, now: Moment) -> Bool {
  was.stage is :with_writer
    and was.past.all(record => record.turn.publisher_id != turn.publisher_id)
    and is_next_turn(Journey { ..was, waiting: [turn.publisher_id] }, turn, now)
}

fn is_first_extension(was: Journey, turn: Turn) -> Bool {
  :offered(running) = was.stage else return false
  ends = running.ends + 24h * was.terms.extra_days
  not running.is_extended and turn == Turn { ..running, ends, is_extended: true }
}

// Anyone else's change takes a publisher out of the line only by giving them their turn.
pub fn only_writer_arranges_line(before: Verse, after: Verse, actor: Actor) -> Bool {
  (was, journey) = (before.journey.as_of(actor.now), after.journey)
  if before.writer_id == actor.user_id or journey.stage is :sold(_) { return true }
  if journey.past.size > was.past.size and not was.waiting.is_empty() {
    journey.waiting == was.waiting[1..]
  } else {
    journey.waiting == was.waiting
  }
}

pub fn keeps_past_turns(before: Verse, after: Verse, actor: Actor) -> Bool {
  after.journey.past.starts_with(before.journey.as_of(actor.now).past)
}

// Beyond the turns that have run out, the record gains a turn just when its publisher passes.
pub fn records_just_what_happened(before: Verse, after: Verse, actor: Actor) -> Bool {
  (was, journey) = (before.journey.as_of(actor.now), after.journey)
  :offered(running) = was.stage else return journey.past.size == was.past.size
  if journey.past.size == was.past.size {
    :offered(turn) = journey.stage else return journey.stage is :sold(_)
    return turn == running or is_first_extension(was, turn)
  }

  has_moved_on = match journey.stage {
    :offered(turn) => is_next_turn(was, turn, actor.now)
    :with_writer => true
    :sold(_) => false
  }

  has_moved_on
    and journey.past.size == was.past.size + 1
    and journey.past.last() is some(record)
    and record.ending is :passed(_)
    and record.turn == Turn { ..running, ends: max(actor.now, running.starts) }
}

// ## What's true of every saved verse

// The publisher who has the verse counts as being in its line-up.
pub fn has_no_publisher_twice(journey: Journey) -> Bool {
  claim result
    == (journey.waiting.all_distinct(id => id)
      and if journey.stage is :offered(turn) { not journey.waiting.has(turn.publisher_id) })

  for place, id in journey.waiting {
    invariant journey.waiting[..place].all_distinct(it => it)

    if journey.waiting[..place].has(id) { return false }
  }

  not (journey.stage is :offered(turn) and journey.waiting.has(turn.publisher_id))
}

pub fn has_new_price_only_while_out(journey: Journey) -> Bool {
  journey.new_price is none or journey.stage is :offered(_)
}

pub fn turn_has_a_length(journey: Journey) -> Bool {
  :offered(turn) = journey.stage else return true
  turn.starts < turn.ends
}
