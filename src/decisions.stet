// What a publisher can decide in their turn, and what a writer can do to a line-up or a price.
// Each of these first brings the journey up to date, so none can act on a turn that has run out.
part of journey

// ## A publisher's decisions

pub fn Journey.buy(edit self, publisher_id: Str, editor_id: Str, now: ChangeTime) {
  spec running = (old self).turn_at(now)
  claim succeeds == (running?.publisher_id == publisher_id)
  claim if succeeds {
    running is some(turn) and @stage == :sold(Sale { turn, at: max(now, turn.starts), editor_id })
  }

  // Nobody buys a verse early or late, or buys one that's already sold.
  claim if succeeds {
    @stage is :sold(sale) and sale.turn.starts <= sale.at < sale.turn.ends
  }

  // They pay the price that their turn has, and any new one is forgotten.
  claim if succeeds { @terms == (old self).as_of(now).terms and @new_price is none }

  claim if old @stage is :sold(_) { fails and self == old self }

  turn = @catch_up_to_turn_of(publisher_id, now)
  @stage = :sold(Sale { turn, at: turn.decided_at(now), editor_id })
  @waiting = []
  @new_price = none
}

pub fn Journey.pass(edit self, publisher_id: Str, note: Note, now: ChangeTime) {
  spec was = (old self).as_of(now)
  claim succeeds == ((old self).turn_at(now)?.publisher_id == publisher_id)

  // The next publisher has the verse at once, and for all of their days.
  claim if succeeds and was.stage is :offered(passed) {
    starts = max(now, passed.starts)
    if was.waiting.first() is some(next) {
      @turn_at(now) == Turn { publisher_id: next, starts, ends: starts + 24h * @terms.days }
        and @waiting == was.waiting[1..]
    } else {
      @stage is :with_writer
    }
  }

  // It goes on, or comes back, at the price that its writer last set.
  claim if succeeds {
    @terms == Terms { ..was.terms, price: was.new_price else was.terms.price }
      and @new_price is none
  }

  // The record gains their turn as it stood, cut short, and their note.
  claim if succeeds and was.stage is :offered(passed) {
    cut_short = Turn { ..passed, ends: max(now, passed.starts) }
    @past == was.past + [PastTurn { turn: cut_short, ending: :passed(note) }]
  }

  turn = @catch_up_to_turn_of(publisher_id, now)
  @hand_on(PastTurn { turn: Turn { ..turn, ends: turn.decided_at(now) }, ending: :passed(note) })
}

pub fn Journey.extend(edit self, publisher_id: Str, now: ChangeTime) {
  spec running = (old self).turn_at(now)
  claim succeeds == (running?.publisher_id == publisher_id and running?.is_extended == false)

  // The extra days are added to the deadline, so nothing is lost by asking early.
  claim if succeeds {
    running is some(turn)
      and @stage
        == :offered(Turn { ..turn, ends: turn.ends + 24h * @terms.extra_days, is_extended: true })
  }

  turn = @catch_up_to_turn_of(publisher_id, now)
  if turn.is_extended {
    fail calls.invalid("This turn has already been extended once.")
  }

  @stage = :offered(Turn { ..turn, ends: turn.ends + @terms.extension(), is_extended: true })
}

// The clock is only behind the start of a saved turn if it has been set back. The turn has begun
// all the same, since the last one is over for good, so its time stands still until the clock
// catches up.
fn Turn.decided_at(self, now: Moment) -> Moment {
  if @ends <= @starts { panic("a turn that's running is at least a day long") }
  max(now, @starts)
}

pub const turn_has_ended = "Your turn with this verse has ended, so it's no longer on offer to you."

fn Journey.catch_up_to_turn_of(edit self, publisher_id: Str, now: ChangeTime) -> Turn {
  self = @as_of(now)
  if @stage is :offered(turn) and turn.publisher_id == publisher_id { return turn }
  fail calls.invalid(turn_has_ended)
}

// ## A writer's decisions

pub fn Journey.send_out(edit self, now: ChangeTime) {
  spec was = (old self).as_of(now)
  claim succeeds == (was.stage is :with_writer and not was.waiting.is_empty())

  // However long a verse has been back, none of that time counts against the next publisher.
  claim if succeeds {
    starts = max(now, was.past.last()?.turn.ends else now)
    @turn_at(now) == Turn { publisher_id: was.waiting[0], starts, ends: starts + 24h * @terms.days }
  }

  // The rest keep their places.
  claim if succeeds { @waiting == was.waiting[1..] }

  @catch_up_while_unsold(now)
  if @stage is :offered(_) {
    fail calls.invalid("This verse is already out with a publisher.")
  }

  if @waiting.is_empty() { fail calls.invalid("Line up at least one publisher first.") }
  starts: ChangeTime = @next_start(now)  // A clock has reached it, so a whole turn fits after it.
  @start_next_turn(starts)
}

// Replaces the line-up of a verse that's with its writer, and sends it out.
pub fn Journey.send_out_to(edit self, line: [Text], now: ChangeTime) {
  @catch_up_while_unsold(now)
  @waiting = line
  @send_out(now)
}

pub fn Journey.line_up(edit self, publisher_id: Str, now: ChangeTime) {
  spec was = (old self).as_of(now)
  claim succeeds
    == (was.stage is not :sold(_)
      and not was.waiting.has(publisher_id)
      and not holds(was, publisher_id))

  // They go last, and nothing else changes.
  claim if succeeds {
    @waiting == was.waiting + [publisher_id] and differs_only_in_line(self, was)
  }

  @catch_up_while_unsold(now)
  if @waiting.has(publisher_id) or @is_with(publisher_id) {
    fail calls.invalid("That publisher is already in the line-up.")
  }

  @waiting.push(publisher_id)
}

pub fn Journey.drop_from_line(edit self, publisher_id: Str, now: ChangeTime) {
  spec was = (old self).as_of(now)
  claim succeeds == is_still_to_come(was, publisher_id)

  // The rest keep their order.
  claim if succeeds {
    was.waiting.find(publisher_id) is some(place)
      and @waiting == was.waiting.without(place)
      and differs_only_in_line(self, was)
  }

  @catch_up_while_unsold(now)
  _ = @waiting.remove(@place_in_line(publisher_id))
}

// Puts a publisher just ahead of `next_id`, or last if that's none.
pub fn Journey.move_in_line(edit self, publisher_id: Str, next_id: Text?, now: ChangeTime) {
  spec was = (old self).as_of(now)
  claim if next_id == publisher_id {
    succeeds == (was.stage is not :sold(_)) and self == was
  } else {
    succeeds
      == (is_still_to_come(was, publisher_id)
        and if next_id is some(next) { is_still_to_come(was, next) })
  }

  // They end up where they were asked for, and the rest keep their order.
  claim if succeeds and next_id != publisher_id {
    was.waiting.find(publisher_id) is some(from)
      and differs_only_in_line(self, was)
      and any to in 0..@waiting.size {
        @waiting[to] == publisher_id
          and @waiting.get(to + 1) == next_id
          and @waiting.without(to) == was.waiting.without(from)
      }
  }

  // Nobody is lost, or lined up twice.
  claim if succeeds {
    every id: Text { @waiting.has(id) == was.waiting.has(id) }
  }

  claim if succeeds and was.waiting.all_distinct(id => id) { @waiting.all_distinct(id => id) }

  @catch_up_while_unsold(now)
  if next_id == publisher_id { return }
  moved = @waiting.remove(@place_in_line(publisher_id))
  @waiting.insert(if next_id is some(next) { @place_in_line(next) } else { @waiting.size }, moved)
}

// The publisher who has the verse was promised its terms, so the price waits for their turn to end.
pub fn Journey.set_price(edit self, price: Price, now: ChangeTime) {
  spec was = (old self).as_of(now)
  claim succeeds == (was.stage is :offered(_))
  claim if succeeds { self == Journey { ..was, new_price: price } }

  @catch_up_while_unsold(now)
  if @stage is :with_writer {
    fail calls.invalid("This verse is with you now, so edit it to change its price.")
  }

  @new_price = price
}

spec fn holds(journey: Journey, publisher_id: Str) -> Bool {
  journey.stage is :offered(turn) and turn.publisher_id == publisher_id
}

spec fn is_still_to_come(journey: Journey, publisher_id: Str) -> Bool {
  journey.stage is not :sold(_)
    and journey.waiting.has(publisher_id)
    and not holds(journey, publisher_id)
}

spec fn differs_only_in_line(one: Journey, other: Journey) -> Bool {
  one == Journey { ..other, waiting: one.waiting }
}

fn Journey.place_in_line(self, publisher_id: Str) -> Size {
  if @is_with(publisher_id) {
    fail calls.invalid("That publisher's turn has already begun, so the line-up wasn't changed.")
  }

  @waiting.find(publisher_id)
    else fail calls.invalid("That publisher is no longer waiting, so the line-up wasn't changed.")
}

fn Journey.is_with(self, publisher_id: Str) -> Bool {
  @stage is :offered(turn) and turn.publisher_id == publisher_id
}

fn Journey.catch_up_while_unsold(edit self, now: ChangeTime) {
  self = @as_of(now)
  if @stage is :sold(_) { fail calls.invalid("This verse has been sold.") }
}
