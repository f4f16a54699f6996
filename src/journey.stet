// A verse's way from one publisher to the next. These are plain functions of dates and decisions.
//
// A saved Journey may be behind the clock, since a turn runs out without anyone's doing anything.
// So ask `as_of` where a verse is, and don't trust a saved `stage`.
part decisions

import calls
import server/change_time { ChangeTime }

pub type Usd = Decimal(2)
pub type Price = Usd where 0.01 <= it <= 100_000.00, "Enter a price from $0.01 to $100,000."
pub type Days = Int where 1 <= it <= 90, "Enter a number of days from 1 to 90."
pub type Note = Text where it.char_count() <= 500, "Keep the note to 500 characters."

// What a publisher is offered, for the whole of their turn.
pub data Terms { price: Price, days: Days = 14, extra_days: Days = 7 }

// A turn includes the moment that it starts, and not the moment that it ends.
pub data Turn { publisher_id: Text, starts: Moment, ends: Moment, is_extended: Bool = false }

pub type Ending = ran_out | passed(Note)

// If the publisher passed, the turn's `ends` is when they did.
pub data PastTurn { turn: Turn, ending: Ending }

pub data Sale { turn: Turn, at: Moment, editor_id: Text }

// A verse is with its writer before it's first sent out, and after it has run out of buyers.
// There's room for only one turn here, so two publishers can't have a verse at once.
pub type Stage = with_writer | offered(Turn) | sold(Sale)

pub data Journey {
  terms: Terms,
  past: List<PastTurn> = [],  // oldest first
  stage: Stage = :with_writer,
  waiting: List<Text> = [],  // the ids of the publishers who are still to come, in order
  new_price: Price? = none,  // It takes the place of the one in `terms` when the running turn ends.
}

// The price that its writer last set, or for a verse that's sold, the one that was paid.
pub fn Journey.latest_price(self) -> Price { @new_price else @terms.price }

pub fn Terms.turn_length(self) -> Duration {
  claim result.seconds() == @days * 86_400

  24h * @days
}

pub fn Terms.extension(self) -> Duration {
  claim result.seconds() == @extra_days * 86_400

  24h * @extra_days
}

// Whether each turn, over or not, starts no sooner than the one before it ended.
pub fn Journey.is_in_order(self) -> Bool {
  for i, record in @past {
    if not follows(@past[..i], record.turn) { return false }
  }

  match @stage {
    :with_writer => true
    :offered(turn) => follows(@past, turn)
    :sold(sale) => follows(@past, sale.turn)
  }
}

fn follows(past: [PastTurn], turn: Turn) -> Bool {
  (past.last()?.turn.ends else turn.starts) <= turn.starts <= turn.ends
}

// ## Where a verse is

// The journey once every turn that has run out by `now` has been handed on.
pub fn Journey.as_of(self, now: ChangeTime) -> Journey {
  // No publisher keeps a verse past their deadline, and none loses it any sooner.
  claim if result.stage is :offered(turn) { now < turn.ends }
  claim (@stage is :offered(turn) and turn.ends <= now) or result == self

  // Whole turns are counted from that deadline, and go to those who are waiting, in their order.
  claim if @stage is :offered(first) and first.ends <= now {
    place = (now - first.ends) / @terms.turn_length()
    starts = first.ends + @terms.turn_length() * place
    if @waiting.get(place) is some(publisher_id) {
      result.stage == :offered(Turn { publisher_id, starts, ends: starts + @terms.turn_length() })
        and result.waiting == @waiting[place + 1..]
    } else {
      result.stage is :with_writer and result.waiting.is_empty()
    }
  }

  // The record gains the turn that was running, just as it stood, and then a whole turn for each
  // publisher whose days have gone by too.
  claim if @stage is :offered(first) and first.ends <= now {
    result.past.size - @past.size
        == @waiting.size - result.waiting.size + Int(result.stage is :with_writer)
      and are_run_out(result.past[@past.size..], first, @waiting, @terms)
  }

  // The verse goes on, or comes back, at the price that its writer last set.
  claim if @stage is :offered(first) and first.ends <= now {
    result.terms == Terms { ..@terms, price: @new_price else @terms.price }
      and result.new_price is none
  }

  // Time alone sells nothing, and changes neither the days nor what has already happened.
  claim (result.stage is :sold(_)) == (@stage is :sold(_))
  claim (result.terms.days, result.terms.extra_days) == (@terms.days, @terms.extra_days)
  claim result.past.starts_with(@past)
  claim if @is_in_order() { result.is_in_order() }
  claim terminates

  var journey = copy self
  while journey.stage is :offered(turn) and turn.ends <= now {
    invariant if @stage is :offered(first) {
      is_on_schedule(journey, first, @waiting, journey.past.size - @past.size, now)
        and are_run_out(journey.past[@past.size..], first, @waiting, @terms)
        and if journey.past.size > @past.size {
          match journey.stage {
            :offered(next) => next.starts == journey.past[journey.past.size - 1].turn.ends
            else => journey.past.size - @past.size == @waiting.size + 1
          }
        }
    }

    invariant journey == self
      or (journey.terms.price == @latest_price() and journey.new_price is none)

    invariant if @is_in_order() { journey.is_in_order() }

    journey.hand_on(PastTurn { turn, ending: :ran_out })
  }

  journey
}

// Whether these are `first` and the turns that follow it, back to back, each of which ran out.
spec fn are_run_out(records: [PastTurn], first: Turn, waiting: [Text], terms: Terms) -> Bool {
  records.size <= waiting.size + 1 and every i, record in records {
    record.ending is :ran_out
      and if i == 0 {
        record.turn == first
      } else {
        starts = records[i - 1].turn.ends
        record.turn
          == Turn { publisher_id: waiting[i - 1], starts, ends: starts + 24h * terms.days }
      }
  }
}

// Whether `journey` is where it should be once `count` turns have run out, beginning with `first`.
spec fn is_on_schedule(
  journey: Journey,
  first: Turn,
  waiting: [Text],
  count: Int,
  now: Moment,
) -> Bool {
  length = journey.terms.turn_length()
  :offered(turn) = journey.stage
    else return journey.waiting.is_empty()
      and first.ends.micros() + length.micros() * waiting.size <= now.micros()

  if count == 0 { return turn == first and journey.waiting == waiting }
  1 <= count <= waiting.size
    and journey.waiting == waiting[count..]
    and turn.starts.micros() == first.ends.micros() + length.micros() * (count - 1)
    and turn.starts <= now
    and turn
      == Turn { publisher_id: waiting[count - 1], starts: turn.starts, ends: turn.starts + length }
}

// The turn that's running at `now`, if there is one.
pub fn Journey.turn_at(self, now: ChangeTime) -> Turn? {
  // The rules call this too, so only this would notice a mistake in it.
  claim every turn: Turn { (result == turn) == (@as_of(now).stage == :offered(turn)) }

  if @as_of(now).stage is :offered(turn) { turn } else { none }
}

// The next turn starts at the moment that this one ended, and at any new price.
fn Journey.hand_on(edit self, take ended: PastTurn) {
  (@terms.price, @new_price) = (@latest_price(), none)
  @start_next_turn(ended.turn.ends)
  @past.push(ended)
}

fn Journey.start_next_turn(edit self, starts: Moment) {
  @stage = if @waiting.is_empty() {
    :with_writer
  } else {
    :offered(Turn { publisher_id: @waiting.remove(0), starts, ends: starts + @terms.turn_length() })
  }
}

// ## What's still to come

// When the next turn starts, if the running one is used in full or the verse is sent out at `now`.
// A clock that has been set back may be behind the end of the last turn, which is over all the
// same.
fn Journey.next_start(self, now: Moment) -> Moment {
  if @stage is :offered(turn) { turn.ends } else { max(now, @past.last()?.turn.ends else now) }
}

// The turns of those who are waiting, if everyone uses all of their days and nobody extends. For a
// verse that's with its writer, they're the turns that sending it out at `now` would give.
pub fn Journey.forecast(self, now: ChangeTime) -> List<Turn> {
  spec is_at = @as_of(now)
  spec came_back = is_at.past.last()?.turn.ends else now
  spec first_starts = if is_at.stage is :offered(turn) { turn.ends } else { max(now, came_back) }
  claim result.size == is_at.waiting.size
    and are_whole_turns(result, first_starts, is_at.waiting, @terms)

  current = @as_of(now)
  var turns = List<Turn>(), starts = current.next_start(now)
  for place, publisher_id in current.waiting {
    invariant turns.size == place and starts == (turns.last()?.ends else first_starts)
    invariant are_whole_turns(turns, first_starts, current.waiting, @terms)

    ends = starts + @terms.turn_length()
    turns.push(Turn { publisher_id, starts, ends })
    starts = ends
  }

  turns
}

// Whether these go to those who are waiting, in order and back to back.
spec fn are_whole_turns(
  turns: [Turn],
  first_starts: Moment,
  waiting: [Text],
  terms: Terms,
) -> Bool {
  turns.size <= waiting.size and every i, turn in turns {
    starts = if i == 0 { first_starts } else { turns[i - 1].ends }
    turn == Turn { publisher_id: waiting[i], starts, ends: starts + 24h * terms.days }
  }
}

// When the verse will run out of buyers, on the same footing. It's none unless the verse is out.
pub fn Journey.runs_out(self, now: ChangeTime) -> Moment? {
  claim (result is none) == (@turn_at(now) is none)

  current = @as_of(now)
  :offered(turn) = current.stage else return none
  turn.ends + @terms.turn_length() * current.waiting.size
}

// The latest that it can run out, which is if everyone who still can extend does.
pub fn Journey.runs_out_at_latest(self, now: ChangeTime) -> Moment? {
  extensions = @forecast(now).size + if (try @turn_at(now)).is_extended { 0 } else { 1 }
  (try @runs_out(now)) + @terms.extension() * extensions
}

// The date that a writer is told is the one on which the verse does come back, if nobody acts.
pub proof fn runs_out_when_forecast(journey: Journey, now: ChangeTime, later: ChangeTime) {
  claim if now <= later and journey.runs_out(now) is some(forecast) {
    (journey.as_of(now).as_of(later).stage is :with_writer) == (forecast <= later)
  }
}

// Whatever the new price, each publisher has the verse for just the days that they would have had.
pub proof fn new_price_moves_no_turn(journey: Journey, price: Price, later: ChangeTime) {
  spec repriced = Journey { ..journey, new_price: price }
  claim repriced.turn_at(later) == journey.turn_at(later)
  claim repriced.runs_out(later) == journey.runs_out(later)
}
