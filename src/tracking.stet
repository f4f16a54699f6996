// Where a verse is, where it has been and where it goes next, for the studio's own people.
import server/backend { Now, User }
import ./access
import ./account
import ./journey { Journey, PastTurn, Price, Turn }
import ./state { State }
import ./verses { Plan }

pub type Status = on_offer | out_of_buyers | draft | sold
pub type Outcome = passed | ran_out | bought | reading | waiting

// One publisher's turn. If they decided early, `ends` is when they did. If they're still waiting,
// both dates are a forecast.
pub data Stop {
  publisher_id: Text,
  publisher: Text,
  outcome: Outcome,
  starts: Moment,
  ends: Moment,
  is_extended: Bool,
  note: Text = "",
}

// `price` is the latest. The plan has the one that the publisher who has the verse was offered.
pub data Tracked {
  plan: Plan,
  price: Price,
  writer: Text,
  is_mine: Bool,
  status: Status,
  stops: List<Stop>,
  runs_out: Moment?,
  runs_out_at_latest: Moment?,
  now: Moment,
}

// A page counts down by the server's clock, since the device's may be wrong. Whole minutes keep a
// result from changing at every refresh.
pub fn page_time(now: Now) -> Moment { now.round_up(1m) }

export query one(user: User, db: State, now: Now, id: Text) -> Tracked {
  // This has the whole line-up, so no editor gets it, even in their turn.
  claim succeeds
    == (access.standing(db, user) is :writer | :admin
      and access.open(db, user, now, id) is not none)

  claim if succeeds {
    db.verses.row(id) is some(saved) and result.runs_out == saved.journey.runs_out(now)
  }

  claim if succeeds {
    db.verses.row(id) is some(saved)
      and result.price == (saved.journey.new_price else saved.journey.terms.price)
  }

  verse = access.studio_verse(db, user, now, id)
  Tracked {
    plan: Plan(verse),
    price: verse.journey.latest_price(),
    writer: account.name_of(db, verse.writer_id),
    is_mine: verse.writer_id == user.id,
    status: status_of(verse.journey),
    stops: stops_of(db, verse.journey, now),
    runs_out: verse.journey.runs_out(now),
    runs_out_at_latest: verse.journey.runs_out_at_latest(now),
    now: page_time(now),
  }
}

pub fn status_of(journey: Journey) -> Status {
  match journey.stage {
    :with_writer => if journey.past.is_empty() { :draft } else { :out_of_buyers }
    :offered(_) => :on_offer
    :sold(_) => :sold
  }
}

pub fn stops_of(db: State, journey: Journey, now: Now) -> List<Stop> {
  var stops = journey.past.map(past => past_stop(db, past))
  match journey.stage {
    :with_writer => {}
    :offered(turn) => stops.push(stop(db, turn, :reading))
    :sold(sale) => stops.push(stop(db, Turn { ..sale.turn, ends: sale.at }, :bought))
  }

  stops + journey.forecast(now).map(turn => stop(db, turn, :waiting))
}

fn past_stop(db: State, past: PastTurn) -> Stop {
  match past.ending {
    :ran_out => stop(db, past.turn, :ran_out)
    :passed(note) => Stop { ..stop(db, past.turn, :passed), note }
  }
}

fn stop(db: State, turn: Turn, outcome: Outcome) -> Stop {
  Turn { publisher_id, starts, ends, is_extended } = turn
  publisher = db.publisher_name(publisher_id)
  Stop { publisher_id, publisher, outcome, starts, ends, is_extended }
}
