// All of a writer's verses at a glance, or for an admin, all of the studio's.
import fields
import server/backend { Now, User }
import ../share/occasion { Occasion }
import ./access { OpenVerse }
import ./account
import ./journey { Usd }
import ./state { State }
import ./tracking { Outcome, Status }

// `publisher` has the verse or has bought it, and is "" if it's with its writer. `turn_ends`
// is when the running turn ends, or else when the last one did.
pub data Row {
  key id: Text,
  title: Text,
  text: Text,
  occasion: Occasion,
  writer: Text,
  is_mine: Bool,
  price: Usd,
  status: Status,
  publisher: Text,
  turn_ends: Moment?,
  runs_out: Moment?,
  turns: List<TurnMark>,
}

pub data TurnMark { publisher: Text, outcome: Outcome }

pub Row is fields.Fields
pub TurnMark is fields.Fields

export query rows(user: User, db: State, now: Now) -> List<Row> {
  claim succeeds == (access.standing(db, user) is :writer | :admin)
  claim if succeeds {
    every id: Text {
      result.any(row => row.id == id)
        == (db.verses.row(id) is some(saved)
          and (saved.writer_id == user.id or access.standing(db, user) is :admin))
    }
  }

  claim if succeeds {
    every row in result {
      db.verses.row(row.id) is some(saved) and row.runs_out == saved.journey.runs_out(now)
    }
  }

  claim if succeeds {
    every row in result {
      db.verses.row(row.id) is some(saved)
        and row.price == (saved.journey.new_price else saved.journey.terms.price)
    }
  }

  access.studio_verses(db, user, now).map(verse => row_for(db, user, verse, now))
}

fn row_for(db: State, user: User, verse: OpenVerse, now: Now) -> Row {
  stops = tracking.stops_of(db, verse.journey, now)
  latest = stops.last_where(stop => stop.outcome is not :waiting)
  Row {
    id: verse.id,
    title: verse.words.title,
    text: verse.words.text,
    occasion: verse.words.occasion,
    writer: account.name_of(db, verse.writer_id),
    is_mine: verse.writer_id == user.id,
    price: verse.journey.latest_price(),
    status: tracking.status_of(verse.journey),
    publisher: if verse.journey.stage is :with_writer { "" } else { latest?.publisher else "" },
    turn_ends: latest?.ends,
    runs_out: verse.journey.runs_out(now),
    turns: stops.map(stop => TurnMark { publisher: stop.publisher, outcome: stop.outcome }),
  }
}
