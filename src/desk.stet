// A publisher's desk: the verses that are on offer to them now, and their three decisions. Nothing
// here tells them about anyone else's turn.
import calls { Seen }
import server/backend { Now, Tx, User }
import ../share/occasion { Occasion }
import ./access { HeldVerse }
import ./account
import ./journey { Note, Price }
import ./news
import ./state { State, Words }
import ./tracking

// What an editor decides on. `starts` tells one turn from another, so a screen that's left from an
// earlier turn can't decide this one.
pub data Offer {
  key id: Text,
  starts: Moment,
  title: Text,
  occasion: Occasion,
  text: Text,
  price: Price,
  extra_days: Int,
}

// A colleague's extension is no reason to refuse a purchase, so the deadline isn't in the Offer.
pub data OnDesk { offer: Offer, writer: Text, ends: Moment, is_extended: Bool }

// The offer that ends soonest comes first.
pub data Desk { offers: List<OnDesk>, now: Moment }

fn Offer.new(held: HeldVerse) -> Offer {
  (Words { title, occasion, text }, terms) = (held.verse.words, held.verse.journey.terms)
  Offer {
    id: held.verse.id,
    starts: held.turn.starts,
    title,
    occasion,
    text,
    price: terms.price,
    extra_days: terms.extra_days,
  }
}

export query offers(user: User, db: State, now: Now) -> Desk {
  claim succeeds == (access.standing(db, user) is :editor(_))

  // The desk has each verse that it's their publisher's turn with, once, and no other.
  claim if succeeds and access.standing(db, user) is :editor(publisher_id) {
    every id: Text {
      result.offers.any(it => it.offer.id == id)
        == (db.verses.row(id) is some(saved)
          and saved.journey.turn_at(now)?.publisher_id == publisher_id)
    }
  }

  claim if succeeds { result.offers.all_distinct(it => it.offer.id) }
  claim if succeeds {
    every item in result.offers { is_true_to_verse(item, db, user, now) }
  }

  on_desk = access.held_verses(db, user, now).map(held => OnDesk {
    offer: Offer(held),
    writer: account.name_of(db, held.verse.writer_id),
    ends: held.turn.ends,
    is_extended: held.turn.is_extended,
  })

  Desk { offers: on_desk.sorted_by(it => it.ends), now: tracking.page_time(now) }
}

// Whether all that an editor is shown is from the saved verse and its running turn.
spec fn is_true_to_verse(item: OnDesk, db: State, user: User, now: Now) -> Bool {
  Offer { id, starts, title, occasion, text, price, extra_days } = item.offer
  db.verses.row(id) is some(saved)
    and saved.journey.turn_at(now) is some(turn)
    and access.open(db, user, now, id)?.words is some(words)
    and (title, occasion, text) == (words.title, words.occasion, words.text)
    and (price, extra_days) == (saved.journey.terms.price, saved.journey.terms.extra_days)
    and (starts, item.ends, item.is_extended) == (turn.starts, turn.ends, turn.is_extended)
}

export mutation buy(user: User, edit db: State, edit tx: Tx, seen: Seen<Offer>) {
  HeldVerse { verse, turn } = as_seen(db, user, tx.now, seen)
  var journey = copy verse.journey
  journey.buy(turn.publisher_id, user.id, tx.now)
  news.save_journey(edit db, edit tx, verse.id, journey)
}

export mutation pass(user: User, edit db: State, edit tx: Tx, seen: Seen<Offer>, note: Note) {
  HeldVerse { verse, turn } = as_seen(db, user, tx.now, seen)
  var journey = copy verse.journey
  journey.pass(turn.publisher_id, note, tx.now)
  news.save_journey(edit db, edit tx, verse.id, journey)
}

export mutation extend(user: User, edit db: State, edit tx: Tx, seen: Seen<Offer>) {
  HeldVerse { verse, turn } = as_seen(db, user, tx.now, seen)
  var journey = copy verse.journey
  journey.extend(turn.publisher_id, tx.now)
  news.save_journey(edit db, edit tx, verse.id, journey)
}

fn as_seen(db: State, user: User, now: Now, seen: Seen<Offer>) -> HeldVerse {
  held = access.held_verse(db, user, now, seen.value.id)
  seen.check_unchanged(
    Offer(held),
    "That offer has ended, and the verse has been offered to you again. Please look at it afresh.",
  )

  held
}
