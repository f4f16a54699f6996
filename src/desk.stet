// A publisher's desk: the verses that are on offer to them now, and their three decisions. Nothing
// here tells them about anyone else's turn.
import calls { CallError, Seen }
import time
import server/backend { Now, Tx, User }
import ../share/batch { largest_batch, some_turn_has_ended }
import ../share/occasion { Occasion }
import ./access { HeldVerse }
import ./account
import ./journey { Journey, Note, PastTurn, Price, Sale, Terms, Turn, turn_has_ended }
import ./saving
import ./state { State, Words }
import ./tracking

// What an editor decides on. `earlier_looks` tells one turn from another, so a screen that's left
// from an earlier turn can't decide this one. It counts just their own publisher's turns.
pub data Offer {
  key id: Text,
  earlier_looks: Int,
  starts: Moment,
  title: Text,
  occasion: Occasion,
  text: Text,
  price: Price,
  extra_days: Int,
}

// A colleague's extension is no reason to refuse a purchase, so the deadline isn't in the Offer.
// `show_for` is how long a page may go on showing the verse, if it hears nothing newer.
pub data OnDesk {
  offer: Offer,
  writer: Text,
  ends: Moment,
  is_extended: Bool,
  show_for: time.Milliseconds,
}

// A colleague can pass at any time, so a page that has lost touch can't wait for the deadline. This
// has to be well over a minute, which is how often `Desk.now` renews the desk of one that hasn't.
const longest_unconfirmed = 2m

// The offer that ends soonest comes first.
pub data Desk { offers: List<OnDesk>, now: Moment }

fn Offer.new(held: HeldVerse) -> Offer {
  (Words { title, occasion, text }, terms) = (held.verse.words, held.verse.journey.terms)
  Offer {
    id: held.verse.id,
    earlier_looks: held.verse.journey.past.count(
      it => it.turn.publisher_id == held.turn.publisher_id
    ),
    starts: held.turn.starts,
    title,
    occasion,
    text,
    price: terms.price,
    extra_days: terms.extra_days,
  }
}

// No offer is like one from a turn of the same publisher's that has ended, whatever the clock did.
// So neither the server nor a page can take an old screen for a new one.
pub proof fn turns_are_told_apart(earlier: HeldVerse, later: HeldVerse) {
  spec (was, past) = (earlier.verse.journey.past, later.verse.journey.past)
  spec has_ended =
    past.starts_with(was) and past.get(was.size)?.turn.publisher_id == earlier.turn.publisher_id

  claim if has_ended and later.turn.publisher_id == earlier.turn.publisher_id {
    Offer(later) != Offer(earlier)
  }
}

export query offers(user: User, db: State, now: Now) -> Desk {
  claim succeeds == (access.standing(db, user) is :editor(_))

  // The desk has each verse that it's their publisher's turn with, once, and no other.
  claim if succeeds and access.standing(db, user) is :editor(publisher_id) {
    every id: Text {
      result.offers.any(it => it.offer.id == id)
        == (db.verses.row(id) is some(saved)
          and saved.journey.turn_at(now)?.publisher_id == publisher_id)
    }
  }

  claim if succeeds { result.offers.all_distinct(it => it.offer.id) }
  claim if succeeds {
    every item in result.offers { is_true_to_verse(item, db, user, now) }
  }

  // No page is told to show a verse past its deadline.
  claim if succeeds {
    every item in result.offers { 0s < item.show_for <= item.ends - now }
  }

  on_desk = access.held_verses(db, user, now).map(held => OnDesk {
    offer: Offer(held),
    writer: account.name_of(db, held.verse.writer_id),
    ends: held.turn.ends,
    is_extended: held.turn.is_extended,
    show_for: min(held.turn.ends - now, longest_unconfirmed),
  })

  Desk { offers: on_desk.sorted_by(it => it.ends), now: tracking.page_time(now) }
}

// Whether all that an editor is shown is from the saved verse and its running turn.
spec fn is_true_to_verse(item: OnDesk, db: State, user: User, now: Now) -> Bool {
  turn_offered(item.offer, db, user, now) is some(turn)
    and (item.ends, item.is_extended) == (turn.ends, turn.is_extended)
}

// The turn that the user's publisher has at `now`, if this is just what they're offered in it.
spec fn turn_offered(offer: Offer, db: State, user: User, now: Now) -> Turn? {
  Offer { id, earlier_looks, starts, title, occasion, text, price, extra_days } = offer
  journey = (try db.verses.row(id)).journey
  (turn, words) = (try journey.turn_at(now), (try access.open(db, user, now, id)).words)
  is_offered = access.standing(db, user) == :editor(turn.publisher_id)
    and earlier_looks
      == journey.as_of(now).past.count(it => it.turn.publisher_id == turn.publisher_id)
    and starts == turn.starts
    and (title, occasion, text) == (words.title, words.occasion, words.text)
    and (price, extra_days) == (journey.as_of(now).terms.price, journey.terms.extra_days)

  if is_offered { turn } else { none }
}

// ## Decisions

export mutation buy(user: User, edit db: State, edit tx: Tx, seen: Seen<Offer>) {
  spec offered = turn_offered(seen.value, old db, user, old tx.now)
  claim succeeds == (offered is not none)
  claim if succeeds and offered is some(turn) {
    db.verses.row(seen.value.id)?.journey.stage is some(:sold(sale))
      and sale.turn == turn
      and sale.editor_id == user.id
  }

  // Whatever its writer has set since, the sale is for the price on the buyer's screen.
  claim if succeeds {
    db.verses.row(seen.value.id)?.journey is some(sold)
      and sold.terms.price == seen.value.price
      and sold.latest_price() == seen.value.price
  }

  claim db.verses.differs_only_at(old db.verses, seen.value.id)
  claim if is_shut_out(old db, user, old tx.now, seen.value.id) {
    fails CallError(e) and e == calls.not_found(turn_has_ended)
  }

  HeldVerse { verse, turn } = as_seen(db, user, tx.now, seen)
  prove offered == turn and verse.journey.turn_at(tx.now) == turn
  var journey = copy verse.journey
  journey.buy(turn.publisher_id, user.id, tx.now)
  saving.save_journey(edit db, edit tx, verse.id, journey)
}

export mutation pass(user: User, edit db: State, edit tx: Tx, seen: Seen<Offer>, note: Note) {
  spec offered = turn_offered(seen.value, old db, user, old tx.now)
  claim succeeds == (offered is not none)
  claim if succeeds and offered is some(turn) {
    db.verses.row(seen.value.id)?.journey.past.last() is some(record)
      and record.turn.publisher_id == turn.publisher_id
      and record.ending == :passed(note)
  }

  claim db.verses.differs_only_at(old db.verses, seen.value.id)
  claim if is_shut_out(old db, user, old tx.now, seen.value.id) {
    fails CallError(e) and e == calls.not_found(turn_has_ended)
  }

  HeldVerse { verse, turn } = as_seen(db, user, tx.now, seen)
  var journey = copy verse.journey
  journey.pass(turn.publisher_id, note, tx.now)
  saving.save_journey(edit db, edit tx, verse.id, journey)
}

// A mutation that fails saves nothing, so these are passed on all together or not at all.
export mutation pass_several(
  user: User,
  edit db: State,
  edit tx: Tx,
  seen: Seen<List<Offer>>,
  note: Note,
) {
  spec offers = seen.value
  claim succeeds
    == (1 <= offers.size <= 50
      and offers.all_distinct(it => it.id)
      and every offer in offers { turn_offered(offer, old db, user, old tx.now) is not none })

  claim if succeeds {
    every offer in offers {
      db.verses.row(offer.id) is some(saved)
        and is_passed(saved.journey, offer, note, old db, user, old tx.now)
    }
  }

  claim every id: Text {
    offers.any(it => it.id == id) or db.verses.row(id) == (old db).verses.row(id)
  }

  access.check_is_editor(db, user)
  if not 1 <= seen.value.size <= largest_batch {
    fail calls.invalid("You can pass on from 1 to {largest_batch} verses at once.")
  }

  var journeys = List<(Text, Journey)>()
  for place, offer in seen.value {
    invariant journeys.size == place and offers[..place].all_distinct(it => it.id)
    invariant every i, (id, journey) in journeys {
      id == offers[i].id and is_passed(journey, offers[i], note, db, user, tx.now)
    }

    if seen.value[..place].any(it => it.id == offer.id) {
      fail calls.invalid("A verse can only be passed on once.")
    }

    journeys.push((offer.id, passed(offer, note, db, user, tx.now)))
  }

  saving.save_journeys(edit db, edit tx, journeys)
}

fn passed(offer: Offer, note: Note, db: State, user: User, now: Now) -> Journey {
  claim succeeds == (turn_offered(offer, db, user, now) is not none)
  claim if succeeds { is_passed(result, offer, note, db, user, now) }

  HeldVerse { verse, turn } = as_seen(db, user, now, Seen.of(offer)) catch _ {
    // The code tells the page that its reader has heard of the change.
    fail calls.not_found(some_turn_has_ended).with_code("changed_elsewhere")
  }

  var journey = copy verse.journey
  journey.pass(turn.publisher_id, note, now)
  journey
}

// Whether the offer's turn is on the record with the note, and the next one has begun in full.
spec fn is_passed(
  journey: Journey,
  offer: Offer,
  note: Note,
  db: State,
  user: User,
  now: Now,
) -> Bool {
  turn = turn_offered(offer, db, user, now) else return false
  was = db.verses.row(offer.id)?.journey.as_of(now) else return false
  at = max(now, turn.starts)
  journey.terms == Terms { ..was.terms, price: was.new_price else was.terms.price }
    and journey.new_price is none
    and journey.past
      == was.past + [PastTurn { turn: Turn { ..turn, ends: at }, ending: :passed(note) }]
    and if was.waiting.first() is some(publisher_id) {
      journey.stage == :offered(Turn { publisher_id, starts: at, ends: at + 24h * was.terms.days })
        and journey.waiting == was.waiting[1..]
    } else {
      journey.stage is :with_writer and journey.waiting.is_empty()
    }
}

export mutation extend(user: User, edit db: State, edit tx: Tx, seen: Seen<Offer>) {
  spec offered = turn_offered(seen.value, old db, user, old tx.now)
  claim succeeds == (offered?.is_extended == false)
  claim if succeeds and offered is some(turn) {
    ends = turn.ends + 24h * seen.value.extra_days
    db.verses.row(seen.value.id)?.journey.stage
      == some(:offered(Turn { ..turn, ends, is_extended: true }))
  }

  claim db.verses.differs_only_at(old db.verses, seen.value.id)
  claim if is_shut_out(old db, user, old tx.now, seen.value.id) {
    fails CallError(e) and e == calls.not_found(turn_has_ended)
  }

  HeldVerse { verse, turn } = as_seen(db, user, tx.now, seen)
  var journey = copy verse.journey
  journey.extend(turn.publisher_id, tx.now)
  saving.save_journey(edit db, edit tx, verse.id, journey)
}

// An editor who may not read a verse gets one refusal, whatever has become of it.
spec fn is_shut_out(db: State, user: User, now: Now, id: Str) -> Bool {
  access.standing(db, user) is :editor(_) and access.open(db, user, now, id) is none
}

fn as_seen(db: State, user: User, now: Now, seen: Seen<Offer>) -> HeldVerse {
  held = access.held_verse(db, user, now, seen.value.id)
  seen.check_unchanged(
    Offer(held),
    "That offer has ended, and the verse has been offered to you again. Please look at it afresh.",
  )

  held
}
