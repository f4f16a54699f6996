// Who is told when a verse moves, and in what words. A mail can't be taken back when a turn ends,
// so none has a verse's words or its title.
import json { Json }
import locale
import messages
import server/backend { Now }
import server/members { Member }
import ./access
import ./journey { Journey, Sale, Turn }
import ./state { State, Verse }

// `verse_id` is the verse to link to. A publisher's link is to their desk.
pub data Letter {
  user_id: Text,
  subject: Text,
  text: Text,
  verse_id: Text? = none,
  announces: Announced? = none,
}

// The turn that a letter to an editor is about.
pub data Announced { verse_id: Text, publisher_id: Text, starts: Moment }

pub Letter is Json { is_saved = true }
Announced is Json

pub fn letters_about(db: State, id: Str, saved: Verse, journey: Journey) -> List<Letter> {
  has_turn_ended = journey.past.size > saved.journey.past.size
  match journey.stage {
    :offered(turn) if has_turn_ended or saved.journey.stage is :with_writer =>
      to_editors(db, id, turn)
    :with_writer if has_turn_ended => [came_back(saved.writer_id, id)]
    :sold(sale) => [sold(db, saved, id, sale)]
    else => []
  }
}

fn to_editors(db: State, verse_id: Str, turn: Turn) -> List<Letter> {
  (subject, text) = on_offer(db, [turn])
  editor_ids = db.editors.all().keys().filter(id => db.editors.get(id) == turn.publisher_id)
  editor_ids.map(user_id => Letter {
    user_id,
    subject,
    text,
    announces: Announced { verse_id, publisher_id: turn.publisher_id, starts: turn.starts },
  })
}

// The subject and text of a mail about one or more turns of the same publisher's.
fn on_offer(db: State, turns: [Turn]) -> (Text, Text) {
  soonest = turns.min_by(turn => turn.ends) else panic("there's at least one turn")
  (publisher, ends) = (db.publisher_name(soonest.publisher_id), deadline(soonest.ends))
  choices = if turns.any(turn => turn.is_extended) { " or pass" } else { ", pass or extend once" }
  if turns.size == 1 {
    return (
      "A verse is waiting for your first look",
      "It's on offer to {publisher} alone until {ends}. You can buy it{choices}.",
    )
  }

  (
    "{turns.size} verses are waiting for your first look",
    "They're on offer to {publisher} alone, and the earliest deadline is {ends}. "
      + "You can buy each one{choices}.",
  )
}

fn deadline(at: Moment) -> Text {
  with Intl = messages.English {} { locale.date_time(at) }
}

fn came_back(user_id: Str, verse_id: Str) -> Letter {
  Letter {
    user_id,
    subject: "A verse of yours has run out of buyers",
    text: "Its last turn has ended with no sale. You can revise it, or line up more publishers.",
    verse_id,
  }
}

fn sold(db: State, verse: Verse, verse_id: Str, sale: Sale) -> Letter {
  Letter {
    user_id: verse.writer_id,
    subject: "You've sold a verse",
    text: "{db.publisher_name(sale.turn.publisher_id)} bought it for ${verse.journey.terms.price}.",
    verse_id,
  }
}

// One letter that stands for all of these that may still be sent. An editor's is written afresh,
// since a turn may have been extended while it waited.
pub fn still_to_tell(db: State, queued: [Letter], member: Member, now: Now) -> Letter? {
  // Whatever the letters are, no news goes to an address whose owner can't sign in.
  claim if member.disabled or member.invited { result is none }

  letters = queued.filter(letter => may_send(db, letter, member, now))
  turns =
    letters.filter_map(it => access.turn_to_mail(db, member, now, (try it.announces).verse_id))
  if not turns.is_empty() {
    (subject, text) = on_offer(db, turns)
    return Letter { ..letters[0], subject, text }
  }

  // A verse is always sold by itself.
  if letters.size <= 1 { letters.first() } else { several_came_back(member.id, letters.size) }
}

fn several_came_back(user_id: Str, count: Int) -> Letter {
  Letter {
    user_id,
    subject: "{count} verses of yours have run out of buyers",
    text: "Their last turns have ended with no sale. You can revise them, or line up more publishers.",
  }
}

// Since a letter was written, its reader's post may have changed, or the turn may have ended.
fn may_send(db: State, letter: Letter, member: Member, now: Now) -> Bool {
  if letter.verse_id is some(id) { return access.may_mail_writer(db, member, id) }

  // An earlier release didn't save which turn a letter announces.
  Announced { verse_id, publisher_id, starts } =
    letter.announces else return access.can_sign_in(member)
  turn = access.turn_to_mail(db, member, now, verse_id) else return false
  (turn.publisher_id, turn.starts) == (publisher_id, starts)
}
