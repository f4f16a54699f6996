// Who is told when a verse moves, and in what words. A mail can't be taken back when a turn ends,
// so none has a verse's words or its title.
import json { Json }
import locale
import messages
import server/backend { Now }
import server/members { Member }
import server/store
import ./access
import ./journey { Journey, Sale, Turn }
import ./state { State, Verse }

// One piece of news for one person, while it waits to be sent.
pub data Letter { user_id: Text, news: News }

pub type News =
  | offered(Announced)
  | came_back(verse_id: Text)
  | sold(verse_id: Text, text: Text)  // It's worded at the sale, with the buyer's name as it was.
  | unnamed_turn(subject: Text, text: Text)  // Only the first release saved these.

// The turn that a letter to an editor is about.
pub data Announced { verse_id: Text, publisher_id: Text, starts: Moment }

pub type Kind = offered | came_back | sold

pub table News.kind(self) -> Kind {
  :offered(_) or :unnamed_turn(_, _) => :offered
  :came_back(_)                      => :came_back
  :sold(_, _)                        => :sold
}

// ## As a verse moves

// The letters that are called for when the saved verse is given this journey.
pub fn letters_about(db: State, id: Str, saved: Verse, journey: Journey) -> List<Letter> {
  has_turn_ended = journey.past.size > saved.journey.past.size
  match journey.stage {
    :offered(turn) if has_turn_ended or saved.journey.stage is :with_writer =>
      to_editors(db, id, turn)
    :with_writer if has_turn_ended => [Letter { user_id: saved.writer_id, news: :came_back(id) }]
    :sold(sale) => [Letter { user_id: saved.writer_id, news: :sold(id, who_paid(db, saved, sale)) }]
    else => []
  }
}

fn to_editors(db: State, verse_id: Str, turn: Turn) -> List<Letter> {
  announced = Announced { verse_id, publisher_id: turn.publisher_id, starts: turn.starts }
  editor_ids = db.editors.all().keys().filter(id => db.editors.get(id) == turn.publisher_id)
  editor_ids.map(user_id => Letter { user_id, news: :offered(announced) })
}

fn who_paid(db: State, verse: Verse, sale: Sale) -> Text {
  "{db.publisher_name(sale.turn.publisher_id)} bought it for ${verse.journey.terms.price}."
}

// ## As a mail is sent

// What a mail says, and where its link leads.
pub data Message { subject: Text, text: Text, link: Link = :first_screen }
pub type Link = first_screen | verse(id: Text)

// One message for all of these letters that may still be sent. They're of one kind. While they
// waited, their reader's post may have changed, or a turn may have ended or been extended.
pub fn still_to_tell(db: State, letters: [Letter], member: Member, now: Now) -> Message? {
  // Whatever the letters are, no news goes to an address whose owner can't sign in.
  claim if member.disabled or member.invited { result is none }

  match (try letters.first()).news {
    :offered(_) => on_offer(db, letters.filter_map(it => turn_to_tell(db, it.news, member, now)))
    :came_back(_) => came_back(letters.filter_map(it => return_to_tell(db, it.news, member)))

    // These two are always queued alone.
    :sold(id, text) if access.may_mail_writer(db, member, id) => Message {
      subject: "You've sold a verse",
      text,
      link: :verse(id),
    }
    :unnamed_turn(subject, text) if access.can_sign_in(member) => Message { subject, text }
    :sold(_, _) | :unnamed_turn(_, _) => none
  }
}

// The turn that's announced, as it now stands, if it's still running and is still theirs.
fn turn_to_tell(db: State, news: News, member: Member, now: Now) -> Turn? {
  :offered(Announced { verse_id, publisher_id, starts }) = news else return none
  turn = try access.turn_to_mail(db, member, now, verse_id)
  if (turn.publisher_id, turn.starts) == (publisher_id, starts) { turn } else { none }
}

// The id of the verse that came back, if they may still hear of it.
fn return_to_tell(db: State, news: News, member: Member) -> Text? {
  if news is :came_back(id) and access.may_mail_writer(db, member, id) { id } else { none }
}

// The turns are all one publisher's. If there's none, there's nothing to say.
fn on_offer(db: State, turns: [Turn]) -> Message? {
  soonest = try turns.min_by(turn => turn.ends)
  (publisher, ends) = (db.publisher_name(soonest.publisher_id), deadline(soonest.ends))
  choices = if turns.any(turn => turn.is_extended) { " or pass" } else { ", pass or extend once" }
  if turns.size == 1 {
    return Message {
      subject: "A verse is waiting for your first look",
      text: "It's on offer to {publisher} alone until {ends}. You can buy it{choices}.",
    }
  }

  Message {
    subject: "{turns.size} verses are waiting for your first look",
    text: "They're on offer to {publisher} alone, and the earliest deadline is {ends}. "
      + "You can buy each one{choices}.",
  }
}

fn deadline(at: Moment) -> Text {
  with Intl = messages.English {} { locale.date_time(at) }
}

fn came_back(verse_ids: [Text]) -> Message? {
  match verse_ids {
    [] => none
    [id] => Message {
      subject: "A verse of yours has run out of buyers",
      text: "Its last turn has ended with no sale. You can revise it, or line up more publishers.",
      link: :verse(id),
    }
    else => Message {
      subject: "{verse_ids.size} verses of yours have run out of buyers",
      text: "Their last turns have ended with no sale. "
        + "You can revise them, or line up more publishers.",
    }
  }
}

// ## How a letter is saved
// It's JSON in a job, and bytes in `State.held_letters`.

pub Letter is Json, store.Row {
  is_saved = true
  version = 2

  fn upgrade(take old: LetterV1) -> Letter {
    news: News = match (old.verse_id, old.announces) {
      (some(id), _) if old.subject == "You've sold a verse" => :sold(id, old.text)
      (some(id), _) => :came_back(id)
      (none, some(announced)) => :offered(announced)
      (none, none) => :unnamed_turn(old.subject, old.text)
    }

    Letter { user_id: old.user_id, news }
  }
}

Announced is Json

// A letter as earlier releases saved it. One may still be waiting, or be in a backup.
data LetterV1 {
  user_id: Text,
  subject: Text,
  text: Text,
  verse_id: Text? = none,
  announces: Announced? = none,
}

pub LetterV1 is Json
