// Tells people by mail when a verse reaches them. A mail can't be taken back when a turn ends, so
// none has a verse's words or its title.
//
// Each verse gets letters of its own, and those about verses that moved together go as one mail.
import json { Json }
import locale
import messages
import smtp
import server/backend { Now }
import server/jobs
import server/mail
import server/members { Member }
import server/saved_state { Tx }
import ./access
import ./journey { Journey, Sale, Turn }
import ./mail_settings
import ./state { State, Verse, database }

// `verse_id` is the verse to link to. A publisher's link is to their desk.
pub data Letter {
  user_id: Text,
  subject: Text,
  text: Text,
  verse_id: Text? = none,
  announces: Announced? = none,
}

// The turn that a letter to an editor is about.
pub data Announced { verse_id: Text, publisher_id: Text, starts: Moment }

Letter is Json { is_saved = true }
Announced is Json

data Letters {}

Letters is jobs.Queue {
  name = "letters"
  Value = Letter
}

// Two or more letters to one person, which go as one mail.
data Bundle { letters: List<Letter> }

Bundle is Json { is_saved = true }

data Bundles {}

Bundles is jobs.Queue {
  name = "bundles"
  Value = Bundle
}

// Saves a verse's journey, and in the same change, the mail that it calls for. It compares with
// what was saved, so whichever change first records a new turn sends the news of it.
pub fn save_journey(edit db: State, edit tx: Tx, id: Str, journey: Journey) {
  post(edit tx, record(edit db, tx.now, id, journey))
  post_held(edit db, edit tx)
}

// The same for verses that move together, by id.
pub fn save_journeys(edit db: State, edit tx: Tx, journeys: [(Text, Journey)]) {
  proved require journeys.all_distinct(it => it.0)
  claim are_saved(journeys, old db, db)

  spec before = db
  var letters = List<Letter>()
  for done, (id, journey) in journeys {
    invariant are_saved(journeys[..done], before, db)

    letters += record(edit db, tx.now, id, journey)
  }

  post(edit tx, letters)
  post_held(edit db, edit tx)
}

// Whether these verses have these journeys, and no verse has changed in any other way.
spec fn are_saved(journeys: [(Text, Journey)], before: State, after: State) -> Bool {
  (every it in journeys {
    before.verses.row(it.0) is some(saved)
      and after.verses.row(it.0) == Verse { ..saved, journey: it.1 }
  })
    and every id: Text {
      journeys.any(it => it.0 == id) or after.verses.row(id) == before.verses.row(id)
    }
}

// Returns the letters about what this change decides, and holds those about a deadline.
fn record(edit db: State, now: Now, id: Str, journey: Journey) -> List<Letter> {
  saved = db.verses.get(id) else panic("the caller has just read it")
  current = Verse { ..saved, journey: saved.journey.as_of(now) }
  if current.journey.past.size > saved.journey.past.size
      and current.journey.past.last() is some(ran_out) {
    db.held_letters.put((ran_out.turn.ends, id), letters_about(db, id, saved, current.journey))
  }

  db.verses.put(id, Verse { ..saved, journey })
  letters_about(db, id, current, journey)
}

// Verses that share a deadline are saved one by one, by the job or by whoever gets to them first.
// So their letters wait for the change that saves the last verse that's overdue.
fn post_held(edit db: State, edit tx: Tx) {
  overdue = db.verses.all_by(it => it.deadline.index).through(tx.now)
  if overdue.limit(1).count() > 0 { return }
  for _, held in db.held_letters.all().to_list().group_by(((key, _)) => key.0) {
    post(edit tx, held.flat_map(((_, letters)) => letters))
    for (key, _) in held { db.held_letters.remove(key) }
  }
}

// Queues one mail for each person and each kind of news. Someone who hasn't accepted their
// invitation misses it for good, even if they accept while it would have been held up.
fn post(edit tx: Tx, letters: [Letter]) {
  for _, alike in letters.group_by(it => (it.user_id, it.subject)) {
    if tx.members.get(alike[0].user_id) is some(member) and not access.has_accepted(member) {
      continue
    }

    if alike is [only] {
      Letters {}.add(edit tx, only.user_id, only)
    } else {
      Bundles {}.add(edit tx, alike[0].user_id, Bundle { letters: alike })
    }
  }
}

fn letters_about(db: State, id: Str, saved: Verse, journey: Journey) -> List<Letter> {
  has_turn_ended = journey.past.size > saved.journey.past.size
  match journey.stage {
    :offered(turn) if has_turn_ended or saved.journey.stage is :with_writer =>
      to_editors(db, id, turn)
    :with_writer if has_turn_ended => [came_back(saved.writer_id, id)]
    :sold(sale) => [sold(db, saved, id, sale)]
    else => []
  }
}

fn to_editors(db: State, verse_id: Str, turn: Turn) -> List<Letter> {
  (subject, text) = on_offer(db, [turn])
  editor_ids = db.editors.all().keys().filter(id => db.editors.get(id) == turn.publisher_id)
  editor_ids.map(user_id => Letter {
    user_id,
    subject,
    text,
    announces: Announced { verse_id, publisher_id: turn.publisher_id, starts: turn.starts },
  })
}

// The subject and text of a mail about one or more turns of the same publisher's.
fn on_offer(db: State, turns: [Turn]) -> (Text, Text) {
  soonest = turns.min_by(turn => turn.ends) else panic("there's at least one turn")
  (publisher, ends) = (db.publisher_name(soonest.publisher_id), deadline(soonest.ends))
  choices = if turns.any(turn => turn.is_extended) { " or pass" } else { ", pass or extend once" }
  if turns.size == 1 {
    return (
      "A verse is waiting for your first look",
      "It's on offer to {publisher} alone until {ends}. You can buy it{choices}.",
    )
  }

  (
    "{turns.size} verses are waiting for your first look",
    "They're on offer to {publisher} alone, and the earliest deadline is {ends}. "
      + "You can buy each one{choices}.",
  )
}

fn deadline(at: Moment) -> Text {
  with Intl = messages.English {} { locale.date_time(at) }
}

fn came_back(user_id: Str, verse_id: Str) -> Letter {
  Letter {
    user_id,
    subject: "A verse of yours has run out of buyers",
    text: "Its last turn has ended with no sale. You can revise it, or line up more publishers.",
    verse_id,
  }
}

fn sold(db: State, verse: Verse, verse_id: Str, sale: Sale) -> Letter {
  Letter {
    user_id: verse.writer_id,
    subject: "You've sold a verse",
    text: "{db.publisher_name(sale.turn.publisher_id)} bought it for ${verse.journey.terms.price}.",
    verse_id,
  }
}

pub fn add_job(edit router: backend.Router) {
  // allow(mass-assignment): only `post` adds to this queue
  router.background(() => Letters {}.run_calls(database, :one_peer, job => send([job.value])))

  // allow(mass-assignment): only `post` adds to this queue
  router.background(() => Bundles {}.run_calls(database, :one_peer, job => send(job.value.letters)))
}

// If mail isn't set up, which account_mail.stet logs, letters are dropped so that they don't pile
// up.
fn send(queued: [Letter]) {
  (mailer, site_url) = (mail_settings.mailer(), mail_settings.site_url()) catch _ { return }
  member = database.members().get(queued[0].user_id) else return
  letter = still_to_tell(database.state(), queued, member, Clock.now()) else return
  address = smtp.Address.parse_international(member.name) else return
  link: Href = if letter.verse_id is some(id) { "{site_url}/verses/{id}" } else { site_url }
  message = smtp.Mail {
    sender: smtp.Mailbox { name: "First Look", address: mailer.sender },
    to: [smtp.Mailbox { name: "", address }],
    subject: letter.subject,
    text: "{letter.text}\n\n{link}\n",
  }

  with mail.Transport = mailer.relay { jobs.require_sent(mail.try_send("", message)) }
}

// One letter that stands for all of these that may still be sent. An editor's is written afresh,
// since a turn may have been extended while it waited.
fn still_to_tell(db: State, queued: [Letter], member: Member, now: Now) -> Letter? {
  // Whatever the letters are, no news goes to an address whose owner can't sign in.
  claim if member.disabled or member.invited { result is none }

  letters = queued.filter(letter => may_send(db, letter, member, now))
  turns =
    letters.filter_map(it => access.turn_to_mail(db, member, now, (try it.announces).verse_id))
  if not turns.is_empty() {
    (subject, text) = on_offer(db, turns)
    return Letter { ..letters[0], subject, text }
  }

  // A verse is always sold by itself.
  if letters.size <= 1 { letters.first() } else { several_came_back(member.id, letters.size) }
}

fn several_came_back(user_id: Str, count: Int) -> Letter {
  Letter {
    user_id,
    subject: "{count} verses of yours have run out of buyers",
    text: "Their last turns have ended with no sale. You can revise them, or line up more publishers.",
  }
}

// Since a letter was written, its reader's post may have changed, or the turn may have ended.
fn may_send(db: State, letter: Letter, member: Member, now: Now) -> Bool {
  if letter.verse_id is some(id) { return access.may_mail_writer(db, member, id) }

  // An earlier release didn't save which turn a letter announces.
  Announced { verse_id, publisher_id, starts } =
    letter.announces else return access.can_sign_in(member)
  turn = access.turn_to_mail(db, member, now, verse_id) else return false
  (turn.publisher_id, turn.starts) == (publisher_id, starts)
}
