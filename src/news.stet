// Tells people by mail when a verse reaches them. A mail can't be taken back when a turn ends, so
// none has a verse's words or its title.
import json { Json }
import locale
import messages
import smtp
import server/backend { Now }
import server/jobs
import server/mail
import server/members { Member }
import server/saved_state { Tx }
import ./access
import ./journey { Journey, Sale, Turn }
import ./mail_settings
import ./state { State, Verse, database }

// `verse_id` is the verse to link to. A publisher's link is to their desk.
data Letter {
  user_id: Text,
  subject: Text,
  text: Text,
  verse_id: Text? = none,
  announces: Announced? = none,
}

// The turn that a letter to an editor is about.
data Announced { verse_id: Text, publisher_id: Text, starts: Moment }

Letter is Json { is_saved = true }
Announced is Json

data Letters {}

Letters is jobs.Queue {
  name = "letters"
  Value = Letter
}

// Saves a verse's journey, and in the same change, the mail that it calls for. It compares with
// what was saved, so whichever change first records a new turn sends the news of it.
pub fn save_journey(edit db: State, edit tx: Tx, id: Str, journey: Journey) {
  verse = db.verses.get(id) else panic("the caller has just read it")
  for letter in letters_about(db, id, verse, journey) {
    Letters {}.add(edit tx, letter.user_id, letter)
  }

  db.verses.put(id, Verse { ..verse, journey })
}

fn letters_about(db: State, id: Str, saved: Verse, journey: Journey) -> List<Letter> {
  has_turn_ended = journey.past.size > saved.journey.past.size
  match journey.stage {
    :offered(turn) if has_turn_ended or saved.journey.stage is :with_writer =>
      to_editors(db, id, turn)
    :with_writer if has_turn_ended => [came_back(saved.writer_id, id)]
    :sold(sale) => [sold(db, saved, id, sale)]
    else => []
  }
}

fn to_editors(db: State, verse_id: Str, turn: Turn) -> List<Letter> {
  publisher = db.publisher_name(turn.publisher_id)
  ends = with Intl = messages.English {} { locale.date_time(turn.ends) }
  editor_ids = db.editors.all().keys().filter(id => db.editors.get(id) == turn.publisher_id)
  editor_ids.map(user_id => Letter {
    user_id,
    subject: "A verse is waiting for your first look",
    text: "It's on offer to {publisher} alone until {ends}. You can buy it, pass or extend once.",
    announces: Announced { verse_id, publisher_id: turn.publisher_id, starts: turn.starts },
  })
}

fn came_back(user_id: Str, verse_id: Str) -> Letter {
  Letter {
    user_id,
    subject: "A verse of yours has run out of buyers",
    text: "Its last turn has ended with no sale. You can revise it, or line up more publishers.",
    verse_id,
  }
}

fn sold(db: State, verse: Verse, verse_id: Str, sale: Sale) -> Letter {
  Letter {
    user_id: verse.writer_id,
    subject: "You've sold a verse",
    text: "{db.publisher_name(sale.turn.publisher_id)} bought it for ${verse.journey.terms.price}.",
    verse_id,
  }
}

pub fn add_job(edit router: backend.Router) {
  router.background(() => Letters {}.run_calls(database, :one_peer, job => send(job.value)))
}

// If mail isn't set up, which account_mail.stet logs, letters are dropped so that they don't pile
// up.
fn send(letter: Letter) {
  (mailer, site_url) = (mail_settings.mailer(), mail_settings.site_url()) catch _ { return }
  member = database.members().get(letter.user_id) else return
  if not may_send(database.state(), letter, member, Clock.now()) { return }
  address = smtp.Address.parse_international(member.name) else return
  link: Href = if letter.verse_id is some(id) { "{site_url}/verses/{id}" } else { site_url }
  message = smtp.Mail {
    sender: smtp.Mailbox { name: "First Look", address: mailer.sender },
    to: [smtp.Mailbox { name: "", address }],
    subject: letter.subject,
    text: "{letter.text}\n\n{link}\n",
  }

  with mail.Transport = mailer.relay { jobs.require_sent(mail.try_send("", message)) }
}

// Since a letter was written, its reader's post may have changed, or the turn may have ended.
fn may_send(db: State, letter: Letter, member: Member, now: Now) -> Bool {
  if letter.verse_id is some(id) { return access.may_mail_writer(db, member, id) }

  // An earlier release didn't save which turn a letter announces.
  Announced { verse_id, publisher_id, starts } = letter.announces else return not member.disabled
  turn = access.turn_to_mail(db, member, now, verse_id) else return false
  (turn.publisher_id, turn.starts) == (publisher_id, starts)
}
