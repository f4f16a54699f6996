// Who may see and do what. Queries and mutations get their rows from these functions, and don't
// test the user themselves.
import calls
import server/backend { Now, User }
import server/members { Member }
import server/private_rows { Private }
import ../share/refusals { only_for_writers }
import ./journey { Journey, Turn, turn_has_ended }
import ./roles { Role }
import ./state { SavedLineUp, State, Words }

// What someone is to the studio. An editor speaks for one publisher.
pub type Standing = newcomer | writer | editor(publisher_id: Text) | admin

pub fn standing(db: State, user: User) -> Standing {
  // The claims below call this too, so only these would notice a mistake in it.
  claim (result is :admin) == (user.role == Role.admin.rank())
  claim (result is :writer) == (user.role == Role.writer.rank())
  claim every id: Text {
    (result == :editor(id)) == (user.role == Role.editor.rank() and db.editors.row(user.id) == id)
  }

  standing_of(db, user.id, user.role)
}

fn standing_of(db: State, user_id: Str, rank: Int) -> Standing {
  match roles.with_rank(rank) {
    :newcomer => :newcomer
    :writer => :writer
    :editor => if db.editors.get(user_id) is some(id) { :editor(id) } else { :newcomer }
    :admin => :admin
  }
}

// Refuses all but the studio's own people, who are its writers and its admins.
pub fn check_in_studio(db: State, user: User) {
  if standing(db, user) is not (:writer | :admin) { fail calls.forbidden(only_for_writers) }
}

// ## Verses

// A verse that someone has been allowed to read, with its journey brought up to date.
pub data OpenVerse { id: Text, writer_id: Text, words: Words, journey: Journey }

// This is the only way to a verse's words. It returns none if the user may not read them at `now`.
pub fn open(db: State, user: User, now: Now, id: Str) -> OpenVerse? {
  claim (result is not none)
    == (db.verses.row(id) is some(saved) and match standing(db, user) {
      :newcomer => false
      :writer => saved.writer_id == user.id
      :editor(publisher_id) => saved.journey.turn_at(now)?.publisher_id == publisher_id
        or (saved.journey.stage is :sold(sale) and sale.turn.publisher_id == publisher_id)
      :admin => true
    })

  // It's the verse that was asked for.
  claim if result is some(opened) {
    db.verses.row(id) is some(saved)
      and opened.id == id
      and opened.writer_id == saved.writer_id
      and opened.journey == saved.journey.as_of(now)
      and Private(saved.words.owner, opened.words) == saved.words
  }

  verse = try db.verses.get(id)
  journey = verse.journey.as_of(now)
  may_read = match (standing(db, user), journey.stage) {
    (:admin, _) => true
    (:writer, _) => verse.writer_id == user.id
    (:editor(publisher_id), :offered(turn)) => turn.publisher_id == publisher_id
    (:editor(publisher_id), :sold(sale)) => sale.turn.publisher_id == publisher_id
    else => false
  }

  if not may_read { return none }
  words = try verse.words.read(private_rows.read_as(verse.words.owner))
  OpenVerse { id, writer_id: verse.writer_id, words, journey }
}

// At any one moment, all the editors who can read a verse work for the same publisher.
pub proof fn one_publisher_at_a_time(db: State, one: User, other: User, now: Now, id: Str) {
  claim if standing(db, one) is :editor(ones) and standing(db, other) is :editor(others) {
    ones == others or open(db, one, now, id) is none or open(db, other, now, id) is none
  }
}

const no_such_verse = "That verse isn't here. It may have been deleted."

// A verse with all of its journey, which publishers mustn't see.
pub fn studio_verse(db: State, user: User, now: Now, id: Str) -> OpenVerse {
  check_in_studio(db, user)
  open(db, user, now, id) else fail calls.not_found(no_such_verse)
}

// A verse for its writer to change.
pub fn own_verse(db: State, user: User, now: Now, id: Str) -> OpenVerse {
  verse = studio_verse(db, user, now, id)
  if verse.writer_id != user.id { fail calls.forbidden("Only its writer can change a verse.") }
  verse
}

// The same for one of a batch. Another's verse is refused just as a deleted one is, even to an
// admin.
pub fn verse_to_batch(db: State, user: User, now: Now, id: Str) -> OpenVerse {
  own_verse(db, user, now, id) catch _ {
    fail calls.not_found("One of those verses has been deleted, or isn't yours.")
  }
}

pub fn own_verses(db: State, user: User, now: Now) -> List<OpenVerse> {
  check_in_studio(db, user)
  db.verses.all_with_key(it => it.writer, user.id).keys().filter_map(id => open(db, user, now, id))
}

// A writer's own verses, or for an admin, everyone's.
pub fn studio_verses(db: State, user: User, now: Now) -> List<OpenVerse> {
  claim succeeds == (standing(db, user) is :writer | :admin)
  claim if succeeds {
    every id: Text {
      result.any(verse => verse.id == id) == (open(db, user, now, id) is not none)
    }
  }

  claim if succeeds {
    every verse in result { open(db, user, now, verse.id) == verse }
  }

  if standing(db, user) is not :admin { return own_verses(db, user, now) }
  db.verses.all().keys().filter_map(id => open(db, user, now, id))
}

// ## Saved line-ups
// Each is its owner's alone, so an admin gets no more than a writer does.

pub fn own_line_ups(db: State, user: User) -> List<(Text, SavedLineUp)> {
  check_in_studio(db, user)
  db.line_ups.all().under(user.id).to_list().map(((key, saved)) => (key.1, saved))
}

pub fn own_line_up(db: State, user: User, id: Str) -> SavedLineUp {
  claim succeeds
    == (standing(db, user) is :writer | :admin and db.line_ups.row((user.id, id)) is not none)
  claim if succeeds { db.line_ups.row((user.id, id)) == result }

  check_in_studio(db, user)
  db.line_ups.get((user.id, id))
    else fail calls.not_found("That line-up isn't here. It may have been deleted.")
}

// ## A publisher's verses

// Refuses all but an editor, and returns their publisher's id.
fn publisher_of(db: State, user: User) -> Text {
  :editor(publisher_id) =
    standing(db, user) else fail calls.forbidden("That's only for a publisher's editors.")

  publisher_id
}

pub fn check_is_editor(db: State, user: User) { _ = publisher_of(db, user) }

// A verse that's on offer to the user's publisher, and their turn with it.
pub data HeldVerse { verse: OpenVerse, turn: Turn }

// Every verse that they can't read gets the same answer, which so says nothing of what became of
// it.
pub fn held_verse(db: State, user: User, now: Now, id: Str) -> HeldVerse {
  _ = publisher_of(db, user)
  verse = open(db, user, now, id) else fail calls.not_found(turn_has_ended)
  :offered(turn) =
    verse.journey.stage else fail calls.invalid("Your publisher has already bought this verse.")

  HeldVerse { verse, turn }
}

pub fn held_verses(db: State, user: User, now: Now) -> List<HeldVerse> {
  claim succeeds == (standing(db, user) is :editor(_))
  claim if succeeds and standing(db, user) is :editor(publisher_id) {
    every id: Text {
      if db.verses.row(id) is some(saved)
          and saved.journey.turn_at(now)?.publisher_id == publisher_id {
        result.any(held => held.verse.id == id)
      }
    }
  }

  claim if succeeds {
    every held in result {
      open(db, user, now, held.verse.id) == held.verse
        and held.verse.journey.stage == :offered(held.turn)
    }
  }

  claim if succeeds { result.all_distinct(held => held.verse.id) }

  in_line = db.verses.all_with_key(it => it.in_line, publisher_of(db, user))
  in_line.keys().filter_map(id => {
    verse = try open(db, user, now, id)
    if verse.journey.stage is :offered(turn) { HeldVerse { verse, turn } } else { none }
  })
}

pub fn bought_verses(db: State, user: User, now: Now) -> List<OpenVerse> {
  claim succeeds == (standing(db, user) is :editor(_))
  claim if succeeds and standing(db, user) is :editor(publisher_id) {
    every id: Text {
      result.any(verse => verse.id == id)
        == (db.verses.row(id)?.journey.stage is some(:sold(sale))
          and sale.turn.publisher_id == publisher_id)
    }
  }

  claim if succeeds {
    every verse in result { open(db, user, now, verse.id) == verse }
  }

  claim if succeeds { result.all_distinct(verse => verse.id) }

  bought = db.verses.all_with_key(it => it.buyer, publisher_of(db, user))
  bought.keys().filter_map(id => open(db, user, now, id))
}

// ## Mail
// A letter can wait for days, so ask these as it's sent.

// Until an invitation is accepted, its address may be a stranger's.
pub fn has_accepted(member: Member) -> Bool { not member.invited }

pub fn can_sign_in(member: Member) -> Bool { has_accepted(member) and not member.disabled }

// Whether someone may be told what has become of a verse.
pub fn may_mail_writer(db: State, member: Member, id: Str) -> Bool {
  claim result
    == (not member.disabled
      and not member.invited
      and (member.role == Role.writer.rank() or member.role == Role.admin.rank())
      and db.verses.row(id)?.writer_id == member.id)

  can_sign_in(member)
    and standing_of(db, member.id, member.role) is :writer | :admin
    and db.verses.get(id)?.writer_id == member.id
}

// The turn with a verse that someone may be told of, which is one that their publisher has now.
pub fn turn_to_mail(db: State, member: Member, now: Now, id: Str) -> Turn? {
  claim every turn: Turn {
    (result == turn)
      == (not member.disabled
        and not member.invited
        and member.role == Role.editor.rank()
        and db.editors.row(member.id) == turn.publisher_id
        and db.verses.row(id) is some(saved)
        and saved.journey.turn_at(now) == turn)
  }

  turn = try (try db.verses.get(id)).journey.turn_at(now)
  is_theirs = standing_of(db, member.id, member.role) == :editor(turn.publisher_id)
  if is_theirs and can_sign_in(member) { turn } else { none }
}
