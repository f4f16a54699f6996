// Writing, editing and deleting a verse, and changing its price while it's out.
import calls { Edit, Seen }
import server/backend { Now, Tx, User }
import server/private_rows { Private }
import ../share/occasion { Occasion }
import ./access { OpenVerse }
import ./journey { Journey, Price, Terms }
import ./saving
import ./state { Lines, State, Title, Verse, Words }

pub data Details { title: Title, occasion: Occasion = :birthday, text: Lines, terms: Terms }

// All that a writer goes by when they send a verse out or delete it. The page passes this back in
// place of an id, so that neither happens to a verse that has changed since they saw it.
pub data Plan { key id: Text, details: Details, waiting: List<Text> }

pub fn Plan.new(verse: OpenVerse) -> Plan {
  Words { title, occasion, text } = verse.words
  details = Details { title, occasion, text, terms: verse.journey.terms }
  Plan { id: verse.id, details, waiting: verse.journey.waiting }
}

fn Details.words(self, writer_id: Str) -> Private<Words> {
  Private(writer_id, Words { title: @title, occasion: @occasion, text: @text })
}

export mutation add(user: User, edit db: State, edit tx: Tx, details: Details) -> Text {
  access.check_in_studio(db, user)
  (id, journey) = (tx.new_id(), Journey { terms: details.terms })
  db.verses.insert(id, Verse { writer_id: user.id, words: details.words(user.id), journey })
  id
}

export query to_edit(user: User, db: State, now: Now, id: Text) -> Details {
  Plan(editable(db, user, now, id)).details
}

export mutation update(
  user: User,
  edit db: State,
  edit tx: Tx,
  id: Text,
  change: Edit<Details>,
) -> Details {
  verse = editable(db, user, tx.now, id)
  details = change.over(Plan(verse).details)
  _ = db.verses.update(id, saved => { saved.words = details.words(user.id) })
  saving.save_journey(edit db, edit tx, id, Journey { ..verse.journey, terms: details.terms })
  details
}

// The last price counts, so this takes no Edit of the one that the writer saw.
export mutation set_price(user: User, edit db: State, edit tx: Tx, id: Text, price: Price) {
  spec before = (old db).verses.row(id)
  claim succeeds
    == (access.standing(old db, user) is :writer | :admin
      and before is some(saved)
      and saved.writer_id == user.id
      and saved.journey.turn_at(old tx.now) is not none)

  // The words, the running turn, its terms and the line-up all stay as they are.
  claim if succeeds and before is some(saved) {
    db.verses.row(id)
      == Verse { ..saved, journey: Journey { ..saved.journey.as_of(old tx.now), new_price: price } }
  }

  claim db.verses.differs_only_at(old db.verses, id)

  var journey = access.own_verse(db, user, tx.now, id).journey
  journey.set_price(price, tx.now)
  saving.save_journey(edit db, edit tx, id, journey)
}

export mutation delete(user: User, edit db: State, edit tx: Tx, seen: Seen<Plan>) {
  verse = editable(db, user, tx.now, seen.value.id)
  seen.check_unchanged(Plan(verse))

  // Its last turn may have only just run out, and the mail about others may be waiting for that.
  saving.save_journey(edit db, edit tx, verse.id, verse.journey)
  db.verses.remove(verse.id)
}

fn editable(db: State, user: User, now: Now, id: Str) -> OpenVerse {
  verse = access.own_verse(db, user, now, id)
  match verse.journey.stage {
    :with_writer => verse
    :offered(_) => fail calls.invalid("A verse can't be changed while a publisher has it.")
    :sold(_) => fail calls.invalid("This verse has been sold, so it can't be changed.")
  }
}
