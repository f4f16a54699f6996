// Choosing who sees a verse and in what order, and sending it out. Each step names publishers and
// not positions, so it still means the same thing if the verse has moved on meanwhile.
import calls { Seen }
import server/backend { Tx, User }
import ./access
import ./copies { is_copy_out }
import ./saving
import ./state { State }
import ./verses { Plan }

export mutation add(user: User, edit db: State, edit tx: Tx, id: Text, publisher_id: Text) {
  var journey = access.own_verse(db, user, tx.now, id).journey
  publisher = db.publishers.get(publisher_id) else fail calls.invalid("There's no such publisher.")
  if publisher.is_paused {
    fail calls.invalid("{publisher.name} isn't taking new verses for now.")
  }

  journey.line_up(publisher_id, tx.now)
  saving.save_journey(edit db, edit tx, id, journey)
}

export mutation remove(user: User, edit db: State, edit tx: Tx, id: Text, publisher_id: Text) {
  var journey = access.own_verse(db, user, tx.now, id).journey
  journey.drop_from_line(publisher_id, tx.now)
  saving.save_journey(edit db, edit tx, id, journey)
}

export mutation move(
  user: User,
  edit db: State,
  edit tx: Tx,
  id: Text,
  publisher_id: Text,
  next_id: Text?,
) {
  var journey = access.own_verse(db, user, tx.now, id).journey
  journey.move_in_line(publisher_id, next_id, tx.now)
  saving.save_journey(edit db, edit tx, id, journey)
}

export mutation send_out(user: User, edit db: State, edit tx: Tx, seen: Seen<Plan>) {
  // It goes to the publishers whom the writer saw, in that order.
  claim if succeeds {
    db.verses.row(seen.value.id)?.journey is some(sent)
      and sent.stage is :offered(turn)
      and seen.value.waiting.first() == turn.publisher_id
      and sent.waiting == seen.value.waiting[1..]
  }

  claim if succeeds {
    access.open(old db, user, tx.now, seen.value.id) is some(sent)
      and every id: Text { not is_copy_out(old db, user, tx.now, sent, id) }
  }

  verse = access.own_verse(db, user, tx.now, seen.value.id)
  var journey = copy verse.journey
  journey.send_out(tx.now)
  seen.check_unchanged(Plan(verse))
  copies.check_none_is_out(db, user, tx.now, verse)
  saving.save_journey(edit db, edit tx, verse.id, journey)
}
