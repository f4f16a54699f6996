// The line-ups that a writer keeps, to send a batch of verses with.
import calls { Edit, Seen }
import unicode
import server/backend { Tx, User }
import ./access
import ./state { LineUpName, SavedLineUp, State }

pub data LineUp { name: LineUpName, publisher_ids: List<Text> = [] }
pub data NamedLineUp { key id: Text, line_up: LineUp }

fn LineUp.new(saved: SavedLineUp) -> LineUp {
  LineUp { name: saved.name, publisher_ids: saved.publisher_ids }
}

// Gives the line-ups in the order of their names.
export query list(user: User, db: State) -> List<NamedLineUp> {
  claim succeeds == (access.standing(db, user) is :writer | :admin)
  claim if succeeds {
    every it in result {
      db.line_ups.row((user.id, it.id)) is some(own) and LineUp(own) == it.line_up
    }
  }

  own = access.own_line_ups(db, user)
    .map(((id, saved)) => NamedLineUp { id, line_up: LineUp(saved) })
  own.sorted_by(it => unicode.name_key(it.line_up.name))
}

export mutation add(user: User, edit db: State, edit tx: Tx, line_up: LineUp) -> Text {
  claim identical(db.verses, old db.verses)

  id = tx.new_id()
  save(edit db, user, id, line_up)
  id
}

export mutation update(user: User, edit db: State, id: Text, change: Edit<LineUp>) -> LineUp {
  claim identical(db.verses, old db.verses)

  line_up = change.over(LineUp(access.own_line_up(db, user, id)))
  save(edit db, user, id, line_up)
  line_up
}

export mutation delete(user: User, edit db: State, seen: Seen<NamedLineUp>) {
  claim identical(db.verses, old db.verses)

  id = seen.value.id
  seen.check_unchanged(NamedLineUp { id, line_up: LineUp(access.own_line_up(db, user, id)) })
  db.line_ups.remove((user.id, id))
}

fn save(edit db: State, user: User, id: Str, line_up: LineUp) {
  LineUp { name, publisher_ids } = line_up
  for (other_id, other) in access.own_line_ups(db, user) {
    if other_id != id and unicode.name_key(other.name) == unicode.name_key(name) {
      fail calls.invalid("You already have a line-up with that name.", field: "name")
    }
  }

  if publisher_ids.is_empty() { fail calls.invalid("Line up at least one publisher.") }
  for place, publisher_id in publisher_ids {
    if not db.publishers.has(publisher_id) { fail calls.invalid("There's no such publisher.") }
    if publisher_ids[..place].has(publisher_id) {
      fail calls.invalid("A publisher can only be in a line-up once.")
    }
  }

  db.line_ups.put((user.id, id), SavedLineUp { name, publisher_ids })
}
