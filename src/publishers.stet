// The companies that buy the studio's verses.
import calls { Edit }
import unicode
import server/backend { Staff, Tx, User }
import ./access
import ./state { Publisher, State, UserName, Wants, database }

pub data Profile { name: UserName, wants: Wants, is_paused: Bool = false }

// A publisher with no editor who can sign in would let every turn run out unread.
pub data Listed { key id: Text, profile: Profile, has_editors: Bool }

fn Profile.new(saved: Publisher) -> Profile {
  Profile { name: saved.name, wants: saved.wants, is_paused: saved.is_paused }
}

// Gives the publishers in the order of their names.
export query list(user: User) -> List<Listed> {
  (db, accounts) = (database.state(), database.members())
  access.check_in_studio(db, user)
  var staffed = Set<Text>()
  for editor in db.editors.all() {
    member = accounts.get(editor.key()) else continue
    if access.can_sign_in(member) { staffed.add(editor.value()) }
  }

  listed = db.publishers.all().map(row => Listed {
    id: row.key(),
    profile: Profile(row.value()),
    has_editors: staffed.has(row.key()),
  })

  listed.sorted_by(it => unicode.name_key(it.profile.name))
}

export mutation add(_: Staff, edit db: State, edit tx: Tx, profile: Profile) -> Text {
  id = tx.new_id()
  save(edit db, id, profile)
  id
}

export mutation update(_: Staff, edit db: State, id: Text, change: Edit<Profile>) -> Profile {
  saved = db.publishers.get(id) else fail calls.not_found()
  profile = change.over(Profile(saved))
  save(edit db, id, profile)
  profile
}

// Writers choose publishers by name, so no two may share one.
fn save(edit db: State, id: Str, profile: Profile) {
  Profile { name, wants, is_paused } = profile
  for other in db.publishers.all() {
    if other.key() != id and unicode.name_key(other.value().name) == unicode.name_key(name) {
      fail calls.invalid("There's already a publisher with that name.", field: "name")
    }
  }

  db.publishers.put(id, Publisher { name, wants, is_paused })
}
