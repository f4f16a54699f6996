// What admins do to other people's accounts. They can also demote or disable each other. Nobody can
// change their own, so an admin is always left.
//
// Nothing here sets a password or an address, since whoever can do that can sign in as anyone, and
// read what's private to them. People choose their own passwords, by a link that's mailed to them.
import calls { Edit }
import fields
import server/backend { After, Staff, Tx }
import server/members
import server/password_reset
import ./account
import ./account { UserName }
import ./account_mail
import ./roles
import ./roles { Role }
import ./state { database, State }

// If the role went to whoever joined first, a stranger could take over a new server. A new
// ADMIN_EMAIL always adds an admin, even while others can sign in. So if none can, it lets someone
// in to disable the old ones.
pub fn add_first_admin() {
  members.add_admin_from_env_with(
    "ADMIN_EMAIL",
    "ADMIN_PASSWORD",
    database,
    Role.admin.rank(),
    (draft, admin) => { draft.state.names.insert(admin.id, "Admin") },
  )
}

// Only an editor has a publisher.
pub data Post { role: Role = :writer, publisher_id: Text? = none }

pub data Person {
  key id: Text,
  name: Text,
  email: Text,
  post: Post,
  publisher_name: Text,
  is_invited: Bool,
  is_disabled: Bool,
  may_change: Bool,
}

pub Post is fields.Fields
pub Person is fields.Fields

export query list(staff: Staff) -> List<Person> {
  db = database.state()
  database.members().list().items.map(member => Person {
    id: member.id,
    name: account.name_of(db, member.id),
    email: member.name,
    post: post_of(db, member),
    publisher_name: db.publisher_name(db.editors.get(member.id) else ""),
    is_invited: member.invited,
    is_disabled: member.disabled,
    may_change: member.id != staff.id,
  })
}

fn post_of(db: State, member: members.Member) -> Post {
  Post { role: roles.with_rank(member.role), publisher_id: db.editors.get(member.id) }
}

// Adds someone, and mails them a link. Until they've used it, inviting them again sends a new one.
// Checking the mail settings needs a port, which a transaction can't use. So this returns `After`,
// and Invitation's `save` is the transaction.
export mutation invite(_: Staff, name: UserName, email: Text, post: Post) -> After<Invitation, ()> {
  account_mail.check_can_send()
  After(Invitation { name, email, post })
}

data Invitation { name: UserName, email: Text, post: Post }

Invitation is backend.Change {
  fn save(self, staff: Staff, edit db: State, edit tx: Tx) {
    member = password_reset.invite(edit tx, @email, members.as_staff(staff), database)
    appoint(staff, edit db, edit tx, member.id, @post)
    db.names.put(member.id, @name)
  }
}

// Removes someone who hasn't accepted, which ends their link and frees their address.
export mutation withdraw(staff: Staff, edit db: State, edit tx: Tx, id: Text) {
  members.withdraw_invitation(edit tx, id, members.as_staff(staff), database)
  db.names.remove(id)
  db.editors.remove(id)
}

export mutation set_post(
  staff: Staff,
  edit db: State,
  edit tx: Tx,
  id: Text,
  change: Edit<Post>,
) -> Post {
  member = tx.members.get(id) else fail calls.not_found("That person's invitation was withdrawn.")
  post = change.over(post_of(db, member))
  appoint(staff, edit db, edit tx, id, post)
  Post { role: post.role, publisher_id: db.editors.get(id) }
}

fn appoint(staff: Staff, edit db: State, edit tx: Tx, user_id: Str, post: Post) {
  members.set_role(edit tx, user_id, post.role.rank(), members.as_staff(staff), database)
  if post.role is not :editor {
    db.editors.remove(user_id)
  } else if post.publisher_id is some(id) and db.publishers.has(id) {
    db.editors.put(user_id, id)
  } else {
    fail calls.invalid("Choose the publisher that they work for.", field: "publisher_id")
  }
}

// For someone who has left. They're signed out and can't sign in, and their rows stay.
export mutation set_disabled(
  staff: Staff,
  edit _db: State,
  edit tx: Tx,
  id: Text,
  is_disabled: Bool,
) {
  if is_disabled {
    members.disable(edit tx, id, members.as_staff(staff), database)
  } else {
    members.enable(edit tx, id, members.as_staff(staff), database)
  }
}
