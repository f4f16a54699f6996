// What the server saves, and the rules that it follows. Rows are held in memory, and each change is
// synced to a log on disk before the reply is sent.
import server/members
import server/saved_state
import server/store
import ./roles { Role }

// A form shows the message that follows each `where`.
pub type UserName = Text
  where not it.is_blank() and it.char_count() <= 100, "Enter a name of up to 100 characters."

pub type Wants = Text where it.char_count() <= 300, "Keep this to 300 characters."

// A company that buys verses. One that's paused can't be added to a line-up.
pub data Publisher { name: UserName, wants: Wants, is_paused: Bool = false }

pub type State {
  // By user id. Show these to others, and not email addresses.
  pub names: store.Table<Text, UserName> = store.Table(),
  pub publishers: store.Table<Text, Publisher> = store.Table(),  // by id

  // The id of the publisher that each editor speaks for, by user id.
  pub editors: store.Table<Text, Text> = store.Table(),
}

pub State is store.Tables

pub const database = saved_state.Database<State>.new()

// Users sign in with an email address that they've shown is theirs. Their session is in a cookie.
pub const store_options: saved_state.Options = saved_state.Options {
  members: members.Options {
    token_transport: :cookie,
    names: :confirmed_emails,
    // So that an admin who leaves can be removed by another. Any admin can then demote or disable
    // the rest, so say that in your README.
    top_role: Role.admin.rank(),
  },
}

pub State is saved_state.Stored {
  keeps_members = true
  keeps_jobs = true
  staff_role = Role.admin.rank()  // The lowest rank for an export that takes `Staff`.

  // This runs after every change, whichever mutation, job or sign-up made it. If a rule is broken,
  // nothing is saved. state.tests breaks each one on purpose.
  fn rules(before: State, after: State, edit tx: saved_state.Tx) {
    State { names, publishers, editors } = after

    only_own_name = names.all_changes(before.names, (member_id, _, _) => member_id == tx.user_id)
    tx.guard_rule(
      "only an admin can set someone else's name",
      only_own_name or tx.role >= Role.admin.rank(),
    )

    publishers_stay = publishers.all_changes(before.publishers, (_, _, publisher) => {
      tx.role >= Role.admin.rank() and publisher is not none
    })

    tx.guard_rule("only an admin changes a publisher, and nobody removes one", publishers_stay)

    admin_chooses = editors.all_changes(before.editors, (_, _, _) => tx.role >= Role.admin.rank())
    tx.guard_rule("only an admin says who speaks for a publisher", admin_chooses)
  }
}

pub fn State.publisher_name(self, id: Str) -> Text { @publishers.get(id)?.name else "" }
