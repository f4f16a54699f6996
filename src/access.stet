// Who may see and do what. Queries and mutations get their rows from these functions, and don't
// test the user themselves.
import calls
import server/backend { User }
import ./roles
import ./state { State }

// What someone is to the studio. An editor speaks for one publisher.
pub type Standing = newcomer | writer | editor(publisher_id: Text) | admin

pub fn standing(db: State, user: User) -> Standing {
  match roles.with_rank(user.role) {
    :newcomer => :newcomer
    :writer => :writer
    :editor => if db.editors.get(user.id) is some(id) { :editor(id) } else { :newcomer }
    :admin => :admin
  }
}

// Refuses all but the studio's own people, who are its writers and its admins.
pub fn check_in_studio(db: State, user: User) {
  if standing(db, user) is not (:writer | :admin) {
    fail calls.forbidden("That's only for the studio's writers.")
  }
}
