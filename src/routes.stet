// The server's routes.
import server/backend
import server/http
import ./account
import ./account_mail
import ./batches
import ./board
import ./deadlines
import ./desk
import ./line_up
import ./people
import ./publishers
import ./relay
import ./reset
import ./sales
import ./saved_line_ups
import ./state { database }
import ./track_record
import ./tracking
import ./verses

pub fn config() -> http.Config {
  http.Config {
    logged_params: ["id"],  // The log shows each mutation's id, so it mustn't be a secret.
  }
}

// A file's add_routes serves its queries and mutations.
pub fn add(edit router: backend.Router) {
  account.add_routes(edit router)
  batches.add_routes(edit router)
  board.add_routes(edit router)
  desk.add_routes(edit router)
  line_up.add_routes(edit router)
  people.add_routes(edit router)
  publishers.add_routes(edit router)
  reset.add_routes(edit router)
  sales.add_routes(edit router)
  saved_line_ups.add_routes(edit router)
  track_record.add_routes(edit router)
  tracking.add_routes(edit router)
  verses.add_routes(edit router)
  backend.add_sign_out(edit router, database)
  deadlines.add_job(edit router)
  relay.add_job(edit router)
  router.background(() => account_mail.send_codes(database))
  router.background(() => account_mail.send_links(database))
}

// Says who sent each request.
pub fn identify(request: backend.Credentials) -> backend.Identity {
  backend.identify(request, database.members())
}
