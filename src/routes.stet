// The server's routes.
import server/backend
import server/http
import server/verbs { Verbs }
import ./account
import ./account_mail
import ./case_file
import ./casework
import ./complaints
import ./decisions
import ./files
import ./history
import ./lots
import ./messages
import ./news_mail
import ./notes
import ./notices
import ./other_complaints
import ./people
import ./reset
import ./settling
import ./state { database }

pub fn config() -> http.Config {
  http.Config {
    max_body: 3_000_000,    // The largest docket takes 2.6 MB, and test/largest.py sends it.
    logged_params: ["id"],  // The log shows each mutation's id, so it mustn't be a secret.
  }
}

// A file's add_routes serves its queries and mutations.
pub fn add(edit router: backend.Router) {
  account.add_routes(edit router)
  case_file.add_routes(edit router)
  casework.add_routes(edit router)
  complaints.add_routes(edit router)
  decisions.add_routes(edit router)
  files.add_routes(edit router)
  history.add_routes(edit router)
  lots.add_routes(edit router)
  messages.add_routes(edit router)
  notes.add_routes(edit router)
  notices.add_routes(edit router)
  other_complaints.add_routes(edit router)
  people.add_routes(edit router)
  reset.add_routes(edit router)
  settling.add_routes(edit router)
  router.stream("GET /files/:id/:event_id", files.send)
  backend.add_sign_out(edit router, database)
  router.background(() => account_mail.send_codes(database))
  router.background(() => account_mail.send_links(database))
  router.background(() => news_mail.send_all())
}

// Says who sent each request.
pub fn identify(request: backend.Credentials) -> backend.Identity {
  backend.identify(request, database.members())
}
