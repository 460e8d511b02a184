// The server's routes.
import server/backend
import server/http
import server/verbs { Verbs }
import ./account
import ./account_mail
import ./answers
import ./browsing
import ./bulletin
import ./catalog
import ./clearing
import ./comparing
import ./desk
import ./entries
import ./inbox
import ./people
import ./queries
import ./query_mail
import ./records
import ./reports
import ./reset
import ./scans
import ./state { database }

pub fn config() -> http.Config {
  http.Config {
    logged_params: ["id", "report_id"],  // The log shows these, so they mustn't be secrets.
  }
}

// A file's add_routes serves its queries and mutations.
pub fn add(edit router: backend.Router) {
  account.add_routes(edit router)
  answers.add_routes(edit router)
  browsing.add_routes(edit router)
  bulletin.add_routes(edit router)
  catalog.add_routes(edit router)
  clearing.add_routes(edit router)
  comparing.add_routes(edit router)
  desk.add_routes(edit router)
  entries.add_routes(edit router)
  inbox.add_routes(edit router)
  people.add_routes(edit router)
  queries.add_routes(edit router)
  records.add_routes(edit router)
  reports.add_routes(edit router)
  reset.add_routes(edit router)
  scans.add_routes(edit router)
  router.stream("GET /scans/:id", scans.send)
  backend.add_sign_out(edit router, database)
  router.background(() => account_mail.send_codes(database))
  router.background(() => account_mail.send_links(database))
  router.background(() => query_mail.send_all())
}

// Says who sent each request.
pub fn identify(request: backend.Credentials) -> backend.Identity {
  backend.identify(request, database.members())
}
