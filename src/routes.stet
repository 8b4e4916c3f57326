// The server's routes.
import server/backend
import server/http
import ./account
import ./account_mail
import ./archive
import ./backlog
import ./history
import ./invitations
import ./people
import ./reset
import ./roster
import ./sponsoring
import ./state { database }
import ./task_mail
import ./tasks
import ./teams
import ./work

pub fn config() -> http.Config {
  http.Config {
    logged_params: ["id"],  // The log shows each mutation's id, so it mustn't be a secret.
  }
}

// A file's add_routes serves its queries and mutations.
pub fn add(edit router: backend.Router) {
  account.add_routes(edit router)
  archive.add_routes(edit router)
  backlog.add_routes(edit router)
  history.add_routes(edit router)
  invitations.add_routes(edit router)
  people.add_routes(edit router)
  reset.add_routes(edit router)
  roster.add_routes(edit router)
  sponsoring.add_routes(edit router)
  tasks.add_routes(edit router)
  teams.add_routes(edit router)
  work.add_routes(edit router)
  backend.add_sign_out(edit router, database)
  router.background(() => account_mail.send_codes(database))
  router.background(() => account_mail.send_links(database))
  router.background(() => task_mail.send_queued())
}

// Says who sent each request.
pub fn identify(request: backend.Credentials) -> backend.Identity {
  backend.identify(request, database.members())
}
