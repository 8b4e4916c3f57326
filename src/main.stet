// Starts the server, which embeds the built page. Its settings are HOST, PORT, HOSTS, DATA,
// STET_BEHIND_PROXY, ADMIN_EMAIL, ADMIN_PASSWORD and those in mail_settings.stet.

import cores
import settings { Given }
import system
import server/backend
import server/built_page
import server/compression
import server/config
import server/earlier_pages
import server/http
import server/jobs
import server/private_rows
import server/saved_state
import ./access
import ./account
import ./mail_settings
import ./people
import ./privacy
import ./reset
import ./routes
import ./state { database }
import ./task_mail
import ./team
import ./work

// Only these can look inside a team's rows. This doesn't cover a copy that one of them gives out.
claim never uses private_rows.read_as except [
  access.teammate,
  access.inviting_team,
  state.State.rules,
  state.State.invariants,
]

// Any member's query has their team's row, but only the lead's can get the invitation code from it.
claim never uses team.Team.code except [
  access.code_for_lead,
  access.inviting_team,
  state.State.rules,
]

// Only finishing, dropping and putting back queue mail about a task.
claim never uses task_mail.announce except [work.close, work.put_back]
claim never uses task_mail.enqueue except [task_mail.announce]

// A queue refuses to add to a long backlog when memory is short, and that refuses the whole change.
// So apart from the mail about accounts, jobs are added only where their number is kept small.
claim never uses jobs.Queue.add except [
  task_mail.enqueue,
  account.join,
  people.Invitation.save,
  reset.send_link,
]

fn main() {
  system.private_file_modes()  // so that this machine's other users can't read what it saves
  host = settings.host("HOST") else "127.0.0.1"
  port = settings.port("PORT") else 8080
  routes.config().validate(host)  // so that a bad setting stops it before it upgrades the data
  var page = built_page.load()
  with saved_state.Store = database.open(state.store_options),
      Given = settings.give(mail_settings.set_up()) {
    // After a deploy, a returning visitor then downloads only what has changed in the scripts.
    earlier_pages.remember(edit page, database.upload_folder().path)
    people.add_first_admin()

    // Up to four cores serve requests. They share what's provided above, and each has its own
    // copy of anything that's created inside this call (stet doc SERVICE.cores).
    cores.each(config.core_count(port), _ => {
      http.serve(
        host,
        port,
        routes.config(),
        routes.identify,
        backend.error_response,
        store: database.upkeep(),
        router => {
          routes.add(edit router)

          router.public_page("GET /*", page)
          router.health("/healthz", () => true)
        },
        order: compression.Gzipped(),
      )
    })
  }
}
