// A service that flags batch job runs which took far longer, or far shorter, than usual.
// NOTES.md lists the rules that must always hold.

import cores
import settings
import system
import server/auth
import server/config
import server/http
import server/members
import server/saved_state
import ./accounts
import ./feed
import ./flags
import ./jobs
import ./reports
import ./scheduler_keys
import ./spreadsheet
import ./state { database }

fn add_routes(edit router: http.Router<Text>) {
  accounts.add_routes(edit router)
  feed.add_routes(edit router)
  flags.add_routes(edit router)
  jobs.add_routes(edit router)
  reports.add_routes(edit router)
  scheduler_keys.add_routes(edit router)
  spreadsheet.add_routes(edit router)
  router.health("/healthz", () => true)
}

fn sign_in(request: http.SignInRequest) -> auth.SignIn<Text> {
  members.identify_caller(request, database.members())
}

pub fn main() {
  system.private_file_modes()  // so that this machine's other users can't read what it saves
  host = settings.host("HOST") else "127.0.0.1"
  port = settings.port("PORT") else 8080

  // Don't set logged_params, since a caller may send a secret in place of an id. A route logs an id
  // itself, once it has found it.
  http_config = http.Config { max_body: 65_536, staff_role: accounts.admin_role }

  // Check the settings first, since opening the data may upgrade it, and that can't be undone.
  http_config.validate(host)
  with saved_state.Store = database.open() {
    accounts.add_admin()
    cores.each(config.core_count(port), _ => {
      http.serve(
        host,
        port,
        http_config,
        sign_in,
        http.coded_errors,
        add_routes,
        store: database.upkeep(),
      )
    })
  }
}
