// A service that books time on one machine by fair shares. NOTES.md lists the rules that must
// always hold, and README.md says what checks each of them.

import cores
import settings
import system
import server/auth
import server/config
import server/http
import server/members
import server/saved_state
import ./accounts
import ./institutions
import ./notices
import ./outages
import ./people
import ./policy_routes
import ./roles { operator_role }
import ./sessions
import ./standings
import ./state { database }

fn add_routes(edit router: http.Router<Text>) {
  accounts.add_routes(edit router)
  institutions.add_routes(edit router)
  notices.add_routes(edit router)
  people.add_routes(edit router)
  standings.add_routes(edit router)

  // One of these may move thousands of sessions in a change.
  router.with(http.Options { cpu: 10s }, group => {
    outages.add_routes(edit group)
    policy_routes.add_routes(edit group)
    sessions.add_routes(edit group)
  })

  router.health("/healthz", () => true)
}

fn sign_in(request: http.SignInRequest) -> auth.SignIn<Text> {
  members.identify_caller(request, database.members())
}

pub fn main() {
  system.private_file_modes()  // so that this machine's other users can't read what it saves
  host = settings.host("HOST") else "127.0.0.1"
  port = settings.port("PORT") else 8080
  http_config = http.Config { max_body: 65_536, staff_role: operator_role }

  // Check the settings first, since opening the data may upgrade it, and that can't be undone.
  http_config.validate(host)
  with saved_state.Store = database.open() {
    people.add_founder_from_env()
    cores.each(config.core_count(port), _ => {
      http.serve(
        host,
        port,
        http_config,
        sign_in,
        http.coded_errors,
        add_routes,
        store: database.upkeep(),
      )
    })
  }
}
