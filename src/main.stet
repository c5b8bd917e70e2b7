// A day planner for one contractor's septic tankers. NOTES.md lists the rules that it keeps.

import cores
import settings
import system
import server/auth
import server/config
import server/http
import server/members
import server/saved_state
import ./accounts { Role }
import ./bookings
import ./fleet
import ./handover
import ./jobs
import ./reports
import ./sheets
import ./state { database }
import ./travel

fn add_routes(edit router: http.Router<Text>) {
  accounts.add_routes(edit router)

  // With every quota full, revising all of the plans takes most of the usual limit of a second.
  router.with(http.Options { cpu: 10s }, group => {
    fleet.add_routes(edit group)
    travel.add_routes(edit group)
    jobs.add_routes(edit group)
    bookings.add_routes(edit group)
    handover.add_routes(edit group)
    sheets.add_routes(edit group)
    reports.add_routes(edit group)
  })

  router.health("/healthz", () => true)
}

fn sign_in(request: http.SignInRequest) -> auth.SignIn<Text> {
  members.identify_caller(request, database.members())
}

pub fn main() {
  system.private_file_modes()  // so that this machine's other users can't read what it saves
  host = settings.host("HOST") else "127.0.0.1"
  port = settings.port("PORT") else 8080
  http_config = http.Config {
    max_body: 65_536,
    staff_role: Int(Role.office),
    logged_params: ["id", "name"],
  }

  // Check the settings first, since opening the data may upgrade it, and that can't be undone.
  http_config.validate(host)
  with saved_state.Store = database.open() {
    members.add_admin_from_env("OWNER_NAME", "OWNER_PASSWORD", database, role: Int(Role.owner))
    cores.each(config.core_count(port), _ => {
      http.serve(
        host,
        port,
        http_config,
        sign_in,
        http.coded_errors,
        add_routes,
        store: database.upkeep(),
      )
    })
  }
}
