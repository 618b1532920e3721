// The Familiar Faces visiting board. NOTES.md lists what must never happen, and README.md says what
// stops each of those things.

import cores
import settings
import system
import server/auth
import server/config
import server/http
import server/members
import server/saved_state
import ./accounts
import ./availability_routes
import ./board
import ./calendar
import ./endings
import ./follow_ups
import ./privacy  // Nothing calls it, but this makes its proof part of the program.
import ./reports
import ./stand_ins
import ./state { database }
import ./visits

fn add_routes(edit router: http.Router<Text>) {
  accounts.add_routes(edit router)
  availability_routes.add_routes(edit router)
  board.add_routes(edit router)
  visits.add_routes(edit router)
  stand_ins.add_routes(edit router)
  reports.add_routes(edit router)
  follow_ups.add_routes(edit router)
  endings.add_jobs(edit router)
  router.health("/healthz", () => true)
}

fn sign_in(request: http.SignInRequest) -> auth.SignIn<Text> {
  members.identify_caller(request, database.members())
}

pub fn main() {
  system.private_file_modes()  // so that this machine's other users can't read what it saves
  host = settings.host("HOST") else "127.0.0.1"
  port = settings.port("PORT") else 8080
  http_config = http.Config { max_body: 65_536, logged_params: ["id"] }

  // Check the settings first, since opening the data may upgrade it, and that can't be undone.
  http_config.validate(host)
  zone = calendar.zone_from_settings()
  with settings.Given = settings.give(zone), saved_state.Store = database.open() {
    accounts.add_first_coordinator()
    cores.each(config.core_count(port), _ => {
      http.serve(
        host,
        port,
        http_config,
        sign_in,
        http.coded_errors,
        add_routes,
        store: database.upkeep(),
      )
    })
  }
}
