// A service that takes fish ladder counts through rereading and certification. NOTES.md lists the
// rules that must always hold, rules.stet enforces those about stored data, and access.stet says
// who may do what.

import cores
import settings
import system
import server/auth
import server/config
import server/http
import server/members
import server/saved_state
import ./accounts
import ./people
import ./seasons
import ./last_day
import ./counts
import ./hours
import ./totals
import ./rereads
import ./rulings
import ./weeks
import ./audits
import ./amendments
import ./state { database }

fn add_routes(edit router: http.Router<Text>) {
  accounts.add_routes(edit router)
  people.add_routes(edit router)
  seasons.add_routes(edit router)
  last_day.add_routes(edit router)
  counts.add_routes(edit router)
  hours.add_routes(edit router)
  totals.add_routes(edit router)
  rereads.add_routes(edit router)
  rulings.add_routes(edit router)
  weeks.add_routes(edit router)
  audits.add_routes(edit router)
  amendments.add_routes(edit router)
  router.health("/healthz", () => true)
}

fn sign_in(request: http.SignInRequest) -> auth.SignIn<Text> {
  members.identify_caller(request, database.members())
}

// HOSTS lists the names that the server answers to, and DATA is the folder for its data.
pub fn main() {
  system.private_file_modes()  // so that this machine's other users can't read what it saves
  host = settings.host("HOST") else "127.0.0.1"
  port = settings.port("PORT") else 8080

  http_config = http.Config {
    max_body: 65_536,
    logged_params: ["id", "name", "date", "hour", "week"],
  }

  // Check the settings first, since opening the data may upgrade it, and that can't be undone.
  http_config.validate(host)
  with saved_state.Store = database.open() {
    people.add_first_manager()
    cores.each(config.core_count(port), _ => {
      http.serve(
        host,
        port,
        http_config,
        sign_in,
        http.coded_errors,
        add_routes,
        store: database.upkeep(),
      )
    })
  }
}
