// A service that works out how much fuel an Antarctic tractor convoy can spare. NOTES.md lists the
// rules that must always hold, and README.md says how each is checked.

import cores
import settings
import system
import server/auth
import server/config
import server/http
import server/members
import server/saved_state
import ./accounts
import ./allowance_routes
import ./crew_routes
import ./log_routes
import ./planning_routes
import ./state { database }

fn add_routes(edit router: http.Router<Text>) {
  accounts.add_routes(edit router)
  planning_routes.add_routes(edit router)
  crew_routes.add_routes(edit router)
  log_routes.add_routes(edit router)
  allowance_routes.add_routes(edit router)
  router.health("/healthz", () => true)
}

fn sign_in(request: http.SignInRequest) -> auth.SignIn<Text> {
  members.identify_caller(request, database.members())
}

// A convoy may be out of touch for weeks before it retries a write, so a key outlasts a season.
// One member has enough keys to fill a log in that time.
const store_options = saved_state.Options {
  idempotency_key_ttl: 24h * 365,
  max_idempotency_keys_per_caller: 1_000_000,
}

// HOSTS lists the names that the server answers to, and DATA is the folder for its data.
fn main() {
  system.private_file_modes()  // so that this machine's other users can't read what it saves
  host = settings.host("HOST") else "127.0.0.1"
  port = settings.port("PORT") else 8080
  http_config = http.Config { max_body: 262_144, logged_params: ["id"] }

  // Check the settings first, since opening the data may upgrade it, and that can't be undone.
  http_config.validate(host)
  with saved_state.Store = database.open(store_options) {
    cores.each(config.core_count(port), _ => {
      http.serve(
        host,
        port,
        http_config,
        sign_in,
        http.coded_errors,
        add_routes,
        store: database.upkeep(),
      )
    })
  }
}
