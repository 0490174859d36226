// Books reporters' live appearances for many stations on election night. NOTES.md lists what must
// always hold, and README.md says what makes sure of each.

import cores
import settings
import system
import server/config
import server/http
import server/saved_state
import ./access
import ./feed_routes
import ./interruption_routes
import ./request_routes
import ./rundown_routes
import ./setup_routes
import ./state { database }

fn add_routes(edit router: http.Router<Text>) {
  setup_routes.add_routes(edit router)
  request_routes.add_routes(edit router)
  feed_routes.add_routes(edit router)
  interruption_routes.add_routes(edit router)
  rundown_routes.add_routes(edit router)
  router.health("/healthz", () => true)
}

// DESK_TOKENS has the desk's name:token pairs, HOSTS lists the names that the server answers to,
// and DATA is the folder for its data.
fn main() {
  system.private_file_modes()  // so that this machine's other users can't read what it saves
  host = settings.host("HOST") else "127.0.0.1"
  port = settings.port("PORT") else 8080
  desk_tokens = config.tokens_from_env("DESK_TOKENS")
  http_config = http.Config {
    max_body: 65_536,
    // effort.stet stops the planner long before this, so that no change is refused for its work.
    cpu: 60s,
    staff_role: access.desk_role,
    logged_params: ["id", "name"],
  }

  // Check the settings first, since opening the data may upgrade it, and that can't be undone.
  http_config.validate(host)
  with saved_state.Store = database.open() {
    cores.each(config.core_count(port), _ => {
      http.serve(
        host,
        port,
        http_config,
        request => access.sign_in(desk_tokens, request),
        http.coded_errors,
        add_routes,
        store: database.upkeep(),
      )
    })
  }
}
