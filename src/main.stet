// A service where network operators publish what their BGP communities mean, and anyone decodes a
// route's communities. NOTES.md has the rules that must always hold, and README.md says what checks
// each one.

import cores
import net
import settings
import system
import tasks
import server/auth
import server/config
import server/http
import server/members
import server/saved_state
import ./accounts
import ./following
import ./keys
import ./leaving
import ./lookup
import ./publishing
import ./state { database }

fn add_routes(edit router: http.Router<Text>) {
  accounts.add_routes(edit router)
  leaving.add_routes(edit router)
  keys.add_routes(edit router)
  publishing.add_routes(edit router)
  lookup.add_routes(edit router)
  following.add_routes(edit router)
  router.health("/healthz", () => true)
}

fn sign_in(request: http.SignInRequest) -> auth.SignIn<Text> {
  members.identify_caller(request, database.members())
}

// HOSTS lists the names that the server answers to, and DATA is the folder for its data.
fn main() {
  system.private_file_modes()  // so that this machine's other users can't read what it saves
  host = settings.host("HOST") else "127.0.0.1"
  port = settings.port("PORT") else 8080

  http_config = http.Config { max_body: 65_536, logged_params: ["asn", "id"] }

  // Check the settings first, since opening the data may upgrade it, and that can't be undone.
  http_config.validate(host)
  store = database.open()
  operator = store.operator()
  with saved_state.Store = take store {
    tasks.cancel_when(() => serve(host, port, http_config), () => leaving.run_cleanup(operator))
  }
}

// Up to four cores serve requests. They share what `main` provides, and each has its own copy of
// anything that's created inside this call.
fn serve(host: Host, port: net.Port, http_config: http.Config) {
  cores.each(config.core_count(port), _ => {
    http.serve(
      host,
      port,
      http_config,
      sign_in,
      http.coded_errors,
      add_routes,
      store: database.upkeep(),
    )
  })
}
