// A register of an apartment building's keys and locks. NOTES.md lists the rules that it keeps.
//
// Settings: TOKENS (a name:token pair for each caretaker), DATA, HOST, PORT and HOSTS.
import cores
import settings
import system
import server/auth
import server/config
import server/http
import server/saved_state
import ./routes/cylinders
import ./routes/holders
import ./routes/locks
import ./routes/losses
import ./routes/patterns
import ./routes/plans
import ./state { database }

fn add_routes(edit router: http.Router<Text>) {
  // Only the health check answers without a caretaker's token.
  claim before http.Router.adds(_, route, _) {
    route.entry is :credential or route.text == "GET /healthz"
  }

  patterns.add_routes(edit router)
  cylinders.add_routes(edit router)
  locks.add_routes(edit router)
  holders.add_routes(edit router)
  losses.add_routes(edit router)
  plans.add_routes(edit router)
  router.health("/healthz", () => true)
}

fn main() {
  system.private_file_modes()  // so that this machine's other users can't read what it saves
  host = settings.host("HOST") else "127.0.0.1"
  port = settings.port("PORT") else 8080
  tokens = config.tokens_from_env("TOKENS")
  http_config = http.Config { max_body: 65_536 }

  // Check the settings first, since opening the data may upgrade it, and that can't be undone.
  http_config.validate(host)
  with saved_state.Store = database.open() {
    cores.each(config.core_count(port), _ => {
      http.serve(
        host,
        port,
        http_config,
        request => auth.by_token(request.bearer(), tokens),
        http.coded_errors,
        add_routes,
        store: database.upkeep(),
      )
    })
  }
}
