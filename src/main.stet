// Combines dealers' expiring gold quotes into a best-price history, and measures the firm's trades
// against it. NOTES.md lists the rules that must always hold.

import cores
import net
import settings
import system
import server/config
import server/http
import server/saved_state
import server/saved_state_disk
import ./access
import ./days
import ./feeds
import ./prices
import ./state { State, database }
import ./strikes
import ./trades

fn add_routes(edit router: http.Router<Text>) {
  feeds.add_routes(edit router)
  prices.add_routes(edit router)
  trades.add_routes(edit router)
  days.add_routes(edit router)
  strikes.add_routes(edit router)
  router.health("/healthz", () => true)
}

pub fn main() {
  system.private_file_modes()  // so that this machine's other users can't read what it saves

  // Check the settings first, since opening the data may upgrade it, and that can't be undone.
  setup = Setup.from_env()
  with saved_state.Store = open_store() { serve(setup) }
}

pub type Setup { host: net.Host, port: net.Port, tokens: access.Tokens, http_config: http.Config }

pub fn Setup.from_env() -> Setup {
  host = settings.host("HOST") else "127.0.0.1"
  port = settings.port("PORT") else 8080
  tokens = access.Tokens.from_env()

  http_config = http.Config {
    max_body: 65_536,
    accepts_quoted_numbers: true,  // Feeds often send a price as text, to avoid floating point.
    time_limit: 10m,  // for a long history. A route's own `time_limit` would turn off its `slow`.
  }

  http_config.validate(host)
  Setup { host, port, tokens, http_config }
}

pub fn open_store() -> saved_state_disk.OpenStore<State> {
  // A feed may post each quote by itself, with its own key. The keys are on disk, and last a day.
  options = saved_state.Options { max_idempotency_keys_per_caller: system.no_limit }
  saved_state_disk.open(database, options)
}

pub fn serve(setup: Setup) {
  state.tighten_loose_spans()
  cores.each(config.core_count(setup.port), _ => {
    http.serve(
      setup.host,
      setup.port,
      setup.http_config,
      request => setup.tokens.sign_in(request),
      http.coded_errors,
      add_routes,
      store: database.upkeep(),
    )
  })
}
