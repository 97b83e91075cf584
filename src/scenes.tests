// Runs the real server on a simulated network, disk and clock.
import settings
import server/rules
import server/saved_state
import server/scenarios
import ./client { token_settings }
import ./main { Setup }
import ./market { Side }
import ./state { database }

pub fn with_server(scene: fn()) { scenarios.run(main.main, settings: token_settings, scene) }

// The scene has to start the server itself.
pub fn with_stopped_server(scene: fn()) {
  scenarios.run(main.main, autostart: false, settings: token_settings, scene)
}

pub type Restart = clean | killed | power_lost

pub fn restart(how: Restart) {
  match how {
    :clean => scenarios.send_sigterm()
    :killed => scenarios.kill()
    :power_lost => scenarios.power_loss()
  }

  scenarios.start([])
}

// The scene has to start the server itself, and can give it two more settings. Each lasts until a
// later start empties it.
// - UNREADABLE=name makes every read from the disk fail for that dealer or currency.
// - LOOSE=dealer gives that dealer's bars a loose span, as an earlier build would have.
pub fn with_rigged_store(scene: fn()) {
  scenarios.run(rigged_main, autostart: false, settings: token_settings, scene)
}

fn rigged_main() -> u8 {
  if not settings.has("UNREADABLE") and not settings.has("LOOSE") { return main.main() }
  serve_rigged_store() catch _ { return 1 }
  0
}

fn serve_rigged_store() {
  var opened = main.open_store()
  if settings.text("UNREADABLE") is some(name) { opened.fail_reads(name) }
  with saved_state.Store = edit opened {
    if settings.text("LOOSE") is some(dealer) {
      database.change(rules.no_caller(), (saved, _) => {
        for side in Side.all {
          state.list_loosely(edit saved, (side.name, copy Str(dealer), "bar"))
        }
      })
    }

    main.serve(Setup.from_env())
  }
}
