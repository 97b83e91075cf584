// These tests of state_upgrade.stet run the real server.
import server/scenarios { kill, start }
import ./client { gram_at, post_ask }
import ./replies { best_ask, best_at }
import ./scenes { restart }

with scenarios

// A bar is withdrawn at 07:00, in data that an older build wrote.
fn with_older_bar(scene: fn()) {
  scenes.with_rigged_store(() => {
    start(["LOOSE=idle"])
    post_ask("idle", gram_at("300"), "06:00:00", "23:00:00", "bar")
    post_ask("idle", gram_at("300"), "07:00:00", "07:00:00", "bar")
    kill()
    scene()
  })
}

fn expect_the_older_bar() {
  expect best_ask("06:59:59") == "300.0000"
  expect best_ask("07:00:00") == "none"
}

fn expect_the_next_start_to_finish() {
  restart(:killed)
  expect_the_older_bar()
  kill()
  start(["UNREADABLE=idle"])
  expect best_at("07:00:00").status() == 200
}

test "older data can be read while the disk is too full to update it" {
  with_older_bar(() => {
    scenarios.set_disk_fault(:full)
    start(["LOOSE="])
    expect_the_older_bar()
    scenarios.set_disk_fault(:ok)
    expect_the_next_start_to_finish()
  })
}

test "whatever fails while older data is updated, the next start finishes that" {
  set_time_limit(120s)
  with_older_bar(() => {
    simulate(() => start(["LOOSE="]))
    expect_the_next_start_to_finish()
  })
}
