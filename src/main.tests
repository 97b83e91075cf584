// These tests run the real server on a simulated network, disk and clock.
import server/scenarios { anonymous }
import ./client { is_refused, post_rates, rate }

with scenarios

fn with_server(scene: fn()) { scenarios.run(main, settings: client.token_settings, scene) }

test "a feed posts rates, and a stranger can't" {
  with_server(() => {
    reply = post_rates([rate("USD", "3.6725", "08:00:00"), rate("EUR", `"4.01"`, "09:04:00")])
    expect reply.status() == 201 and reply.int_at("saved") == 2
    expect anonymous().post("/rates", `{"rates":[]}`).status() == 401
  })
}

test "a bad rate is refused" {
  with_server(() => {
    for (bad, field) in [
      (rate("AED", "1", "08:00:00"), "currency"),
      (rate("usd", "3", "08:00:00"), "currency"),
      (rate("USD", "0", "08:00:00"), "aed_per_unit"),
      (rate("USD", "3.0000000000001", "08:00:00"), "aed_per_unit"),
      (rate("USD", "3", "09:06:00"), "at"),
      (rate("USD", "3", "08:00:00.0000001"), "at"),
    ] {
      expect is_refused(post_rates([bad]), "rates[0].{field}")
    }
  })
}
