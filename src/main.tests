// These tests run the real server on a simulated network, disk and clock.
import server/scenarios { anonymous }
import ./client { gram_at, is_refused, post_quotes, post_rates, quote, rate }

with scenarios

fn with_server(scene: fn()) { scenarios.run(main, settings: client.token_settings, scene) }

test "a feed posts rates, and a stranger can't" {
  with_server(() => {
    reply = post_rates([rate("USD", "3.6725", "08:00:00"), rate("EUR", `"4.01"`, "09:04:00")])
    expect reply.status() == 201 and reply.int_at("saved") == 2
    expect anonymous().post("/rates", `{"rates":[]}`).status() == 401
  })
}

test "a bad rate is refused" {
  with_server(() => {
    for (bad, field) in [
      (rate("AED", "1", "08:00:00"), "currency"),
      (rate("usd", "3", "08:00:00"), "currency"),
      (rate("USD", "0", "08:00:00"), "aed_per_unit"),
      (rate("USD", "3.0000000000001", "08:00:00"), "aed_per_unit"),
      (rate("USD", "3", "09:06:00"), "at"),
      (rate("USD", "3", "08:00:00.0000001"), "at"),
    ] {
      expect is_refused(post_rates([bad]), "rates[0].{field}")
    }
  })
}

test "a feed posts quotes, and a bad one is refused" {
  with_server(() => {
    good = quote("noor", "ask", gram_at("300"), "08:00:00", "08:10:00")
    expect post_quotes([good, good]).int_at("saved") == 2
    for (was, bad, field) in [
      ("noor", "Noor", "dealer"),
      ("ask", "sell", "side"),
      ("300", "0", "price"),
      ("300", "300.0000001", "price"),
      (`"weight":1`, `"weight":0`, "weight"),
      (`"gram"`, `"ounce"`, "unit"),
      (`"karat":24`, `"karat":25`, "purity.karat"),
      (`"karat":24`, `"fineness":0.995`, "purity.fineness"),
      (`"karat":24`, `"fineness":1000.1`, "purity.fineness"),
      ("08:00:00", "12:00:00", "at"),
      ("08:10:00", "07:59:59", "expires"),
    ] {
      expect is_refused(post_quotes([good, good.replace(was, bad)]), "quotes[1].{field}")
    }

    expect is_refused(post_quotes(List.filled(1001, good)), "quotes")
  })
}
