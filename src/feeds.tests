// These tests run the real server.
import server/scenarios { anonymous }
import ./client { clerk, feed, gram_at, post_ask, post_rate, quote, rate, today }
import ./replies { best_ask, is_refused }
import ./scenes { Restart, restart, with_server }

with scenarios

test "a feed posts rates, and a stranger can't" {
  with_server(() => {
    reply =
      client.post_rates([rate("USD", "3.6725", "08:00:00"), rate("EUR", `"4.01"`, "09:04:00")])
    expect reply.status() == 201 and reply.int_at("saved") == 2
    expect anonymous().post("/rates", `{"rates":[]}`).status() == 401
  })
}

test "a bad rate is refused" {
  with_server(() => {
    for (bad, field) in [
      (rate("AED", "1", "08:00:00"), "currency"),
      (rate("usd", "3", "08:00:00"), "currency"),
      (rate("USD", "0", "08:00:00"), "aed_per_unit"),
      (rate("USD", "3.0000000000001", "08:00:00"), "aed_per_unit"),
      (rate("USD", "3", "09:06:00"), "at"),
      (rate("USD", "3", "08:00:00.0000001"), "at"),
    ] {
      expect is_refused(client.post_rates([bad]), "rates[0].{field}")
    }
  })
}

test "a feed posts quotes, and a bad one is refused" {
  with_server(() => {
    good = quote("noor", "ask", gram_at("300"), "08:00:00", "08:10:00")
    expect client.post_quotes([good, good]).int_at("saved") == 2
    for (was, bad, field) in [
      ("noor", "Noor", "dealer"),
      ("ask", "sell", "side"),
      ("300", "0", "price"),
      ("300", "300.0000001", "price"),
      (`"weight":1`, `"weight":0`, "weight"),
      (`"gram"`, `"ounce"`, "unit"),
      (`"karat":24`, `"karat":25`, "purity.karat"),
      (`"karat":24`, `"fineness":0.995`, "purity.fineness"),
      (`"karat":24`, `"fineness":1000.1`, "purity.fineness"),
      ("08:00:00", "12:00:00", "at"),
      ("08:10:00", "07:59:59", "expires"),
    ] {
      expect is_refused(client.post_quotes([good, good.replace(was, bad)]), "quotes[1].{field}")
    }

    expect is_refused(client.post_quotes(List.filled(1001, good)), "quotes")
  })
}

test "a batch with a bad quote saves nothing" {
  with_server(() => {
    good = quote("noor", "ask", gram_at("300"), "08:00:00", "08:30:00")
    bad = quote("noor", "ask", gram_at("300"), "08:00:00", "07:00:00")
    expect client.post_quotes([good, bad]).status() == 400
    expect best_ask("08:10:00") == "none"
  })
}

test "a quote is replaced by timestamp, and by order of arrival only in a tie" {
  with_server(() => {
    post_ask("noor", gram_at("305"), "08:05:00", "08:06:00")
    post_ask("noor", gram_at("300"), "08:00:00", "08:30:00")
    expect best_ask("08:04:59") == "300.0000"
    expect best_ask("08:05:00") == "305.0000"
    expect best_ask("08:06:00") == "none"

    post_ask("noor", gram_at("306"), "08:05:00", "08:06:00")
    expect best_ask("08:05:00") == "306.0000"
  })
}

fn post_pair(price: Str, aed_per_unit: Str) {
  post_ask("noor", gram_at(price, "USD"), "08:00:00", "08:30:00")
  post_rate("USD", aed_per_unit, "08:00:00")
}

test "a quote or a rate from after a restart replaces one from before it with its timestamp" {
  with_server(() => {
    // There are two of each, so that a count which began again wouldn't catch up.
    post_pair("70", "2")
    post_pair("80", "3")
    restart(each(Restart.all))
    post_pair("75", "4")
    expect best_ask("08:00:00") == "300.0000"
    for from in ["07:00:00", "08:10:00"] {
      history = clerk().get("/history?from={today(from)}&to={today("09:00:00")}")
      for name in ["high", "low"] {
        expect history.text_at("intervals.0.ask.prices.{name}") == "300.0000"
      }
    }
  })
}

test "a feed's retry doesn't bring back a quote that was replaced in the same instant" {
  with_server(() => {
    retrying = feed().with_header("idempotency-key", "first")
    first = quote("noor", "ask", gram_at("75", "USD"), "08:00:00", "08:30:00")
    _ = client.post_quotes([first], by: retrying)
    post_ask("noor", gram_at("305"), "08:00:00", "08:30:00")
    expect client.post_quotes([first], by: retrying).status() == 201
    expect best_ask("08:10:00") == "305.0000"
  })
}

test "a withdrawal ends every earlier quote, even a late one, until it's itself replaced" {
  with_server(() => {
    post_ask("noor", gram_at("290"), "2026-12-29T06:00:00Z", "2027-12-29T06:00:00Z", "bar1")
    post_ask("noor", gram_at("290"), "2026-12-29T07:00:00Z", "2026-12-29T07:00:00Z", "bar1")
    expect best_ask("2026-12-29T06:59:59.999999Z") == "290.0000"
    expect best_ask("2026-12-29T07:00:00Z") == "none"
    post_ask("noor", gram_at("280"), "2026-12-29T06:30:00Z", "2027-12-29T06:30:00Z", "bar1")
    expect best_ask("2026-12-29T06:45:00Z") == "280.0000"
    expect best_ask("2026-12-29T07:00:00Z") == "none"
    post_ask("noor", gram_at("295"), "2026-12-29T07:00:00Z", "2026-12-29T09:00:00Z", "bar1")
    expect best_ask("2026-12-29T08:00:00Z") == "295.0000"
    expect best_ask("2026-12-29T09:00:00Z") == "none"
    restart(:killed)
    expect best_ask("2026-12-29T06:00:00Z") == "290.0000"
    expect best_ask("2026-12-29T06:45:00Z") == "280.0000"
    expect best_ask("2026-12-29T08:00:00Z") == "295.0000"
    expect best_ask("2026-12-29T09:00:00Z") == "none"
  })
}
