// These tests run the real server.
import server/access_test { Customer }
import server/request_search
import server/scenarios { anonymous }
import server/two_worlds
import ./client {
  buy, clerk, feed, gram_at, post_signoff, post_ask, post_quotes, post_rates, post_trade, quote,
  rate, supervisor, today, trade, void,
}
import ./replies { morning, version_of }
import ./scenes { with_server, with_stopped_server }

with scenarios

test "each role can use only its own routes" {
  with_server(() => {
    strike = `{"dealer":"noor","side":"ask","at":"2027-03-01T08:00:00Z","reason":"mistyped"}`

    // The statuses are for a feed, a clerk and a supervisor.
    for (method, path, body, statuses) in [
      ("POST", "/quotes", `{"quotes":[]}`, [201, 403, 403]),
      ("POST", "/rates", `{"rates":[]}`, [201, 403, 403]),
      ("POST", "/trades", trade("T-1", "buy", gram_at("300"), "08:00:00"), [403, 201, 403]),
      ("POST", "/trades/T-1/void", `{"reason":"mistyped"}`, [403, 201, 403]),
      ("GET", "/trades/T-1", "", [403, 403, 200]),
      ("GET", "/trades?{morning()}", "", [403, 403, 200]),
      ("GET", "/days/2027-03-01", "", [403, 403, 200]),
      ("GET", "/days?from=2027-03-01&to=2027-03-02", "", [403, 403, 200]),
      ("POST", "/days/2027-03-01/signoffs", `{"version":"old"}`, [403, 403, 409]),
      ("POST", "/strikes", strike, [403, 403, 404]),
      ("GET", "/best", "", [403, 200, 200]),
      ("GET", "/history?{morning()}", "", [403, 200, 200]),
    ] {
      for index, caller in [feed(), clerk(), supervisor()] {
        expect caller.call(method, path, body).status() == statuses[index]
      }

      forger = anonymous().with_header("authorization", "Bearer [REDACTED]")
      for stranger in [anonymous(), forger] {
        expect stranger.call(method, path, body).status() == 401
      }
    }
  })
}

test "another role is refused a day, a sign-off or a void that would otherwise be accepted" {
  with_server(() => {
    buy("B", gram_at("300"), "2027-01-05T06:00:00Z")
    for caller in [clerk(), feed()] {
      expect caller.get("/days/2027-01-05").status() == 403
      expect caller.get("/days?from=2027-01-04&to=2027-01-07").status() == 403
      expect post_signoff("2027-01-05", version_of("2027-01-05"), by: caller).status() == 403
    }

    for caller in [supervisor(), feed()] { expect void("B", by: caller).status() == 403 }
  })
}

test "anyone can see that the server is up" {
  with_server(() => { expect anonymous().get("/healthz").status() == 200 })
}

test "not even a supervisor can delete a trade" {
  with_server(() => {
    buy("U", gram_at("300"), "08:00:00")
    expect supervisor().delete("/trades/U").status() == 405
  })
}

test "the server won't start if two roles share a name or a token" {
  with_stopped_server(() => {
    list = each("CLERK_TOKENS", "SUPERVISOR_TOKENS")
    pair = each("wire:another-token-for-tests", "omar:token-of-wire-for-tests")
    ended = scenarios.run_command("{list}={pair}")
    expect ended.exit_code == 2 and ended.stderr.contains("shares a name or a token")
  })
}

// ## Every route, as every caller

// There's one firm, so every "customer" has the same people.
fn set_up(name: Str) -> Customer {
  _ = post_rates([rate("USD", "4", "08:00:00")])
  _ = post_quotes([quote("noor", "ask", gram_at("75", "USD"), "08:00:00", "08:30:00")])
  _ = post_trade(trade(name, "buy", gram_at("300"), "08:10:00"))
  _ = post_trade(trade("{name}-void", "buy", gram_at("30"), "08:10:00"))
  _ = void("{name}-void")
  _ = post_quotes([quote("zahra", "ask", gram_at("30"), "08:00:00", "08:30:00")])
  _ = client.strike("zahra", "ask", "08:00:00", "gold", name)
  _ = supervisor().get("/days/2027-03-01")
  _ = supervisor().get("/days?from=2027-02-28&to=2027-03-02")
  _ = post_signoff("2027-02-28", version_of("2027-02-28"), name)
  for path in ["/trades/{name}", "/trades?{morning()}", "/history?{morning()}&step=600"] {
    _ = supervisor().get(path)
  }

  Customer {
    people: [supervisor(), clerk(), feed()],
    refused: [
      (feed(), "/* except /quotes /rates /healthz"),
      (clerk(), "GET /* except /best /history /healthz"),
      (supervisor(), "POST PUT PATCH DELETE /* except /days/:date/signoffs /strikes"),
    ],
  }
}

test "no route, even a new one, is open to a role that isn't listed for it" {
  set_time_limit(120s)
  access_test.run(with_server, set_up, [:shared("/*")])
}

test "no sequence of requests breaks a rule or causes a panic" (seed: request_search.Seed) {
  set_time_limit(120s)
  request_search.run(with_server, seed, set_up)
}

// ## What a caller can't learn

fn morning_reads() -> List<Text> {
  ["/best?at={today("08:10:00")}", "/history?{morning()}", "/trades?{morning()}&verdict=worse"]
}

// The search for leaks can't make up a rate, a sign-off or a strike, so each outsider sends them.
fn try_posting(outsiders: [scenarios.TestClient]) {
  for outsider in outsiders {
    _ = post_rates([rate("USD", "4", "08:00:00")], by: outsider)
    _ = post_signoff("2027-03-01", "a guess", by: outsider)
    _ = client.strike("noor", "ask", "08:00:00", by: outsider)
  }
}

test "only a supervisor can tell whether a trade was better or worse" {
  set_time_limit(120s)
  two_worlds.run(with_server, worlds => {
    post_ask("noor", gram_at("300"), "08:00:00", "08:30:00")
    outsiders = [client.other_clerk(), feed(), anonymous()]
    _ = worlds.secretly_either(
      owner: supervisor(),
      outsiders,
      () => post_trade(trade("T-1", "buy", gram_at("299"), "08:10:00")),
      () => post_trade(trade("T-1", "buy", gram_at("301"), "08:10:00")),
    )
    try_posting(outsiders)
    worlds.also_get(morning_reads() + ["/trades/T-1"])
    worlds.also_get(["/days/2027-03-01", "/days?from=2027-03-01&to=2027-03-02"])
  })
}

test "a feed can't tell what another feed has posted" {
  set_time_limit(120s)
  two_worlds.run(with_server, worlds => {
    outsiders = [client.other_feed(), anonymous()]
    _ = worlds.secretly(owner: clerk(), outsiders, () => {
      _ = post_rates([rate("USD", "3", "08:00:00")])
      post_quotes([quote("noor", "ask", gram_at("100", "USD"), "08:00:00", "10:00:00")])
    })

    try_posting(outsiders)
    worlds.also_get(morning_reads())
  })
}
