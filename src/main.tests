// These tests run the real server on a simulated network, disk and clock.
import json
import tasks
import server/access_test { Customer }
import server/request_search
import server/scenarios { Reply, anonymous, kill, start }
import server/two_worlds
import ./client {
  clerk, feed, supervisor, today, trade, gram_at, post_quotes, post_rates, quote, rate, void, buy,
  grams_for, post_ask, post_rate, post_trade,
}
import ./market { Direction, Quote, Side, Trade }
import ./model { Deal, QuotePost, RatePost, Tick, World }
import ./replies { best_ask, best_at, is_refused, morning, references }
import ./samples
import ./scenes { Restart, restart, with_server, with_stopped_server }

with scenarios

test "a feed posts rates, and a stranger can't" {
  with_server(() => {
    reply = post_rates([rate("USD", "3.6725", "08:00:00"), rate("EUR", `"4.01"`, "09:04:00")])
    expect reply.status() == 201 and reply.int_at("saved") == 2
    expect anonymous().post("/rates", `{"rates":[]}`).status() == 401
  })
}

test "a bad rate is refused" {
  with_server(() => {
    for (bad, field) in [
      (rate("AED", "1", "08:00:00"), "currency"),
      (rate("usd", "3", "08:00:00"), "currency"),
      (rate("USD", "0", "08:00:00"), "aed_per_unit"),
      (rate("USD", "3.0000000000001", "08:00:00"), "aed_per_unit"),
      (rate("USD", "3", "09:06:00"), "at"),
      (rate("USD", "3", "08:00:00.0000001"), "at"),
    ] {
      expect is_refused(post_rates([bad]), "rates[0].{field}")
    }
  })
}

test "a feed posts quotes, and a bad one is refused" {
  with_server(() => {
    good = quote("noor", "ask", gram_at("300"), "08:00:00", "08:10:00")
    expect post_quotes([good, good]).int_at("saved") == 2
    for (was, bad, field) in [
      ("noor", "Noor", "dealer"),
      ("ask", "sell", "side"),
      ("300", "0", "price"),
      ("300", "300.0000001", "price"),
      (`"weight":1`, `"weight":0`, "weight"),
      (`"gram"`, `"ounce"`, "unit"),
      (`"karat":24`, `"karat":25`, "purity.karat"),
      (`"karat":24`, `"fineness":0.995`, "purity.fineness"),
      (`"karat":24`, `"fineness":1000.1`, "purity.fineness"),
      ("08:00:00", "12:00:00", "at"),
      ("08:10:00", "07:59:59", "expires"),
    ] {
      expect is_refused(post_quotes([good, good.replace(was, bad)]), "quotes[1].{field}")
    }

    expect is_refused(post_quotes(List.filled(1001, good)), "quotes")
  })
}

test "the best prices are converted from each dealer's terms, and survive a crash" {
  with_server(() => {
    ounce =
      `"price":2650,"currency":"USD","weight":1,"unit":"troy_ounce","purity":{"fineness":999.9}`
    tolas = `"price":36400,"currency":"AED","weight":10,"unit":"tola","purity":{"fineness":999}`
    post_rate("USD", "3.6725", "07:00:00")
    _ = post_quotes([
      quote("noor", "ask", ounce, "08:00:00", "10:00:00"),
      quote("souk", "ask", gram_at("313"), "08:00:00", "10:00:00"),
      quote("souk", "bid", tolas, "08:00:00", "10:00:00"),
      quote("noor", "bid", gram_at("70", "EUR"), "08:00:00", "10:00:00"),
    ])

    kill()
    start([])
    best = clerk().get("/best")
    expect best.text_at("ask.best.aed_per_gram") == "312.9264"
    expect best.text_at("ask.best.quote.dealer") == "noor"
    expect best.text_at("ask.best.quote.receipt.sender") == "wire"
    expect best.json_at("ask.best.rate.aed_per_unit") == "3.672500000000"
    expect best.text_at("bid.best.aed_per_gram") == "312.3890"
    expect best.json_at("bid.best.rate") == "null"
    expect best.json_at("bid.missing_rates") == `["EUR"]`
    expect best_ask("07:59:59.999999") == "none"
    expect clerk().get("/best?at=2027-03-01T12:00:00%2B04:00").json_at("ask") == best.json_at("ask")
    expect is_refused(best_at("12:00:00"), "at")
  })
}

test "a quote is replaced by timestamp, and by order of arrival only in a tie" {
  with_server(() => {
    post_ask("noor", gram_at("305"), "08:05:00", "08:06:00")
    post_ask("noor", gram_at("300"), "08:00:00", "08:30:00")
    expect best_ask("08:04:59") == "300.0000"
    expect best_ask("08:05:00") == "305.0000"
    expect best_ask("08:06:00") == "none"

    post_ask("noor", gram_at("306"), "08:05:00", "08:06:00")
    expect best_ask("08:05:00") == "306.0000"
  })
}

fn post_pair(price: Str, aed_per_unit: Str) {
  post_ask("noor", gram_at(price, "USD"), "08:00:00", "08:30:00")
  post_rate("USD", aed_per_unit, "08:00:00")
}

test "a quote or a rate from after a restart replaces one from before it with its timestamp" {
  with_server(() => {
    // There are two of each, so that a count which began again wouldn't catch up.
    post_pair("70", "2")
    post_pair("80", "3")
    restart(each(Restart.all))
    post_pair("75", "4")
    expect best_ask("08:00:00") == "300.0000"
    for from in ["07:00:00", "08:10:00"] {
      history = clerk().get("/history?from={today(from)}&to={today("09:00:00")}")
      for name in ["high", "low"] {
        expect history.text_at("intervals.0.ask.prices.{name}") == "300.0000"
      }
    }
  })
}

test "a batch with a bad quote saves nothing" {
  with_server(() => {
    good = quote("noor", "ask", gram_at("300"), "08:00:00", "08:30:00")
    bad = quote("noor", "ask", gram_at("300"), "08:00:00", "07:00:00")
    expect post_quotes([good, bad]).status() == 400
    expect best_ask("08:10:00") == "none"
  })
}

test "a clerk reads a period's prices whole, or in steps" {
  with_server(() => {
    _ = post_quotes([
      quote("noor", "bid", gram_at("300"), "07:00:00", "08:40:00"),
      quote("souk", "bid", gram_at("302"), "08:10:00", "08:20:00"),
      quote("souk", "ask", gram_at("80", "USD"), "08:10:00", "08:20:00"),
    ])

    whole = clerk().get("/history?{morning()}")
    expect whole.int_at("intervals.size") == 1
    prices =
      ["open", "high", "low", "close"].map(name => whole.text_at("intervals.0.bid.prices.{name}"))
    expect prices == ["300.0000", "302.0000", "300.0000", "300.0000"]
    expect whole.text_at("intervals.0.bid.prices.high_at") == today("08:10:00.000")
    expect whole.json_at("intervals.0.ask") == `{"prices":null,"missing_rates":["USD"]}`

    steps = clerk().get("/history?{morning()}&step=1500")
    expect steps.int_at("intervals.size") == 3
    expect steps.text_at("intervals.1.bid.prices.high") == "300.0000"
    expect steps.text_at("intervals.2.from") == today("08:50:00.000")
    expect steps.text_at("intervals.2.to") == today("09:00:00.000")
    expect steps.json_at("intervals.2.bid.prices") == "null"
  })
}

test "a history that races a late batch has it on both sides, or on neither" {
  with_server(() => {
    both = ["bid", "ask"].map(side => quote("noor", side, gram_at("300"), "08:00:00", "08:30:00"))
    (history, _) = simulate(
      only: [],
      () => tasks.all(() => clerk().get("/history?{morning()}"), () => post_quotes(both)),
    )

    expect history.json_at("intervals.0.bid") == history.json_at("intervals.0.ask")
  })
}

test "any period can be read, unless it's backwards or has too many steps" {
  with_server(() => {
    all_time = "from=0000-01-01T00:00:00Z&to=9999-12-31T23:59:59Z"
    expect clerk().get("/history?{all_time}").int_at("intervals.size") == 1
    expect clerk().get("/history?{all_time}&step={Int.max_value()}").int_at("intervals.size") == 1
    expect is_refused(clerk().get("/history?{all_time}&step=1"), "step")
    expect is_refused(clerk().get("/history?{morning()}&step=0"), "step")
    expect is_refused(clerk().get("/history?from={today("08:00:00")}&to={today("08:00:00")}"), "to")
  })
}

test "a trade is recorded once, however its reference is written" {
  with_server(() => {
    expect post_trade(trade("t-1", "buy", gram_at("300"), "08:00:00")).text_at("reference") == "T-1"
    expect post_trade(trade("T-1", "buy", gram_at("301"), "08:05:00")).text_at("error")
      == "reference_taken"
    expect is_refused(post_trade(trade("T-1 ", "buy", gram_at("300"), "08:00:00")), "reference")
    expect is_refused(post_trade(trade("T-2", "buy", gram_at("300"), "12:00:00")), "at")
  })
}

test "when two requests record the same trade at once, only one succeeds" {
  with_server(() => {
    statuses = simulate(
      only: [],
      () => tasks.map_index(
        2,
        _ => post_trade(trade("T-1", "buy", gram_at("300"), "08:00:00")).status(),
      ),
    )
    expect statuses.sorted() == [201, 409]
  })
}

test "a supervisor sees how a trade compared, with quotes that arrived after it" {
  with_server(() => {
    buy("T-1", grams_for(100, "8200", "USD"), "08:10:00")
    expect supervisor().get("/trades/T-1").text_at("verdict") == "no_rate"
    _ = post_rates([rate("USD", "3.6725", "08:00:00"), rate("USD", "3", "08:10:00.000001")])
    expect supervisor().get("/trades/T-1").text_at("verdict") == "no_quote"
    _ = post_quotes([
      quote("noor", "ask", gram_at("301"), "08:10:00", "08:20:00"),
      quote("souk", "ask", gram_at("290"), "08:10:00.000001", "08:20:00"),
    ])

    report = supervisor().get("/trades/t-1")
    expect report.text_at("verdict") == "worse" and report.text_at("aed_per_gram") == "301.1450"
    expect report.text_at("gain_per_gram") == "-0.1450" and report.text_at("gain") == "-14.50"
    expect report.text_at("rate.at") == today("08:00:00.000")
    expect report.text_at("market.best.quote.dealer") == "noor"
    expect supervisor().get("/trades/T-2").status() == 404
  })
}

test "a trade isn't judged by a later quote whose time can't be told from its own" {
  (made, quoted) = each(
    ("2027-03-01T08:10:00Z", "2027-03-01T08:10:00.0000000001Z"),
    ("2016-12-31T23:59:60.5Z", "2017-01-01T00:00:00.2Z"),
  )

  with_server(() => {
    posted = post_quotes([quote("noor", "ask", gram_at("290"), quoted, "08:30:00")])
    recorded = post_trade(trade("T-1", "buy", gram_at("300"), made))
    expect not supervisor().get("/trades/T-1").contains("noor")
    expect is_refused(posted, "quotes[0].at") != is_refused(recorded, "at")
  })
}

test "no route takes a time that it would have to move" {
  odd = each(
    "2017-01-01T00:00:00.0000001Z",
    "2017-01-01T00:00:00.0000000001Z",
    "2016-12-31T23:59:60Z",
  )
  with_server(() => {
    (early, late, terms) = ("2016-01-01T00:00:00Z", today("09:00:00"), gram_at("300"))
    expect is_refused(post_quotes([quote("noor", "ask", terms, odd, late)]), "quotes[0].at")
    expect is_refused(post_quotes([quote("noor", "ask", terms, early, odd)]), "quotes[0].expires")
    expect is_refused(post_rates([rate("USD", "4", odd)]), "rates[0].at")
    expect is_refused(post_trade(trade("T-1", "buy", terms, odd)), "at")
    expect is_refused(client.strike("noor", "ask", odd), "at")
    expect is_refused(clerk().get("/best?at={odd}"), "at")
    for path in ["/history", "/trades"] {
      expect is_refused(supervisor().get("{path}?from={odd}&to={late}"), "from")
      expect is_refused(supervisor().get("{path}?from={early}&to={odd}"), "to")
    }
  })
}

test "a period's trades are listed in time order, by page and by verdict" {
  with_server(() => {
    post_ask("noor", gram_at("300"), "07:00:00", "10:00:00")
    for (reference, price, at) in [
      ("A", "301", "08:30:00"),
      ("B", "299", "08:30:00"),
      ("C", "302", "08:00:00"),
      ("EARLY", "301", "07:59:59"),
      ("LATE", "301", "09:00:00"),
    ] {
      buy(reference, gram_at(price), at)
    }

    first = supervisor().get("/trades?{morning()}&limit=2")
    rest = supervisor().get("/trades?{morning()}&limit=2&cursor={first.text_at("next")}")
    expect references(first) == ["C", "A"] and references(rest) == ["B"]
    expect rest.json_at("next") == "null"
    expect references(supervisor().get("/trades?{morning()}&verdict=worse")) == ["C", "A"]
  })
}

test "a void trade keeps its reference, and is listed and judged as before" {
  with_server(() => {
    post_ask("noor", gram_at("300"), "07:00:00", "10:00:00")
    buy("C", gram_at("299"), "08:00:00")
    before = supervisor().get("/trades/C")
    expect before.json_at("void") == "null"

    voided = void("c", by: client.other_clerk())
    expect voided.status() == 201 and voided.text_at("reference") == "C"
    expect void("C", "another reason").status() == 409
      and post_trade(trade("C", "buy", gram_at("300"), "08:00:00")).status() == 409
    restart(each(Restart.all))

    report = supervisor().get("/trades/C")
    expect report.text_at("void.reason") == "mistyped"
    expect report.text_at("void.receipt.sender") == "zaid"
    expect report.text_at("void.receipt.at").starts_with("2027-03-01T09:00")
    expect report.json_at("void") == voided.json_at("void")
    expect report.body.replace(report.json_at("void"), "null") == before.body
    expect supervisor().get("/trades?{morning()}&verdict=better").json_at("trades.0") == report.body
  })
}

test "a void needs a trade, and a reason of 1 to 500 characters" {
  with_server(() => {
    buy("A", gram_at("300"), "08:00:00")
    expect void("Z").status() == 404
    for bad in ["", " ", "\t\n\u{a0}", "x".repeat(501)] {
      expect is_refused(void("A", bad), "reason")
    }

    expect is_refused(clerk().post("/trades/A/void", "\{}"), "reason")
    expect void("A", "خ".repeat(500)).text_at("void.reason") == "خ".repeat(500)
  })
}

test "when two clerks void a trade at once, only one succeeds, and that void is kept" {
  with_server(() => {
    buy("A", gram_at("300"), "08:00:00")
    clerks = [clerk(), client.other_clerk()]
    replies =
      simulate(only: [], () => tasks.map_index(2, index => void("A", "{index}", clerks[index])))
    expect replies.map(reply => reply.status()).sorted() == [201, 409]
    winner = replies.find_where(reply => reply.status() == 201)
    expect supervisor().get("/trades/A").text_at("void.reason").to_int() == winner
  })
}

test "a void that's sent again with its key gets the first reply" {
  with_server(() => {
    buy("A", gram_at("300"), "08:00:00")
    retrying = clerk().with_header("idempotency-key", "void-a")
    first = void("A", by: retrying)
    again = void("A", by: retrying)
    expect again.status() == 201 and again.body == first.body
  })
}

test "each role can use only its own routes" {
  with_server(() => {
    strike = `{"dealer":"noor","side":"ask","at":"2027-03-01T08:00:00Z","reason":"mistyped"}`

    // The statuses are for a feed, a clerk and a supervisor.
    for (method, path, body, statuses) in [
      ("POST", "/quotes", `{"quotes":[]}`, [201, 403, 403]),
      ("POST", "/rates", `{"rates":[]}`, [201, 403, 403]),
      ("POST", "/trades", trade("T-1", "buy", gram_at("300"), "08:00:00"), [403, 201, 403]),
      ("POST", "/trades/T-1/void", `{"reason":"mistyped"}`, [403, 201, 403]),
      ("GET", "/trades/T-1", "", [403, 403, 200]),
      ("GET", "/trades?{morning()}", "", [403, 403, 200]),
      ("GET", "/days/2027-03-01", "", [403, 403, 200]),
      ("GET", "/days?from=2027-03-01&to=2027-03-02", "", [403, 403, 200]),
      ("POST", "/days/2027-03-01/signoffs", `{"version":"old"}`, [403, 403, 409]),
      ("POST", "/strikes", strike, [403, 403, 404]),
      ("GET", "/best", "", [403, 200, 200]),
      ("GET", "/history?{morning()}", "", [403, 200, 200]),
    ] {
      for index, caller in [feed(), clerk(), supervisor()] {
        expect caller.call(method, path, body).status() == statuses[index]
      }

      forger = anonymous().with_header("authorization", "Bearer [REDACTED]")
      for stranger in [anonymous(), forger] {
        expect stranger.call(method, path, body).status() == 401
      }
    }
  })
}

test "the server won't start if two roles share a name or a token" {
  with_stopped_server(() => {
    list = each("CLERK_TOKENS", "SUPERVISOR_TOKENS")
    pair = each("wire:another-token-for-tests", "omar:token-of-wire-for-tests")
    ended = scenarios.run_command("{list}={pair}")
    expect ended.exit_code == 2 and ended.stderr.contains("shares a name or a token")
  })
}

// A rate, a quote and a trade. The trade can only be judged equal if all three were saved.
fn send_part(part: Int) -> Reply {
  caller = if part < 2 { feed() } else { clerk() }
  by = caller.with_header("idempotency-key", "part-{part}")
  match part {
    0 => post_rates([rate("USD", "4", "08:00:00")], by)
    1 => post_quotes([quote("noor", "ask", gram_at("75", "USD"), "08:00:00", "08:30:00")], by)
    else => post_trade(trade("T-1", "buy", gram_at("300"), "08:10:00"), by)
  }
}

test "whatever fails, what was accepted is kept, and a retry doesn't record a trade twice" {
  set_time_limit(120s)
  with_server(() => {
    replies = simulate(() => tasks.map_index(3, part => send_part(part)))
    for part, reply in replies {
      if reply.end is not :status(201) { expect send_part(part).status() == 201 }
    }

    listed = supervisor().get("/trades?{morning()}")
    expect references(listed) == ["T-1"] and listed.text_at("trades.0.verdict") == "equal"
  })
}

test "a feed's retry doesn't bring back a quote that was replaced in the same instant" {
  with_server(() => {
    _ = send_part(1)
    post_ask("noor", gram_at("305"), "08:00:00", "08:30:00")
    expect send_part(1).status() == 201
    expect best_ask("08:10:00") == "305.0000"
  })
}

// Compares a field of a reply with one of the model's prices, or with null.
fn expect_shown(reply: Reply, field: Str, price: model.Ratio?, places: Int = 4) {
  expect reply.json_at(field) == (price.map(known => json.quote(known.shown(places))) else "null")
}

fn expect_best(world: World, at: Int) {
  reply = clerk().get("/best?at={world.pace.moment(at)}")
  for side in Side.all {
    leader = world.leader(side, at) else {
      expect reply.json_at("{side.name}.best") == "null"
      continue
    }

    expect_shown(reply, "{side.name}.best.aed_per_gram", world.best(side, at))
    sent = leader.quote(world.pace)
    shown = ["dealer", "product", "at", "expires"].map(
      name => reply.text_at("{side.name}.best.quote.{name}")
    )
    expect shown == [sent.dealer, sent.product, "{sent.at}", "{sent.expires}"]
  }
}

// Reads twelve ticks, in intervals of a second. If they take less than that, there's just one.
fn expect_history(world: World, from: Int) {
  period = "from={world.pace.moment(from)}&to={world.pace.moment(from + 12)}"
  reply = clerk().get("/history?{period}&step=1")
  width = if world.pace == :microseconds { 12 } else { world.pace.stride() }
  expect reply.int_at("intervals.size") == 12 / width
  for index in 0..12 / width {
    ticks = List.filled_by(width, offset => from + index * width + offset)
    expect reply.text_at("intervals.{index}.from") == "{world.pace.moment(ticks[0])}"
    for side in Side.all {
      field = "intervals.{index}.{side.name}.prices"
      prices = ticks.filter_map(at => world.best(side, at))
      if prices.is_empty() {
        expect reply.json_at(field) == "null"
        continue
      }

      expect_shown(reply, "{field}.open", prices.first())
      expect_shown(reply, "{field}.close", prices.last())
      for (name, price) in [("high", model.highest(prices)), ("low", model.lowest(prices))] {
        expect_shown(reply, "{field}.{name}", price)
        reached = ticks.first_where(at => model.is_equal(world.best(side, at), price))
        expect reply.text_at("{field}.{name}_at") == reached.map(at => "{world.pace.moment(at)}")
      }
    }
  }
}

fn expect_gain(world: World, direction: Direction, deal: Deal, at: Int) {
  expect client.record("T-1", world.trade(direction, deal, at)).status() == 201
  report = supervisor().get("/trades/T-1")
  gain = world.gain(direction, deal, at)
  expect_shown(report, "aed_per_gram", world.per_gram(deal, at))
  expect_shown(report, "gain_per_gram", gain)
  expect_shown(report, "gain", gain.map(known => deal.worth_at(known)), places: 2)
}

// The model's other tests have no disk, whose keys and indexes are kept in another way.
test "the server agrees with the model, after a restart partway through the posts" (
  world: World,
  how: Restart,
  from: Tick,
  direction: Direction,
  deal: Deal,
) {
  set_time_limit(120s)
  World { pace, quotes, rates } = world
  with_server(() => {
    client.send_posts(quotes[..quotes.size / 2], rates[..rates.size / 2], pace)
    restart(how)
    client.send_posts(quotes[quotes.size / 2..], rates[rates.size / 2..], pace)
    for at in 0..=model.last_tick { expect_best(world, at) }
    expect_history(world, from)
    expect_gain(world, direction, deal, from)
  })
}

test "a bar that was withdrawn isn't read, though it hasn't expired" {
  scenes.with_rigged_store(() => {
    start([])
    _ = post_quotes([
      quote("idle", "ask", gram_at("300"), "06:00:00", "23:00:00"),
      quote("idle", "ask", gram_at("300"), "07:00:00", "07:00:00"),
    ])

    kill()
    start(["UNREADABLE=idle"])
    expect best_at("06:59:59").status() == 503 and best_at("07:00:00").status() == 200
  })
}

// A bar is withdrawn at 07:00, in data that an older build wrote.
fn with_older_bar(scene: fn()) {
  scenes.with_rigged_store(() => {
    start(["WITHOUT_LAST=idle"])
    post_ask("idle", gram_at("300"), "06:00:00", "23:00:00", "bar")
    post_ask("idle", gram_at("300"), "07:00:00", "07:00:00", "bar")
    kill()
    scene()
  })
}

fn expect_the_older_bar() {
  expect best_ask("06:59:59") == "300.0000"
  expect best_ask("07:00:00") == "none"
}

fn expect_the_next_start_to_finish() {
  restart(:killed)
  expect_the_older_bar()
  kill()
  start(["UNREADABLE=idle"])
  expect best_at("07:00:00").status() == 200
}

test "older data can be read while the disk is too full to update it" {
  with_older_bar(() => {
    scenarios.set_disk_fault(:full)
    start(["WITHOUT_LAST="])
    expect_the_older_bar()
    scenarios.set_disk_fault(:ok)
    expect_the_next_start_to_finish()
  })
}

test "whatever fails while older data is updated, the next start finishes that" {
  set_time_limit(120s)
  with_older_bar(() => {
    simulate(() => start(["WITHOUT_LAST="]))
    expect_the_next_start_to_finish()
  })
}

// Rows are never removed, so any that a lookup reads needlessly would slow it for good.
test "no lookup reads a series that hadn't begun, or that had no quote left to stand" (
  first: QuotePost,
  others: List<QuotePost>,
  is_older: Bool,
) {
  set_time_limit(120s)
  (pace, side) = (model.Pace.microseconds, first.side)
  posts = ([first] + others).map(post => QuotePost { ..post, side, dealer: :a, is_bar: true })
  world = World { pace, quotes: posts, rates: [] }
  scenes.with_rigged_store(() => {
    start(if is_older { ["WITHOUT_LAST=idle"] } else { [] })
    for post in posts {
      quote = Quote { ..post.quote(pace), dealer: "idle" }
      client.send([(side, quote)], [])
      if post.is_struck() {
        expect client.strike("idle", side.name, "{quote.at}", "bar").status() == 201
      }
    }

    kill()
    start(["WITHOUT_LAST="])
    for tick in 0..=2 * model.last_tick {
      best = clerk().get("/best?at={pace.moment(tick)}")
      is_empty = best.json_at(side.name) == `{"best":null,"missing_rates":[]}`
      expect is_empty == world.standing(side, tick).is_empty()
    }

    kill()
    start(["UNREADABLE=idle"])
    for tick in -1..=2 * model.last_tick {
      is_between = posts.any(post => post.at <= tick) and posts.any(post => tick < post.at)
      if is_between or not world.standing(side, tick).is_empty() { continue }
      at = pace.moment(tick)
      direction = if side == :ask { Direction.buy } else { :sell }
      _ = client.record("T{tick}", Trade { ..samples.trade(direction, 300, 0), at })
      for path in ["/best?at={at}", "/trades/T{tick}"] {
        expect supervisor().get(path).status() == 200
      }
    }

    // This has to read them, so it shows that they can't be read.
    expect clerk().get("/history?from={pace.moment(-1)}&to={today("08:00:00")}").status() == 503
  })
}

test "no lookup reads a rate, unless its trade or a quote that stands is in that currency" (
  world: World,
  direction: Direction,
  deal: Deal,
) {
  set_time_limit(120s)
  scenes.with_rigged_store(() => {
    start([])
    client.send_posts(
      world.quotes,
      world.rates + [RatePost { is_euro: true, halves: 1, at: 0 }],
      world.pace,
    )
    kill()
    start(["UNREADABLE=EUR"])
    for tick in 0..=model.last_tick {
      in_euros = Side.all.filter(side => {
        world.standing(side, tick).any(post => post.deal.money == :eur)
      })

      best = supervisor().get("/best?at={world.pace.moment(tick)}")
      expect best.status() == if in_euros.is_empty() { 200 } else { 503 }

      expect client.record("T{tick}", world.trade(direction, deal, tick)).status() == 201
      needs_rate = deal.money == :eur or in_euros.has(direction.side)
      expect supervisor().get("/trades/T{tick}").status() == if needs_rate { 503 } else { 200 }
    }
  })
}

// There's one firm, so every "customer" has the same people.
fn set_up(name: Str) -> Customer {
  _ = post_rates([rate("USD", "4", "08:00:00")])
  _ = post_quotes([quote("noor", "ask", gram_at("75", "USD"), "08:00:00", "08:30:00")])
  _ = post_trade(trade(name, "buy", gram_at("300"), "08:10:00"))
  _ = post_trade(trade("{name}-void", "buy", gram_at("30"), "08:10:00"))
  _ = void("{name}-void")
  _ = post_quotes([quote("zahra", "ask", gram_at("30"), "08:00:00", "08:30:00")])
  _ = client.strike("zahra", "ask", "08:00:00", "gold", name)
  _ = supervisor().get("/days/2027-03-01")
  _ = supervisor().get("/days?from=2027-02-28&to=2027-03-02")
  _ = client.post_signoff("2027-02-28", replies.version_of("2027-02-28"), name)
  for path in ["/trades/{name}", "/trades?{morning()}", "/history?{morning()}&step=600"] {
    _ = supervisor().get(path)
  }

  Customer {
    people: [supervisor(), clerk(), feed()],
    refused: [
      (feed(), "/* except /quotes /rates /healthz"),
      (clerk(), "GET /* except /best /history /healthz"),
      (supervisor(), "POST PUT PATCH DELETE /* except /days/:date/signoffs /strikes"),
    ],
  }
}

test "no route, even a new one, is open to a role that isn't listed for it" {
  set_time_limit(120s)
  access_test.run(with_server, set_up, [:shared("/*")])
}

fn morning_reads() -> List<Text> {
  ["/best?at={today("08:10:00")}", "/history?{morning()}", "/trades?{morning()}&verdict=worse"]
}

// The search for leaks can't make up a rate, a sign-off or a strike, so each outsider sends them.
fn try_posting(outsiders: [scenarios.TestClient]) {
  for outsider in outsiders {
    _ = post_rates([rate("USD", "4", "08:00:00")], by: outsider)
    _ = client.post_signoff("2027-03-01", "a guess", by: outsider)
    _ = client.strike("noor", "ask", "08:00:00", by: outsider)
  }
}

test "only a supervisor can tell whether a trade was better or worse" {
  set_time_limit(120s)
  two_worlds.run(with_server, worlds => {
    post_ask("noor", gram_at("300"), "08:00:00", "08:30:00")
    outsiders = [client.other_clerk(), feed(), anonymous()]
    _ = worlds.secretly_either(
      owner: supervisor(),
      outsiders,
      () => post_trade(trade("T-1", "buy", gram_at("299"), "08:10:00")),
      () => post_trade(trade("T-1", "buy", gram_at("301"), "08:10:00")),
    )
    try_posting(outsiders)
    worlds.also_get(morning_reads() + ["/trades/T-1"])
    worlds.also_get(["/days/2027-03-01", "/days?from=2027-03-01&to=2027-03-02"])
  })
}

test "a feed can't tell what another feed has posted" {
  set_time_limit(120s)
  two_worlds.run(with_server, worlds => {
    outsiders = [client.other_feed(), anonymous()]
    _ = worlds.secretly(owner: clerk(), outsiders, () => {
      _ = post_rates([rate("USD", "3", "08:00:00")])
      post_quotes([quote("noor", "ask", gram_at("100", "USD"), "08:00:00", "10:00:00")])
    })

    try_posting(outsiders)
    worlds.also_get(morning_reads())
  })
}

test "no sequence of requests breaks a rule or causes a panic" (seed: request_search.Seed) {
  set_time_limit(120s)
  request_search.run(with_server, seed, set_up)
}
