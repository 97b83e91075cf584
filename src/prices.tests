// These tests run the real server.
import tasks
import server/scenarios { kill, start }
import ./client { clerk, gram_at, post_quotes, post_rate, quote, today }
import ./replies { best_at, best_ask, is_refused, morning }
import ./sample_days
import ./scenes { with_server }

with scenarios

test "the best prices are converted from each dealer's terms, and survive a crash" {
  with_server(() => {
    ounce =
      `"price":2650,"currency":"USD","weight":1,"unit":"troy_ounce","purity":{"fineness":999.9}`
    tolas = `"price":36400,"currency":"AED","weight":10,"unit":"tola","purity":{"fineness":999}`
    post_rate("USD", "3.6725", "07:00:00")
    _ = post_quotes([
      quote("noor", "ask", ounce, "08:00:00", "10:00:00"),
      quote("souk", "ask", gram_at("313"), "08:00:00", "10:00:00"),
      quote("souk", "bid", tolas, "08:00:00", "10:00:00"),
      quote("noor", "bid", gram_at("70", "EUR"), "08:00:00", "10:00:00"),
    ])

    kill()
    start([])
    best = clerk().get("/best")
    expect best.text_at("ask.best.aed_per_gram") == "312.9264"
    expect best.text_at("ask.best.quote.dealer") == "noor"
    expect best.text_at("ask.best.quote.receipt.sender") == "wire"
    expect best.json_at("ask.best.rate.aed_per_unit") == "3.672500000000"
    expect best.text_at("bid.best.aed_per_gram") == "312.3890"
    expect best.json_at("bid.best.rate") == "null"
    expect best.json_at("bid.missing_rates") == `["EUR"]`
    expect best_ask("07:59:59.999999") == "none"
    expect clerk().get("/best?at=2027-03-01T12:00:00%2B04:00").json_at("ask") == best.json_at("ask")
    expect is_refused(best_at("12:00:00"), "at")
  })
}

test "a clerk reads a period's prices whole, or in steps" {
  with_server(() => {
    _ = post_quotes([
      quote("noor", "bid", gram_at("300"), "07:00:00", "08:40:00"),
      quote("souk", "bid", gram_at("302"), "08:10:00", "08:20:00"),
      quote("souk", "ask", gram_at("80", "USD"), "08:10:00", "08:20:00"),
    ])

    whole = clerk().get("/history?{morning()}")
    expect whole.int_at("intervals.size") == 1
    prices =
      ["open", "high", "low", "close"].map(name => whole.text_at("intervals.0.bid.prices.{name}"))
    expect prices == ["300.0000", "302.0000", "300.0000", "300.0000"]
    expect whole.text_at("intervals.0.bid.prices.high_at") == today("08:10:00.000")
    expect whole.json_at("intervals.0.ask") == `{"prices":null,"missing_rates":["USD"]}`

    steps = clerk().get("/history?{morning()}&step=1500")
    expect steps.int_at("intervals.size") == 3
    expect steps.text_at("intervals.1.bid.prices.high") == "300.0000"
    expect steps.text_at("intervals.2.from") == today("08:50:00.000")
    expect steps.text_at("intervals.2.to") == today("09:00:00.000")
    expect steps.json_at("intervals.2.bid.prices") == "null"
  })
}

const sample_period = "from=2026-12-27T06:00:00Z&to=2026-12-27T12:00:00Z"

test "of equal asks in any currency the earliest is best, until it goes or a rate moves" {
  with_server(() => {
    sample_days.quote_equal_asks()
    for (clock, dealer, price) in [
      ("07:30", "souk", "300.0000"),
      ("08:00", "noor", "300.0000"),
      ("09:00", "zahra", "292.5000"),
      ("10:00", "noor", "300.0000"),
    ] {
      best = best_at("2026-12-27T{clock}:00Z")
      expect best.text_at("ask.best.quote.dealer") == dealer
      expect best.text_at("ask.best.aed_per_gram") == price
    }

    history = clerk().get("/history?{sample_period}")
    expect history.json_at("intervals.0.bid.prices") == "null"
    asks = "intervals.0.ask.prices"
    expect ["open", "high", "low", "close"].map(name => history.text_at("{asks}.{name}"))
      == ["300.0000", "300.0000", "292.5000", "300.0000"]
    expect history.text_at("{asks}.high_at") == "2026-12-27T06:00:00.000Z"
    expect history.text_at("{asks}.low_at") == "2026-12-27T09:00:00.000Z"
  })
}

test "missing rates are listed in order, and only while their quotes stand" {
  with_server(() => {
    sample_days.quote_equal_asks()
    sample_days.quote_bars_without_rates()
    expect best_at("2026-12-27T10:30:00Z").json_at("ask.missing_rates") == `["GBP","JPY"]`
    expect best_at("2026-12-27T11:00:00Z").json_at("ask.missing_rates") == "[]"

    history = clerk().get("/history?{sample_period}&step=10800")
    expect history.json_at("intervals.0.ask.missing_rates") == "[]"
    expect history.json_at("intervals.1.ask.missing_rates") == `["GBP","JPY"]`
  })
}

test "a history that races a late batch has it on both sides, or on neither" {
  with_server(() => {
    both = ["bid", "ask"].map(side => quote("noor", side, gram_at("300"), "08:00:00", "08:30:00"))
    (history, _) = simulate(
      only: [],
      () => tasks.all(() => clerk().get("/history?{morning()}"), () => post_quotes(both)),
    )

    expect history.json_at("intervals.0.bid") == history.json_at("intervals.0.ask")
  })
}

test "any period can be read, unless it's backwards or has too many steps" {
  with_server(() => {
    all_time = "from=0000-01-01T00:00:00Z&to=9999-12-31T23:59:59Z"
    expect clerk().get("/history?{all_time}").int_at("intervals.size") == 1
    expect clerk().get("/history?{all_time}&step={Int.max_value()}").int_at("intervals.size") == 1
    expect is_refused(clerk().get("/history?{all_time}&step=1"), "step")
    expect is_refused(clerk().get("/history?{morning()}&step=0"), "step")
    expect is_refused(clerk().get("/history?from={today("08:00:00")}&to={today("08:00:00")}"), "to")
  })
}
