// These tests run the real server.
import tasks
import server/scenarios
import ./client {
  buy, clerk, gram_at, grams_for, post_ask, post_bid, post_signoff, sell, strike, supervisor,
}
import ./replies {
  best_ask, best_at, check_of, is_refused, references, standing, struck, version_of,
}
import ./scenes { Restart, restart, with_server }

with scenarios

test "a strike shows its quote as the best price did, and outlasts a restart" {
  with_server(() => {
    post_ask("noor", gram_at("300"), "08:00:00", "10:00:00")
    post_ask("zahra", gram_at("30"), "08:00:00", "10:00:00")
    shown = clerk().get("/best").json_at("ask.best.quote")

    struck = strike("zahra", "ask", "08:00:00", by: client.other_supervisor())
    expect struck.status() == 201 and struck.json_at("quote") == shown
    expect struck.text_at("side") == "ask" and struck.text_at("reason") == "slipped decimal point"
    expect struck.text_at("receipt.sender") == "huda"
    expect struck.text_at("receipt.at").starts_with("2027-03-01T09:00")

    restart(each(Restart.all))
    expect clerk().get("/best").text_at("ask.best.quote.dealer") == "noor"
    expect strike("zahra", "ask", "08:00:00").text_at("error") == "already_struck"
  })
}

test "a strike has to name its quote's dealer, side, product and instant" {
  with_server(() => {
    post_ask("noor", gram_at("300"), "08:00:00", "08:30:00", "bar")
    for (dealer, side, product, at) in [
      ("noo", "ask", "bar", "08:00:00"),
      ("noor", "bid", "bar", "08:00:00"),
      ("noor", "ask", "gold", "08:00:00"),
      ("noor", "ask", "bar", "07:59:59.999999"),
      ("noor", "ask", "bar", "08:00:00.000001"),
    ] {
      expect strike(dealer, side, at, product).status() == 404
    }

    expect best_ask("08:00:00") == "300.0000"
    expect strike("noor", "ask", "08:00:00", "bar").status() == 201
    expect best_ask("08:00:00") == "none"
  })
}

test "a bad strike is refused, and saves nothing" {
  with_server(() => {
    post_ask("noor", gram_at("300"), "08:00:00", "08:30:00")
    good =
      `{"dealer":"noor","side":"ask","product":"gold","at":"2027-03-01T08:00:00Z","reason":"r"}`
    for (was, bad, field) in [
      ("noor", "Noor", "dealer"),
      (`"dealer":"noor",`, "", "dealer"),
      ("ask", "sell", "side"),
      ("gold", "", "product"),
      ("00Z", "00", "at"),
      ("00Z", "00.0000001Z", "at"),
      ("08:00", "12:00", "at"),
      (`"r"`, `""`, "reason"),
      (`"r"`, `" \t"`, "reason"),
      (`,"reason":"r"`, "", "reason"),
    ] {
      expect is_refused(supervisor().post("/strikes", good.replace(was, bad)), field)
    }

    (at, longest) = ("08:00:00", "خ".repeat(500))
    expect is_refused(strike("noor", "ask", at, reason: longest + "x"), "reason")
    expect strike("noor", "ask", at, reason: longest).text_at("reason") == longest
  })
}

test "of several quotes that match, the last is struck, and the others stay replaced" {
  with_server(() => {
    for price in ["300", "30", "30"] { post_ask("noor", gram_at(price), "08:00:00", "08:30:00") }
    post_ask("noor", gram_at("305"), "08:10:00", "08:30:00")
    expect strike("noor", "ask", "08:00:00").json_at("quote.price") == "30.000000"
    expect strike("noor", "ask", "08:00:00").status() == 409
    expect best_ask("08:05:00") == "none" and best_ask("08:10:00") == "305.0000"
  })
}

test "striking a withdrawal doesn't bring back the quote that it withdrew" {
  with_server(() => {
    post_ask("noor", gram_at("300"), "08:00:00", "08:30:00")
    post_ask("noor", gram_at("300"), "08:10:00", "08:10:00")
    expect strike("noor", "ask", "08:10:00").status() == 201
    expect best_ask("08:05:00") == "300.0000" and best_ask("08:10:00") == "none"
  })
}

test "a quote that's posted again counts, and a retry of the first strike doesn't strike it" {
  with_server(() => {
    retrying = supervisor().with_header("idempotency-key", "noor")
    post_ask("noor", gram_at("30"), "08:00:00", "08:30:00")
    first = strike("noor", "ask", "08:00:00", by: retrying)
    restart(each(Restart.all))
    post_ask("noor", gram_at("30"), "08:00:00", "08:30:00")

    again = strike("noor", "ask", "08:00:00", by: retrying)
    expect again.status() == 201 and again.body == first.body
    expect best_ask("08:00:00") == "30.0000"
    expect strike("noor", "ask", "08:00:00").status() == 201
    expect best_ask("08:00:00") == "none"
  })
}

// ## Strikes in a signed day

// On 2 January, G is judged against zahra's ask of 30, which should have been 300.
fn sign_a_day_with_a_bad_ask() {
  post_ask("noor", gram_at("300"), "2027-01-02T06:00:00Z", "2027-01-02T08:00:00Z")
  post_ask("zahra", gram_at("30"), "2027-01-02T06:30:00Z", "2027-01-02T07:30:00Z")
  post_bid("zahra", gram_at("298"), "2027-01-02T06:30:00Z", "2027-01-02T07:30:00Z")
  buy("G", grams_for(100, "30010"), "2027-01-02T07:00:00Z")
  report = supervisor().get("/trades/G")
  expect report.text_at("verdict") == "worse" and report.text_at("gain") == "-27010.00"
  expect post_signoff("2027-01-02", version_of("2027-01-02")).status() == 201
}

fn strike_zahras_ask(
  product: Str? = none,
  at: Str = "2027-01-02T10:30:00+04:00",
  reason: Str = "slipped decimal point",
  by: scenarios.TestClient = supervisor(),
) -> scenarios.Reply {
  strike("zahra", "ask", at, product, reason, by)
}

test "a struck ask leaves the best price and the history, and its dealer's bid stays" {
  with_server(() => {
    sign_a_day_with_a_bad_ask()
    reply = strike_zahras_ask()
    expect reply.status() == 201 and reply.json_at("quote.price") == "30.000000"

    best = best_at("2027-01-02T07:00:00Z")
    for (side, dealer, price) in [("ask", "noor", "300.0000"), ("bid", "zahra", "298.0000")] {
      expect best.text_at("{side}.best.quote.dealer") == dealer
      expect best.text_at("{side}.best.aed_per_gram") == price
    }

    history = clerk().get("/history?from=2027-01-02T06:00:00Z&to=2027-01-02T08:00:00Z")
    for name in ["open", "high", "low", "close"] {
      expect history.text_at("intervals.0.ask.prices.{name}") == "300.0000"
    }
  })
}

test "a strike changes a signed day, whose sign-off keeps its totals" {
  with_server(() => {
    sign_a_day_with_a_bad_ask()
    expect strike_zahras_ask().status() == 201
    second = check_of("2027-01-02")
    expect standing(second) == ["changed", "G: worse -27010.00 to worse -10.00"]
    expect second.text_at("gain") == "-10.00" and references(second, "exceptions") == []
    expect struck(second) == ["zahra ask"] and second.text_at("signoffs.0.gain") == "-27010.00"
    restart(:killed)
    expect check_of("2027-01-02").body == second.body
  })
}

test "a second strike is refused, as is one that's mistyped or from another role" {
  with_server(() => {
    sign_a_day_with_a_bad_ask()
    expect strike_zahras_ask().status() == 201
    expect strike_zahras_ask().status() == 409
    expect strike_zahras_ask(product: "bar").status() == 404
    expect strike_zahras_ask(at: "2027-01-02T10:30:00.000001+04:00").status() == 404
    expect strike_zahras_ask(reason: " ").status() == 400
    for caller in [clerk(), client.feed()] { expect strike_zahras_ask(by: caller).status() == 403 }
  })
}

test "a correction with a struck quote's time counts, and the strike still shows the bad price" {
  with_server(() => {
    sign_a_day_with_a_bad_ask()
    expect strike_zahras_ask().status() == 201
    post_ask("zahra", gram_at("299"), "2027-01-02T06:30:00Z", "2027-01-02T07:30:00Z")
    expect best_ask("2027-01-02T07:00:00Z") == "299.0000"
    expect supervisor().get("/trades/G").text_at("gain") == "-110.00"
    expect check_of("2027-01-02").json_at("strikes.0.quote.price") == "30.000000"
    expect post_signoff("2027-01-02", version_of("2027-01-02")).status() == 201
  })
}

fn correct_the_bad_ask() {
  expect strike_zahras_ask().status() == 201
  post_ask("zahra", gram_at("299"), "2027-01-02T06:30:00Z", "2027-01-02T07:30:00Z")
  expect post_signoff("2027-01-02", version_of("2027-01-02")).status() == 201
}

test "striking a quote that has no rate clears missing_rates, and the day stays signed" {
  with_server(() => {
    sign_a_day_with_a_bad_ask()
    correct_the_bad_ask()
    version = version_of("2027-01-02")
    post_ask("souk", gram_at("70", "GBP"), "2027-01-02T06:00:00Z", "2027-01-02T08:00:00Z")
    expect best_at("2027-01-02T07:00:00Z").json_at("ask.missing_rates") == `["GBP"]`
    expect strike("souk", "ask", "2027-01-02T06:00:00Z").status() == 201
    expect best_at("2027-01-02T07:00:00Z").json_at("ask.missing_rates") == "[]"

    second = check_of("2027-01-02")
    expect standing(second) == ["signed"] and second.text_at("version") == version
    expect struck(second) == ["zahra ask", "souk ask"]
  })
}

test "striking the only bid leaves a sale with no quote, and a retry is listed once" {
  with_server(() => {
    sign_a_day_with_a_bad_ask()
    correct_the_bad_ask()
    post_ask("souk", gram_at("70", "GBP"), "2027-01-02T06:00:00Z", "2027-01-02T08:00:00Z")
    expect strike("souk", "ask", "2027-01-02T06:00:00Z").status() == 201
    sell("H", grams_for(100, "29800"), "2027-01-02T07:00:00Z")
    expect supervisor().get("/trades/H").text_at("verdict") == "equal"

    retrying = supervisor().with_header("idempotency-key", "zahras-bid")
    first = strike("zahra", "bid", "2027-01-02T06:30:00Z", by: retrying)
    again = strike("zahra", "bid", "2027-01-02T06:30:00Z", by: retrying)
    expect first.status() == 201 and again.status() == 201 and again.body == first.body

    expect best_at("2027-01-02T07:00:00Z").json_at("bid.best") == "null"
    expect supervisor().get("/trades/H").text_at("verdict") == "no_quote"
    second = check_of("2027-01-02")
    expect references(second, "exceptions") == ["H", "G"]
    expect struck(second) == ["zahra ask", "souk ask", "zahra bid"]
    expect second.json_at("strikes.2") == first.body and struck(check_of("2027-01-05")) == []
  })
}

test "a strike is listed in its quote's day, in the order of striking, across restarts" {
  with_server(() => {
    for (dealer, at) in [
      ("last", "2027-01-05T19:59:59.999999Z"),
      ("early", "2027-01-04T19:59:59.999999Z"),
      ("first", "2027-01-04T20:00:00Z"),
      ("late", "2027-01-05T20:00:00Z"),
      ("between", "2027-01-05T06:00:00Z"),
    ] {
      post_ask(dealer, gram_at("30"), at, "2027-01-07T00:00:00Z")
      expect strike(dealer, "ask", at).status() == 201
      restart(:killed)
    }

    expect struck(check_of("2027-01-04")) == ["early ask"]
    expect struck(check_of("2027-01-05")) == ["last ask", "first ask", "between ask"]
    expect struck(check_of("2027-01-06")) == ["late ask"]
  })
}

test "a strike changes a later day in which its quote stood" {
  with_server(() => {
    post_ask("noor", gram_at("30"), "2027-01-04T06:00:00Z", "2027-01-06T00:00:00Z")
    buy("A", grams_for(100, "30000"), "2027-01-05T06:00:00Z")
    for date in ["2027-01-04", "2027-01-05"] { _ = post_signoff(date, version_of(date)) }
    _ = strike("noor", "ask", "2027-01-04T06:00:00Z")
    expect standing(check_of("2027-01-04")) == ["signed"]
      and struck(check_of("2027-01-04")) == ["noor ask"]
    expect standing(check_of("2027-01-05")) == ["changed", "A: worse -27000.00 to no_quote null"]
    expect struck(check_of("2027-01-05")) == []
  })
}

// ## At once, and when things fail

fn listed() -> List<Text> {
  check = check_of("2027-03-01")
  List.filled_by(check.int_at("strikes.size"), index => check.json_at("strikes.{index}"))
}

test "while two supervisors strike and a feed corrects the quote, no quote is struck twice" {
  set_time_limit(120s)
  with_server(() => {
    post_ask("noor", gram_at("30"), "08:00:00", "08:30:00")
    (sara, huda, _) = simulate(
      only: [],
      () => tasks.all(
        () => strike("noor", "ask", "08:00:00"),
        () => strike("noor", "ask", "08:00:00", by: client.other_supervisor()),
        () => post_ask("noor", gram_at("300"), "08:00:00", "08:30:00"),
      ),
    )

    accepted = [sara, huda].filter(reply => reply.status() != 409)
    expect listed().sorted() == accepted.map(reply => reply.body).sorted()

    prices = accepted.map(reply => reply.json_at("quote.price"))
    expect prices.size >= 1 and Set.of(prices).size == prices.size
    expect best_ask("08:00:00") == if prices.has("300.000000") { "none" } else { "300.0000" }
  })
}

fn strike_with_key(dealer: Str) -> scenarios.Reply {
  strike(dealer, "ask", "08:00:00", by: supervisor().with_header("idempotency-key", dealer))
}

test "whatever fails, a strike is kept as it was first answered, and a retry gets 201" {
  set_time_limit(120s)
  with_server(() => {
    dealers: List<Text> = ["souk", "zahra"]
    post_ask("noor", gram_at("300"), "08:00:00", "08:30:00")
    for dealer in dealers { post_ask(dealer, gram_at("30"), "08:00:00", "08:30:00") }
    replies = simulate(() => tasks.map_index(2, index => strike_with_key(dealers[index])))

    var answers = List<Text>()
    for index, reply in replies {
      answer = if reply.end is :status(201) { reply } else { strike_with_key(dealers[index]) }
      expect answer.status() == 201
      answers.push(answer.body)
    }

    expect listed().sorted() == answers.sorted() and best_ask("08:00:00") == "300.0000"
  })
}
