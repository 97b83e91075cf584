// These tests run the real server.
import tasks
import server/scenarios
import ./client { clerk, gram_at, post_ask, strike, supervisor }
import ./scenes { Restart, restart, with_server }
import ./replies { best_ask, is_refused }

with scenarios

test "a strike shows its quote as the best price did, and outlasts a restart" {
  with_server(() => {
    post_ask("noor", gram_at("300"), "08:00:00", "10:00:00")
    post_ask("zahra", gram_at("30"), "08:00:00", "10:00:00")
    shown = clerk().get("/best").json_at("ask.best.quote")

    struck = strike("zahra", "ask", "08:00:00", by: client.other_supervisor())
    expect struck.status() == 201 and struck.json_at("quote") == shown
    expect struck.text_at("side") == "ask" and struck.text_at("reason") == "slipped decimal point"
    expect struck.text_at("receipt.sender") == "huda"
    expect struck.text_at("receipt.at").starts_with("2027-03-01T09:00")

    restart(each(Restart.all))
    expect clerk().get("/best").text_at("ask.best.quote.dealer") == "noor"
    expect strike("zahra", "ask", "08:00:00").text_at("error") == "already_struck"
  })
}

test "a strike has to name its quote's dealer, side, product and instant" {
  with_server(() => {
    post_ask("noor", gram_at("300"), "08:00:00", "08:30:00", "bar")
    for (dealer, side, product, at) in [
      ("noo", "ask", "bar", "08:00:00"),
      ("noor", "bid", "bar", "08:00:00"),
      ("noor", "ask", "gold", "08:00:00"),
      ("noor", "ask", "bar", "07:59:59.999999"),
      ("noor", "ask", "bar", "08:00:00.000001"),
    ] {
      expect strike(dealer, side, at, product).status() == 404
    }

    expect best_ask("08:00:00") == "300.0000"
    expect strike("noor", "ask", "08:00:00", "bar").status() == 201
    expect best_ask("08:00:00") == "none"
  })
}

test "a bad strike is refused, and saves nothing" {
  with_server(() => {
    post_ask("noor", gram_at("300"), "08:00:00", "08:30:00")
    good =
      `{"dealer":"noor","side":"ask","product":"gold","at":"2027-03-01T08:00:00Z","reason":"r"}`
    for (was, bad, field) in [
      ("noor", "Noor", "dealer"),
      (`"dealer":"noor",`, "", "dealer"),
      ("ask", "sell", "side"),
      ("gold", "", "product"),
      ("00Z", "00", "at"),
      ("00Z", "00.0000001Z", "at"),
      ("08:00", "12:00", "at"),
      (`"r"`, `""`, "reason"),
      (`"r"`, `" \t"`, "reason"),
      (`,"reason":"r"`, "", "reason"),
    ] {
      expect is_refused(supervisor().post("/strikes", good.replace(was, bad)), field)
    }

    (at, longest) = ("08:00:00", "خ".repeat(500))
    expect is_refused(strike("noor", "ask", at, reason: longest + "x"), "reason")
    expect strike("noor", "ask", at, reason: longest).text_at("reason") == longest
  })
}

test "of several quotes that match, the last is struck, and the others stay replaced" {
  with_server(() => {
    for price in ["300", "30", "30"] { post_ask("noor", gram_at(price), "08:00:00", "08:30:00") }
    post_ask("noor", gram_at("305"), "08:10:00", "08:30:00")
    expect strike("noor", "ask", "08:00:00").json_at("quote.price") == "30.000000"
    expect strike("noor", "ask", "08:00:00").status() == 409
    expect best_ask("08:05:00") == "none" and best_ask("08:10:00") == "305.0000"
  })
}

test "striking a withdrawal doesn't bring back the quote that it withdrew" {
  with_server(() => {
    post_ask("noor", gram_at("300"), "08:00:00", "08:30:00")
    post_ask("noor", gram_at("300"), "08:10:00", "08:10:00")
    expect strike("noor", "ask", "08:10:00").status() == 201
    expect best_ask("08:05:00") == "300.0000" and best_ask("08:10:00") == "none"
  })
}

test "a quote that's posted again counts, and a retry of the first strike doesn't strike it" {
  with_server(() => {
    retrying = supervisor().with_header("idempotency-key", "noor")
    post_ask("noor", gram_at("30"), "08:00:00", "08:30:00")
    first = strike("noor", "ask", "08:00:00", by: retrying)
    restart(each(Restart.all))
    post_ask("noor", gram_at("30"), "08:00:00", "08:30:00")

    again = strike("noor", "ask", "08:00:00", by: retrying)
    expect again.status() == 201 and again.body == first.body
    expect best_ask("08:00:00") == "30.0000"
    expect strike("noor", "ask", "08:00:00").status() == 201
    expect best_ask("08:00:00") == "none"
  })
}

// ## At once, and when things fail

fn listed() -> List<Text> {
  check = supervisor().get("/days/2027-03-01")
  List.filled_by(check.int_at("strikes.size"), index => check.json_at("strikes.{index}"))
}

test "while two supervisors strike and a feed corrects the quote, no quote is struck twice" {
  set_time_limit(120s)
  with_server(() => {
    post_ask("noor", gram_at("30"), "08:00:00", "08:30:00")
    (sara, huda, _) = simulate(
      only: [],
      () => tasks.all(
        () => strike("noor", "ask", "08:00:00"),
        () => strike("noor", "ask", "08:00:00", by: client.other_supervisor()),
        () => post_ask("noor", gram_at("300"), "08:00:00", "08:30:00"),
      ),
    )

    accepted = [sara, huda].filter(reply => reply.status() != 409)
    expect listed().sorted() == accepted.map(reply => reply.body).sorted()

    prices = accepted.map(reply => reply.json_at("quote.price"))
    expect prices.size >= 1 and Set.of(prices).size == prices.size
    expect best_ask("08:00:00") == if prices.has("300.000000") { "none" } else { "300.0000" }
  })
}

fn strike_with_key(dealer: Str) -> scenarios.Reply {
  strike(dealer, "ask", "08:00:00", by: supervisor().with_header("idempotency-key", dealer))
}

test "whatever fails, a strike is kept as it was first answered, and a retry gets 201" {
  set_time_limit(120s)
  with_server(() => {
    dealers: List<Text> = ["souk", "zahra"]
    post_ask("noor", gram_at("300"), "08:00:00", "08:30:00")
    for dealer in dealers { post_ask(dealer, gram_at("30"), "08:00:00", "08:30:00") }
    replies = simulate(() => tasks.map_index(2, index => strike_with_key(dealers[index])))

    var answers = List<Text>()
    for index, reply in replies {
      answer = if reply.end is :status(201) { reply } else { strike_with_key(dealers[index]) }
      expect answer.status() == 201
      answers.push(answer.body)
    }

    expect listed().sorted() == answers.sorted() and best_ask("08:00:00") == "300.0000"
  })
}
