// These tests run the real server.
import tasks
import server/scenarios
import ./client {
  buy, clerk, gram_at, grams_for, post_ask, post_quotes, post_rates, post_trade, quote, rate,
  supervisor, today, trade, void,
}
import ./model { Few }
import ./replies { is_refused, morning, references }
import ./sample_days
import ./scenes { Restart, restart, with_server }

with scenarios

// ## Recording and reporting

test "a trade is recorded once, however its reference is written" {
  with_server(() => {
    expect post_trade(trade("t-1", "buy", gram_at("300"), "08:00:00")).text_at("reference") == "T-1"
    expect post_trade(trade("T-1", "buy", gram_at("301"), "08:05:00")).text_at("error")
      == "reference_taken"
    expect is_refused(post_trade(trade("T-1 ", "buy", gram_at("300"), "08:00:00")), "reference")
    expect is_refused(post_trade(trade("T-2", "buy", gram_at("300"), "12:00:00")), "at")
  })
}

test "when two requests record the same trade at once, only one succeeds" {
  with_server(() => {
    statuses = simulate(
      only: [],
      () => tasks.map_index(
        2,
        _ => post_trade(trade("T-1", "buy", gram_at("300"), "08:00:00")).status(),
      ),
    )
    expect statuses.sorted() == [201, 409]
  })
}

test "a supervisor sees how a trade compared, with quotes that arrived after it" {
  with_server(() => {
    buy("T-1", grams_for(100, "8200", "USD"), "08:10:00")
    expect supervisor().get("/trades/T-1").text_at("verdict") == "no_rate"
    _ = post_rates([rate("USD", "3.6725", "08:00:00"), rate("USD", "3", "08:10:00.000001")])
    expect supervisor().get("/trades/T-1").text_at("verdict") == "no_quote"
    _ = post_quotes([
      quote("noor", "ask", gram_at("301"), "08:10:00", "08:20:00"),
      quote("souk", "ask", gram_at("290"), "08:10:00.000001", "08:20:00"),
    ])

    report = supervisor().get("/trades/t-1")
    expect report.text_at("verdict") == "worse" and report.text_at("aed_per_gram") == "301.1450"
    expect report.text_at("gain_per_gram") == "-0.1450" and report.text_at("gain") == "-14.50"
    expect report.text_at("rate.at") == today("08:00:00.000")
    expect report.text_at("market.best.quote.dealer") == "noor"
    expect supervisor().get("/trades/T-2").status() == 404
  })
}

test "a report's figures are rounded half away from zero, and are null if it has no rate" {
  with_server(() => {
    sample_days.trade_in_three_currencies()
    for (reference, verdict, figures) in [
      ("U", "worse", `"300.0001" "-0.0001" "-0.01"`),
      ("V", "better", `"288.6000" "3.9000" "390.00"`),
      ("W", "no_rate", "null null null"),
    ] {
      report = supervisor().get("/trades/{reference}")
      expect report.text_at("verdict") == verdict
      expect ["aed_per_gram", "gain_per_gram", "gain"].map(name => report.json_at(name)).join(" ")
        == figures
    }

    expect supervisor().get("/trades/W").text_at("market.best.quote.dealer") == "noor"
  })
}

test "a trade with an unknown name in its body is refused, and saves nothing" {
  with_server(() => {
    terms = grams_for(100, "30000")
    with_desk = trade("X", "buy", terms + `,"desk":"north"`, "2026-12-27T11:30:00Z")
    expect is_refused(post_trade(with_desk), "desk")
    buy("X", terms, "2026-12-27T11:30:00Z")
  })
}

test "an idempotency key can't be used again for another trade" {
  with_server(() => {
    keyed = clerk().with_header("idempotency-key", "one")
    (terms, at) = (grams_for(100, "30000"), "2026-12-27T11:30:00Z")
    expect post_trade(trade("X", "buy", terms, at), by: keyed).status() == 201
    reused = post_trade(trade("Y", "buy", terms, at), by: keyed)
    expect reused.status() == 409 and reused.text_at("error") == "key_reused"
    expect supervisor().get("/trades/Y").status() == 404
  })
}

// ## Voids

test "a void trade keeps its reference, and is listed and judged as before" {
  with_server(() => {
    post_ask("noor", gram_at("300"), "07:00:00", "10:00:00")
    buy("C", gram_at("299"), "08:00:00")
    before = supervisor().get("/trades/C")
    expect before.json_at("void") == "null"

    voided = void("c", by: client.other_clerk())
    expect voided.status() == 201 and voided.text_at("reference") == "C"
    expect void("C", "another reason").status() == 409
      and post_trade(trade("C", "buy", gram_at("300"), "08:00:00")).status() == 409
    restart(each(Restart.all))

    report = supervisor().get("/trades/C")
    expect report.text_at("void.reason") == "mistyped"
    expect report.text_at("void.receipt.sender") == "zaid"
    expect report.text_at("void.receipt.at").starts_with("2027-03-01T09:00")
    expect report.json_at("void") == voided.json_at("void")
    expect report.body.replace(report.json_at("void"), "null") == before.body
    expect supervisor().get("/trades?{morning()}&verdict=better").json_at("trades.0") == report.body
  })
}

test "a void needs a trade, and a reason of 1 to 500 characters" {
  with_server(() => {
    buy("A", gram_at("300"), "08:00:00")
    expect void("Z").status() == 404
    for bad in ["", " ", "\t\n\u{a0}", "x".repeat(501)] {
      expect is_refused(void("A", bad), "reason")
    }

    expect is_refused(clerk().post("/trades/A/void", "\{}"), "reason")
    expect void("A", "خ".repeat(500)).text_at("void.reason") == "خ".repeat(500)
  })
}

test "when two clerks void a trade at once, only one succeeds, and that void is kept" {
  with_server(() => {
    buy("A", gram_at("300"), "08:00:00")
    clerks = [clerk(), client.other_clerk()]
    replies =
      simulate(only: [], () => tasks.map_index(2, index => void("A", "{index}", clerks[index])))
    expect replies.map(reply => reply.status()).sorted() == [201, 409]
    winner = replies.find_where(reply => reply.status() == 201)
    expect supervisor().get("/trades/A").text_at("void.reason").to_int() == winner
  })
}

test "a void that's sent again with its key gets the first reply" {
  with_server(() => {
    buy("A", gram_at("300"), "08:00:00")
    retrying = clerk().with_header("idempotency-key", "void-a")
    first = void("A", by: retrying)
    again = void("A", by: retrying)
    expect again.status() == 201 and again.body == first.body
  })
}

// ## Lists and their cursors

test "a period's trades are listed in time order, by page and by verdict" {
  with_server(() => {
    post_ask("noor", gram_at("300"), "07:00:00", "10:00:00")
    for (reference, price, at) in [
      ("A", "301", "08:30:00"),
      ("B", "299", "08:30:00"),
      ("C", "302", "08:00:00"),
      ("EARLY", "301", "07:59:59"),
      ("LATE", "301", "09:00:00"),
    ] {
      buy(reference, gram_at(price), at)
    }

    first = supervisor().get("/trades?{morning()}&limit=2")
    rest = supervisor().get("/trades?{morning()}&limit=2&cursor={first.text_at("next")}")
    expect references(first) == ["C", "A"] and references(rest) == ["B"]
    expect rest.json_at("next") == "null"
    expect references(supervisor().get("/trades?{morning()}&verdict=worse")) == ["C", "A"]
  })
}

fn page(
  cursor: Str,
  limit: Int = 1,
  from: Str = "08:00:00",
  to: Str = "09:00:00",
) -> scenarios.Reply {
  period = "from={today(from)}&to={today(to)}"
  supervisor().get("/trades?{period}&limit={limit}&cursor={cursor.percent_encode()}")
}

// Each way to cut the cursor short, to lose or alter one of its characters, or to add to it.
fn damaged(cursor: Str, noise: Str) -> List<Text> {
  var found: List<Text> = [noise, "{cursor}{noise}", "{noise}{cursor}"]
  for at in 0..cursor.size {
    (start, rest) = (cursor[..at], cursor[at + 1..])
    found.extend([start, start + rest, "{start}x{rest}"])
  }

  found.filter(text => not text.is_empty() and text != cursor)
}

// A reference's length and a minute, so that many are alike.
type Trades = List<(Few, Few)> where it.size <= 6

test "each trade is on one page, and a damaged cursor gives no other page" (
  trades: Trades,
  limit: Few,
  noise: Text,
) {
  set_time_limit(120s)
  with_server(() => {
    for index, (length, minute) in trades {
      buy("{index}".repeat(length), gram_at("300"), "08:0{minute}:00")
    }

    expect noise.is_empty() or is_refused(page(noise), "cursor")

    var reply = page("", limit), listed = references(reply)
    while reply.json_at("next") != "null" {
      cursor = copy reply.text_at("next")
      reply = page(cursor, limit)
      listed.extend(references(reply))
      for bad in damaged(cursor, noise) {
        // The last character can have bits to spare, which change nothing.
        answer = page(bad, limit)
        is_harmless = bad == "{cursor[..cursor.size - 1]}x" and answer.body == reply.body
        expect is_refused(answer, "cursor") or is_harmless
      }
    }

    expect listed == references(page("", 1000)) and listed.size == trades.size
  })
}

test "a cursor that's cut short is refused, and an empty one means the first page" {
  with_server(() => {
    for (reference, at) in [
      ("J", "08:00:00"),
      ("K", "08:50:00"),
      ("L", "08:00:00"),
      ("M", "08:30:00"),
      ("N", "08:55:00"),
    ] {
      buy(reference, gram_at("300"), at)
    }

    first = supervisor().get("/trades?{morning()}&limit=2")
    next = first.text_at("next")
    expect references(first) == ["J", "L"] and references(page(next, 2)) == ["M", "K"]
    for bad in [next[..next.size - 1], next[..next.size - 4], "zz"] {
      expect is_refused(page(bad, 2), "cursor")
    }

    expect page("", 2).body == first.body
  })
}

test "a cursor stays good when earlier trades arrive, and in another period" {
  with_server(() => {
    for (reference, at) in [("B", "08:10:00"), ("C", "08:20:00"), ("D", "08:30:00")] {
      buy(reference, gram_at("300"), at)
    }

    cursor = copy page("").text_at("next")
    buy("A", gram_at("300"), "08:05:00")
    buy("BB", gram_at("300"), "08:10:00")
    expect references(page(cursor, 9)) == ["BB", "C", "D"]
    expect references(page(cursor, 9, from: "08:25:00")) == ["D"]
    expect references(page(cursor, 9, to: "08:07:00")) == []
  })
}
