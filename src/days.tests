// These tests run the real server.
import tasks
import server/scenarios { Reply }
import ./client {
  buy, clerk, gram_at, grams_for, post_ask, post_bid, post_rate, post_trade, sell, post_signoff,
  strike, supervisor, void,
}
import ./day_model { Day, Ledger, Line, Recorded, TradePost }
import ./model { QuotePost, RatePost, World }
import ./scenes { Restart, restart, with_server }
import ./replies {
  best_ask, best_at, check_of, counts, is_refused, references, standing, struck, version_of,
}

with scenarios

// ## The tickets' cases, each of which follows on from those before it

fn case_1() {
  post_ask("noor", gram_at("300"), "2027-01-04T00:00:00Z", "2027-01-06T00:00:00Z")
  buy("A", grams_for(100, "30030"), "2027-01-04T20:00:00Z")
  buy("B", grams_for(100, "30030.000001"), "2027-01-05T06:00:00Z")
  buy("C", grams_for(100, "29900"), "2027-01-05T07:00:00Z")
  sell("D", grams_for(100, "30000"), "2027-01-05T08:00:00Z")
  buy("E", grams_for(100, "30000"), "2027-01-05T20:00:00Z")

  fifth = check_of("2027-01-05")
  expect standing(fifth) == ["open"]
  expect counts(fifth) == [1, 0, 2, 0, 1] and fifth.text_at("gain") == "40.00"
  expect references(fifth, "exceptions") == ["D", "C", "B"]
  expect references(check_of("2027-01-05", "?tolerance=0"), "exceptions") == ["D", "C", "B", "A"]
  expect references(check_of("2027-01-05", "?tolerance=34"), "exceptions") == ["D"]
  expect counts(check_of("2027-01-06")) == [0, 1, 0, 0, 0]
}

fn case_2() {
  for reference in ["R1", "R2", "R3"] {
    buy(reference, gram_at("300.004"), "2027-01-04T06:00:00Z")
    expect supervisor().get("/trades/{reference}").text_at("gain") == "0.00"
  }

  fourth = check_of("2027-01-04")
  expect counts(fourth) == [0, 0, 3, 0, 0] and fourth.text_at("gain") == "-0.01"
  expect references(fourth, "exceptions") == []
}

fn case_3() {
  expect void("c").status() == 201
  fifth = check_of("2027-01-05")
  expect counts(fifth) == [0, 0, 2, 0, 1] and fifth.text_at("gain") == "-60.00"
  expect references(fifth, "exceptions") == ["D", "B"] and references(fifth, "voided") == ["C"]

  report = supervisor().get("/trades/C")
  expect report.text_at("verdict") == "better" and report.text_at("void.reason") == "mistyped"
  expect fifth.json_at("voided.0") == report.body
  expect void("C").status() == 409
  expect post_trade(client.trade("C", "buy", gram_at("300"), "2027-01-05T07:00:00Z")).status()
    == 409
  expect void("Z").status() == 404 and void("A", " ").status() == 400
}

fn post_zahras_ask(price: Str) {
  post_ask("zahra", gram_at(price), "2027-01-05T06:00:00Z", "2027-01-05T06:01:00Z")
}

fn case_4() {
  version = version_of("2027-01-05")
  post_zahras_ask("301")
  expect post_signoff("2027-01-05", version).status() == 201

  fifth = check_of("2027-01-05")
  expect standing(fifth) == ["signed"]
  expect fifth.int_at("signoffs.size") == 1 and fifth.text_at("signoffs.0.gain") == "-60.00"
  restart(:killed)
  expect check_of("2027-01-05").body == fifth.body
}

fn case_5() {
  old_version = version_of("2027-01-05")
  post_zahras_ask("299")
  fifth = check_of("2027-01-05")
  expect standing(fifth) == ["changed", "B: worse -30.00 to worse -130.00"]
  expect fifth.text_at("gain") == "-160.00" and fifth.text_at("signoffs.0.gain") == "-60.00"

  expect post_signoff("2027-01-05", old_version).status() == 409
  expect check_of("2027-01-05").body == fifth.body
  expect post_signoff("2027-01-05", fifth.text_at("version")).status() == 201
  expect standing(check_of("2027-01-05")) == ["signed"]
    and check_of("2027-01-05").int_at("signoffs.size") == 2
}

fn case_6() {
  post_zahras_ask("298.999999")
  expect standing(check_of("2027-01-05")) == ["changed", "B: worse -130.00 to worse -130.00"]
  post_zahras_ask("299")
  expect standing(check_of("2027-01-05")) == ["signed"]
}

fn case_7() {
  expect void("A").status() == 201
  buy("F", grams_for(100, "30000"), "2027-01-05T09:00:00Z")
  expect standing(check_of("2027-01-05"))
    == ["changed", "A: worse -30.00 to void", "F: null to equal 0.00"]

  listed = supervisor().get("/days?from=2027-01-04&to=2027-01-07")
  days = List.filled_by(listed.int_at("days.size"), index => {
    ["date", "status", "gain"].map(name => listed.text_at("days.{index}.{name}")).join(" ")
  })

  expect days == ["2027-01-04 open -0.01", "2027-01-05 changed -130.00", "2027-01-06 open 0.00"]
  expect counts(listed, "days.1.counts") == [0, 1, 1, 0, 1]
}

fn case_8() {
  for path in [
    "/days/2027-02-30",
    "/days/2027-01-05?tolerance=-1",
    "/days/2027-01-05?tolerance=1.5",
    "/days/2027-01-05?tolerance=10001",
    "/days?from=2027-01-01&to=2027-01-01",
    "/days?from=2027-01-01&to=2027-04-04",
  ] {
    expect supervisor().get(path).status() == 400
  }

  expect post_signoff("2027-03-01", version_of("2027-03-01")).status() == 409
  for caller in [clerk(), client.feed()] {
    expect caller.get("/days/2027-01-05").status() == 403
    expect caller.get("/days?from=2027-01-04&to=2027-01-07").status() == 403
    expect post_signoff("2027-01-05", version_of("2027-01-05"), by: caller).status() == 403
  }

  for caller in [supervisor(), client.feed()] { expect void("B", by: caller).status() == 403 }
}

test "the tickets' cases" {
  with_server(() => {
    case_1()
    case_2()
    case_3()
    case_4()
    case_5()
    case_6()
    case_7()
    case_8()
  })
}

// ## Other cases

test "a day runs from midnight in Dubai until just before the next" {
  with_server(() => {
    for (reference, at) in [
      ("LAST", "2027-01-05T19:59:59.999999Z"),
      ("EARLY", "2027-01-04T19:59:59.999999Z"),
      ("LATE", "2027-01-05T20:00:00Z"),
      ("FIRST-B", "2027-01-04T20:00:00Z"),
      ("FIRST-A", "2027-01-04T20:00:00Z"),
    ] {
      buy(reference, grams_for(100, "30000"), at)
      _ = void(reference)
    }

    expect references(check_of("2027-01-04"), "voided") == ["EARLY"]
    expect references(check_of("2027-01-05"), "voided") == ["FIRST-A", "FIRST-B", "LAST"]
    expect references(check_of("2027-01-06"), "voided") == ["LATE"]
  })
}

test "any date can be checked, and nothing else" {
  with_server(() => {
    for date in ["0000-01-01", "2024-02-29", "9999-12-31"] {
      empty = check_of(date)
      expect counts(empty) == [0, 0, 0, 0, 0] and empty.text_at("gain") == "0.00"
    }

    for bad in ["2027-02-30", "2027-1-5", "20270105", "2027-01-05T00:00:00Z", "today"] {
      expect is_refused(check_of(bad), "date")
    }
  })
}

test "the earliest trade that can be recorded is in a day" {
  with_server(() => {
    for (at, status) in [("0000-01-01T00:00:00+04:01", 400), ("0000-01-01T00:00:00Z", 201)] {
      expect post_trade(client.trade("A", "buy", gram_at("300"), at)).status() == status
    }

    expect counts(check_of("0000-01-01")) == [0, 0, 0, 0, 1]
  })
}

test "sign-offs are kept oldest first, with who, when, the note and the totals as signed" {
  with_server(() => {
    first = post_signoff("2027-01-05", version_of("2027-01-05"))
    buy("A", grams_for(100, "30000"), "2027-01-05T06:00:00Z")
    note = "خ".repeat(500)
    second = post_signoff("2027-01-05", version_of("2027-01-05"), note, client.other_supervisor())
    _ = post_signoff("2027-01-06", version_of("2027-01-06"))
    restart(each(Restart.all))
    third = post_signoff("2027-01-05", version_of("2027-01-05"), "")

    fifth = check_of("2027-01-05")
    expect fifth.json_at("signoffs") == "[{first.body},{second.body},{third.body}]"
    expect first.text_at("receipt.sender") == "sara" and first.json_at("note") == "null"
    expect first.text_at("receipt.at").starts_with("2027-03-01T09:00")
    expect second.text_at("receipt.sender") == "huda" and second.text_at("note") == note
    expect counts(first) == [0, 0, 0, 0, 0] and counts(second) == [0, 0, 0, 0, 1]
  })
}

test "a sign-off needs a date, that date's version, and a note of up to 500 characters" {
  with_server(() => {
    version = version_of("2027-01-05")
    expect is_refused(post_signoff("2027-02-30", version), "date")
    expect is_refused(post_signoff("2027-01-05", version, "x".repeat(501)), "note")
    expect is_refused(supervisor().post("/days/2027-01-05/signoffs", `{"note":"ok"}`), "version")
    for wrong in ["", "nonsense", version_of("2027-01-04")] {
      expect post_signoff("2027-01-05", wrong).status() == 409
    }

    expect check_of("2027-01-05").json_at("signoffs") == "[]"
    with_no_note = json.object().put("version", version).finish()
    expect supervisor().post("/days/2027-01-05/signoffs", with_no_note).status() == 201
  })
}

test "a day can't be signed until midnight in Dubai" {
  with_server(() => {
    version = version_of("2027-03-01")
    scenarios.wait(10h + 59m)
    expect post_signoff("2027-03-01", version).text_at("error") == "day_not_ended"
    scenarios.wait(1m)
    expect post_signoff("2027-03-01", version).status() == 201
    expect post_signoff("2027-03-02", version_of("2027-03-02")).status() == 409
  })
}

test "a version outlasts whatever leaves the results alone" {
  with_server(() => {
    post_ask("noor", gram_at("300"), "2027-01-05T00:00:00Z", "2027-01-06T00:00:00Z")
    buy("A", grams_for(100, "30100"), "2027-01-05T06:00:00Z")
    buy("VOID", grams_for(100, "30100"), "2027-01-05T09:00:00Z")
    _ = void("VOID")
    version = check_of("2027-01-05", "?tolerance=0").text_at("version")

    // The same best price in other terms, another price for the void trade, and another day's trade
    post_ask("noor", grams_for(7, "2100"), "2027-01-05T05:00:00Z", "2027-01-06T00:00:00Z")
    post_ask("zahra", gram_at("310"), "2027-01-05T08:00:00Z", "2027-01-06T00:00:00Z")
    post_ask("noor", gram_at("305"), "2027-01-05T08:00:00Z", "2027-01-06T00:00:00Z")
    buy("B", grams_for(100, "30100"), "2027-01-06T06:00:00Z")
    restart(each(Restart.all))
    expect check_of("2027-01-05", "?tolerance=10000").text_at("version") == version
    expect post_signoff("2027-01-05", version).status() == 201
  })
}

test "a sign-off that's sent again with its key gets the first reply, even if the day has changed" {
  with_server(() => {
    (retrying, version) =
      (supervisor().with_header("idempotency-key", "5"), version_of("2027-01-05"))
    first = post_signoff("2027-01-05", version, by: retrying)
    buy("A", grams_for(100, "30000"), "2027-01-05T06:00:00Z")
    again = post_signoff("2027-01-05", version, by: retrying)
    expect again.status() == 201 and again.body == first.body
    expect check_of("2027-01-05").int_at("signoffs.size") == 1
  })
}

test "changes that cancel out in the totals still change the day" {
  with_server(() => {
    post_ask("noor", gram_at("300"), "2027-01-05T00:00:00Z", "2027-01-06T00:00:00Z")
    buy("Z", grams_for(100, "30100"), "2027-01-05T06:00:00Z")
    _ = post_signoff("2027-01-05", version_of("2027-01-05"))
    _ = void("Z")
    buy("A", grams_for(100, "30100"), "2027-01-05T07:00:00Z")
    buy("M", grams_for(100, "1"), "2027-01-05T05:00:00Z")
    _ = void("M")

    fifth = check_of("2027-01-05")
    expect counts(fifth) == counts(fifth, "signoffs.0.counts")
    expect fifth.text_at("gain") == fifth.text_at("signoffs.0.gain")
    expect standing(fifth)
      == ["changed", "M: null to void", "Z: worse -100.00 to void", "A: null to worse -100.00"]
  })
}

test "a late rate from an earlier day changes a verdict that has no gain" {
  with_server(() => {
    buy("A", gram_at("80", "USD"), "2027-01-05T06:00:00Z")
    version = version_of("2027-01-05")
    _ = post_signoff("2027-01-05", version)
    post_rate("USD", "4", "2027-01-01T00:00:00Z")
    expect standing(check_of("2027-01-05")) == ["changed", "A: no_rate null to no_quote null"]
    expect post_signoff("2027-01-05", version).status() == 409
  })
}

test "a day whose results go back to those of an earlier sign-off is changed" {
  with_server(() => {
    buy("A", grams_for(100, "30000"), "2027-01-05T06:00:00Z")
    for price in ["300", "299"] {
      post_zahras_ask(price)
      expect post_signoff("2027-01-05", version_of("2027-01-05")).status() == 201
    }

    post_zahras_ask("300")
    expect standing(check_of("2027-01-05")) == ["changed", "A: worse -100.00 to equal 0.00"]
  })
}

test "a list has 1 to 92 days" {
  with_server(() => {
    _ = post_signoff("2027-01-01", version_of("2027-01-01"))
    longest = supervisor().get("/days?from=2027-01-01&to=2027-04-03")
    expect longest.int_at("days.size") == 92 and longest.text_at("days.91.date") == "2027-04-02"
    expect longest.text_at("days.0.status") == "signed"
    expect supervisor().get("/days?from=9999-12-30&to=9999-12-31").int_at("days.size") == 1
    for (query, field) in [
      ("from=2027-01-02&to=2027-01-01", "to"),
      ("from=0000-01-01&to=9999-12-31", "to"),
      ("from=2027-01-01", "to"),
      ("from=2027-02-30&to=2027-03-05", "from"),
    ] {
      expect is_refused(supervisor().get("/days?{query}"), field)
    }
  })
}

// ## Against the model

type Step =
  | quote(QuotePost)
  | rate(RatePost)
  | trade(TradePost)
  | void(u8)
  | strike(u8)
  | sign(day: Day, reads_ago: u8)
  | restart(Restart)

// What a supervisor has read of a day, and has signed.
data Desk { reads: List<(Text, List<Line>)> = [], signed: List<List<Line>> = [] }

fn take_step(edit ledger: Ledger, edit desks: [Desk], step: Step) {
  match step {
    :quote(post) => {
      client.send_posts([post], [], :edges)
      ledger.world.quotes.push(post)
      if post.is_struck() { ledger.struck.push(post) }
    }
    :rate(post) => {
      client.send([], [post.rate(:edges)])
      ledger.world.rates.push(post)
    }
    :trade(post) => {
      reference = "T{post.letter}-{ledger.trades.size}"
      made = ledger.world.trade(post.direction, post.deal, post.at)
      expect client.record(reference, made).status() == 201
      ledger.trades.push(Recorded { reference, post })
    }
    :void(choice) => {
      if ledger.trades.is_empty() { return }
      edit trade = ledger.trades[Int(choice) % ledger.trades.size]
      expect void(trade.reference).status() == if trade.is_void { 409 } else { 201 }
      trade.is_void = true
    }
    :strike(choice) => {
      if ledger.world.quotes.is_empty() { return }
      named = ledger.world.quotes[Int(choice) % ledger.world.quotes.size]
      status = if ledger.strike(named) { 201 } else { 409 }
      expect client.strike_post(named, :edges).status() == status
    }
    :sign(day, reads_ago) => {
      edit desk = desks[Int(day)]
      (version, results) = desk.reads[max(desk.reads.size - 1 - Int(reads_ago) % 4, 0)]
      is_present = results == ledger.results(day)
      expect post_signoff(day.date(), version).status() == if is_present { 201 } else { 409 }
      if is_present { desk.signed.push(results) }
    }
    :restart(how) => restart(how)
  }
}

fn expect_day(ledger: Ledger, edit desk: Desk, day: Day, tolerance: Int) {
  check = check_of(day.date(), "?tolerance={tolerance}")
  results = ledger.results(day)
  expect counts(check) == day_model.counts(results)
  expect check.text_at("gain") == day_model.gain(results)
  expect references(check, "exceptions") == ledger.exceptions(day, tolerance)
  expect references(check, "voided")
    == results.filter(line => line.verdict == "void").map(line => line.reference)
  expect standing(check) == day_model.standing(desk.signed, results)

  strikes = ledger.strikes_of(day)
  expect struck(check) == strikes.map(post => "{post.dealer.name} {post.side.name}")
  for index, post in strikes {
    sent = post.quote(:edges)
    shown = ["product", "at", "expires"].map(name => check.text_at("strikes.{index}.quote.{name}"))
    expect shown == [sent.product, "{sent.at}", "{sent.expires}"]
  }

  expect check.int_at("signoffs.size") == desk.signed.size
  for index, signed in desk.signed {
    expect counts(check, "signoffs.{index}.counts") == day_model.counts(signed)
    expect check.text_at("signoffs.{index}.gain") == day_model.gain(signed)
  }

  listed = supervisor().get("/days?from=2027-01-15&to=2027-01-17")
  for name in ["date", "status", "counts", "gain"] {
    expect listed.json_at("days.{Int(day)}.{name}") == check.json_at(name)
  }

  // Two versions are the same just when their results are.
  version = check.text_at("version")
  for (earlier, then) in desk.reads { expect (earlier == version) == (then == results) }
  desk.reads.push((version, results))
}

// The model's prices are far apart, and often by just this many quarters of the best.
type Quarters = Int where 0 <= it <= 4

// Both days are judged again after every step, so longer lists would only make the test slow.
type Trades = List<TradePost> where it.size <= 12
type Steps = List<Step> where it.size <= 24

test "each day's check agrees with the model after every step" (
  quotes: List<QuotePost>,
  rates: List<RatePost>,
  trades: Trades,
  steps: Steps,
  quarters: Quarters,
) {
  set_time_limit(120s)
  with_server(() => {
    var ledger = Ledger { world: World { pace: :edges, quotes, rates } }, desks = [Desk {}, Desk {}]
    client.send_posts(quotes, rates, :edges)
    ledger.struck = quotes.filter(post => post.is_struck())
    for post in trades { take_step(edit ledger, edit desks, :trade(post)) }

    for done in 0..=steps.size {
      for day in Day.all {
        expect_day(ledger, edit desks[Int(day)], day, quarters * 2500)
      }

      if done < steps.size { take_step(edit ledger, edit desks, steps[done]) }
    }
  })
}

// ## At once, and when things fail

// The 5th has A and B, which are each 100.00 worse than noor's ask.
fn trade_on_the_fifth() {
  post_ask("noor", gram_at("300"), "2027-01-05T00:00:00Z", "2027-01-06T00:00:00Z")
  buy("A", grams_for(100, "30100"), "2027-01-05T06:00:00Z")
  buy("B", grams_for(100, "30100"), "2027-01-05T07:00:00Z")
}

fn moment_at(reply: Reply, field: Str) -> Moment {
  time.parse(reply.text_at(field)) else panic("that field is a time")
}

fn read_and_sign(by: scenarios.TestClient) -> (Text, Reply) {
  check = by.get("/days/2027-01-05")
  (check.text_at("gain"), post_signoff("2027-01-05", check.text_at("version"), by: by))
}

test "while a feed, a clerk and two supervisors act at once, nobody signs what they didn't read" {
  set_time_limit(120s)
  with_server(() => {
    trade_on_the_fifth()
    (sara, huda, _, _) = simulate(
      only: [],
      () => tasks.all(
        () => read_and_sign(supervisor()),
        () => read_and_sign(client.other_supervisor()),
        () => post_zahras_ask("299"),
        () => void("B"),
      ),
    )

    fifth = check_of("2027-01-05")
    saved =
      List.filled_by(fifth.int_at("signoffs.size"), index => fifth.json_at("signoffs.{index}"))
    expect saved.size == [sara, huda].count(((_, reply)) => reply.status() == 201)
    late_at = moment_at(supervisor().get("/trades/A"), "market.best.quote.receipt.at")
    void_at = moment_at(fifth, "voided.0.void.receipt.at")
    for (gain, reply) in [sara, huda] {
      if reply.status() == 409 { continue }
      expect reply.text_at("gain") == gain and saved.has(reply.body)

      // If it was signed after a post, it has that post in it.
      signed_at = moment_at(reply, "receipt.at")
      has_void = reply.int_at("counts.worse") == 1
      has_late = gain == if has_void { "-200.00" } else { "-300.00" }
      expect has_void or signed_at <= void_at
      expect has_late or signed_at <= late_at
    }

    if saved.is_empty() { return }
    latest = "signoffs.{saved.size - 1}"
    is_current =
      ["counts", "gain"].all(name => fifth.json_at("{latest}.{name}") == fifth.json_at(name))
    expect fifth.text_at("status") == if is_current { "signed" } else { "changed" }
  })
}

test "a sign-off that races a strike has it in its results, unless it was saved first" {
  set_time_limit(120s)

  // Without a head start, the strike always lands between the reading and the signing.
  (signer_waits, striker_waits) = each((1s, 0s), (0s, 0s), (0s, 1ms), (0s, 10ms), (0s, 1s))
  with_server(() => {
    trade_on_the_fifth()
    post_zahras_ask("30")
    ((gain, signed), struck_out) = simulate(
      only: [],
      () => tasks.all(
        () => {
          _ = Timer.sleep(signer_waits)
          read_and_sign(client.other_supervisor())
        },
        () => {
          _ = Timer.sleep(striker_waits)
          strike("zahra", "ask", "2027-01-05T06:00:00Z")
        },
      ),
    )

    status = check_of("2027-01-05").text_at("status")
    if signed.status() == 409 {
      expect gain == "-27200.00" and status == "open"
    } else if gain == "-200.00" {
      expect status == "signed"
    } else {
      expect status == "changed"
      expect moment_at(signed, "receipt.at") <= moment_at(struck_out, "receipt.at")
    }
  })
}

fn send_with_key(part: Int, version: Str) -> Reply {
  if part == 0 {
    return void("C", by: clerk().with_header("idempotency-key", "void"))
  }

  post_signoff(
    "2027-01-05",
    version,
    "{part}",
    supervisor().with_header("idempotency-key", "sign-{part}"),
  )
}

test "whatever fails, a void and a sign-off are kept, and a retry doesn't sign twice" {
  set_time_limit(120s)
  with_server(() => {
    trade_on_the_fifth()
    buy("C", grams_for(100, "30100"), "2027-01-06T06:00:00Z")
    version = version_of("2027-01-05")
    replies = simulate(() => tasks.map_index(3, part => send_with_key(part, version)))
    for part, reply in replies {
      if reply.end is not :status(201) { expect send_with_key(part, version).status() == 201 }
    }

    fifth = check_of("2027-01-05")
    notes = List.filled_by(fifth.int_at("signoffs.size"), at => fifth.text_at("signoffs.{at}.note"))
    expect standing(fifth) == ["signed"] and notes.sorted() == ["1", "2"]
    expect references(check_of("2027-01-06"), "voided") == ["C"]
  })
}
