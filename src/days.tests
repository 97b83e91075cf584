// These tests run the real server.
import server/scenarios
import ./client { buy, gram_at, grams_for, post_ask, post_signoff, post_trade, supervisor, void }
import ./day_model { Day, Ledger, Line, Recorded, TradePost }
import ./model { QuotePost, RatePost, World }
import ./replies { check_of, counts, is_refused, references, standing, struck, version_of }
import ./sample_days
import ./scenes { Restart, restart, with_server }

with scenarios

// ## A day's check

test "a check counts its day's verdicts, adds their gains and lists those beyond the tolerance" {
  with_server(() => {
    sample_days.trade_around_the_tolerance()
    fifth = check_of("2027-01-05")
    expect standing(fifth) == ["open"]
    expect counts(fifth) == [1, 0, 2, 0, 1] and fifth.text_at("gain") == "40.00"
    expect references(fifth, "exceptions") == ["D", "C", "B"]
    expect references(check_of("2027-01-05", "?tolerance=0"), "exceptions") == ["D", "C", "B", "A"]
    expect references(check_of("2027-01-05", "?tolerance=34"), "exceptions") == ["D"]
    expect counts(check_of("2027-01-06")) == [0, 1, 0, 0, 0]
  })
}

test "a day's gain is added exactly, and rounded once" {
  with_server(() => {
    post_ask("noor", gram_at("300"), "2027-01-04T00:00:00Z", "2027-01-06T00:00:00Z")
    for reference in ["R1", "R2", "R3"] {
      buy(reference, gram_at("300.004"), "2027-01-04T06:00:00Z")
      expect supervisor().get("/trades/{reference}").text_at("gain") == "0.00"
    }

    fourth = check_of("2027-01-04")
    expect counts(fourth) == [0, 0, 3, 0, 0] and fourth.text_at("gain") == "-0.01"
    expect references(fourth, "exceptions") == []
  })
}

test "a void trade leaves its day's totals and exceptions, and is listed as voided" {
  with_server(() => {
    sample_days.trade_around_the_tolerance()
    expect void("c").status() == 201
    fifth = check_of("2027-01-05")
    expect counts(fifth) == [0, 0, 2, 0, 1] and fifth.text_at("gain") == "-60.00"
    expect references(fifth, "exceptions") == ["D", "B"] and references(fifth, "voided") == ["C"]

    report = supervisor().get("/trades/C")
    expect report.text_at("verdict") == "better" and report.text_at("void.reason") == "mistyped"
    expect fifth.json_at("voided.0") == report.body
    expect void("C").status() == 409
    expect post_trade(client.trade("C", "buy", gram_at("300"), "2027-01-05T07:00:00Z")).status()
      == 409
    expect void("Z").status() == 404 and void("A", " ").status() == 400
  })
}

// A supervisor may read a version before an upgrade, and sign it afterwards.
test "a day's version is the same in every build, before a void and after it" {
  with_server(() => {
    sample_days.trade_in_three_currencies()
    day = check_of("2026-12-27")
    expect day.text_at("gain") == "390.00" and references(day, "exceptions") == ["W", "V"]
    version = "240640c627bffc2059b985d40b170f0996c052cf175b5d6d8bab593f3460be6f"
    expect day.text_at("version") == version

    expect post_signoff("2026-12-27", version).status() == 201 and void("W").status() == 201
    changed = check_of("2026-12-27")
    expect standing(changed) == ["changed", "W: no_rate null to void"]
    expect changed.text_at("gain") == "390.00"
    expect changed.text_at("version")
      == "fdd39413f1d5bead3b2b74639c630bce766f7c3d4a01ee251ba052c91484c8cd"
  })
}

test "a bad date, tolerance or period is refused" {
  with_server(() => {
    for path in [
      "/days/2027-02-30",
      "/days/2027-01-05?tolerance=-1",
      "/days/2027-01-05?tolerance=1.5",
      "/days/2027-01-05?tolerance=10001",
      "/days?from=2027-01-01&to=2027-01-01",
      "/days?from=2027-01-01&to=2027-04-04",
    ] {
      expect supervisor().get(path).status() == 400
    }
  })
}

test "a day runs from midnight in Dubai until just before the next" {
  with_server(() => {
    for (reference, at) in [
      ("LAST", "2027-01-05T19:59:59.999999Z"),
      ("EARLY", "2027-01-04T19:59:59.999999Z"),
      ("LATE", "2027-01-05T20:00:00Z"),
      ("FIRST-B", "2027-01-04T20:00:00Z"),
      ("FIRST-A", "2027-01-04T20:00:00Z"),
    ] {
      buy(reference, grams_for(100, "30000"), at)
      _ = void(reference)
    }

    expect references(check_of("2027-01-04"), "voided") == ["EARLY"]
    expect references(check_of("2027-01-05"), "voided") == ["FIRST-A", "FIRST-B", "LAST"]
    expect references(check_of("2027-01-06"), "voided") == ["LATE"]
  })
}

test "any date can be checked, and nothing else" {
  with_server(() => {
    for date in ["0000-01-01", "2024-02-29", "9999-12-31"] {
      empty = check_of(date)
      expect counts(empty) == [0, 0, 0, 0, 0] and empty.text_at("gain") == "0.00"
    }

    for bad in ["2027-02-30", "2027-1-5", "20270105", "2027-01-05T00:00:00Z", "today"] {
      expect is_refused(check_of(bad), "date")
    }
  })
}

test "the earliest trade that can be recorded is in a day" {
  with_server(() => {
    for (at, status) in [("0000-01-01T00:00:00+04:01", 400), ("0000-01-01T00:00:00Z", 201)] {
      expect post_trade(client.trade("A", "buy", gram_at("300"), at)).status() == status
    }

    expect counts(check_of("0000-01-01")) == [0, 0, 0, 0, 1]
  })
}

// ## A list of days

test "a list has each day's status, counts and gain" {
  with_server(() => {
    sample_days.trade_around_the_tolerance()
    for reference in ["R1", "R2", "R3"] {
      buy(reference, gram_at("300.004"), "2027-01-04T06:00:00Z")
    }

    sample_days.post_zahras_ask("299")
    expect post_signoff("2027-01-05", version_of("2027-01-05")).status() == 201
    for reference in ["A", "C"] { expect void(reference).status() == 201 }
    buy("F", grams_for(100, "30000"), "2027-01-05T09:00:00Z")

    listed = supervisor().get("/days?from=2027-01-04&to=2027-01-07")
    days = List.filled_by(listed.int_at("days.size"), index => {
      ["date", "status", "gain"].map(name => listed.text_at("days.{index}.{name}")).join(" ")
    })

    expect days == ["2027-01-04 open -0.01", "2027-01-05 changed -130.00", "2027-01-06 open 0.00"]
    expect counts(listed, "days.1.counts") == [0, 1, 1, 0, 1]
  })
}

test "a list has 1 to 92 days" {
  with_server(() => {
    _ = post_signoff("2027-01-01", version_of("2027-01-01"))
    longest = supervisor().get("/days?from=2027-01-01&to=2027-04-03")
    expect longest.int_at("days.size") == 92 and longest.text_at("days.91.date") == "2027-04-02"
    expect longest.text_at("days.0.status") == "signed"
    expect supervisor().get("/days?from=9999-12-30&to=9999-12-31").int_at("days.size") == 1
    for (query, field) in [
      ("from=2027-01-02&to=2027-01-01", "to"),
      ("from=0000-01-01&to=9999-12-31", "to"),
      ("from=2027-01-01", "to"),
      ("from=2027-02-30&to=2027-03-05", "from"),
    ] {
      expect is_refused(supervisor().get("/days?{query}"), field)
    }
  })
}

// ## Against the model

type Step =
  | quote(QuotePost)
  | rate(RatePost)
  | trade(TradePost)
  | void(u8)
  | strike(u8)
  | sign(day: Day, reads_ago: u8)
  | restart(Restart)

// What a supervisor has read of a day, and has signed.
data Desk { reads: List<(Text, List<Line>)> = [], signed: List<List<Line>> = [] }

fn take_step(edit ledger: Ledger, edit desks: [Desk], step: Step) {
  match step {
    :quote(post) => {
      client.send_posts([post], [], :edges)
      ledger.world.quotes.push(post)
      if post.is_struck() { ledger.struck.push(post) }
    }
    :rate(post) => {
      client.send([], [post.rate(:edges)])
      ledger.world.rates.push(post)
    }
    :trade(post) => {
      reference = "T{post.letter}-{ledger.trades.size}"
      made = ledger.world.trade(post.direction, post.deal, post.at)
      expect client.record(reference, made).status() == 201
      ledger.trades.push(Recorded { reference, post })
    }
    :void(choice) => {
      if ledger.trades.is_empty() { return }
      edit trade = ledger.trades[Int(choice) % ledger.trades.size]
      expect void(trade.reference).status() == if trade.is_void { 409 } else { 201 }
      trade.is_void = true
    }
    :strike(choice) => {
      if ledger.world.quotes.is_empty() { return }
      named = ledger.world.quotes[Int(choice) % ledger.world.quotes.size]
      status = if ledger.strike(named) { 201 } else { 409 }
      expect client.strike_post(named, :edges).status() == status
    }
    :sign(day, reads_ago) => {
      edit desk = desks[Int(day)]
      (version, results) = desk.reads[max(desk.reads.size - 1 - Int(reads_ago) % 4, 0)]
      is_present = results == ledger.results(day)
      expect post_signoff(day.date(), version).status() == if is_present { 201 } else { 409 }
      if is_present { desk.signed.push(results) }
    }
    :restart(how) => restart(how)
  }
}

fn expect_day(ledger: Ledger, edit desk: Desk, day: Day, tolerance: Int) {
  check = check_of(day.date(), "?tolerance={tolerance}")
  results = ledger.results(day)
  expect counts(check) == day_model.counts(results)
  expect check.text_at("gain") == day_model.gain(results)
  expect references(check, "exceptions") == ledger.exceptions(day, tolerance)
  expect references(check, "voided")
    == results.filter(line => line.verdict == "void").map(line => line.reference)
  expect standing(check) == day_model.standing(desk.signed, results)

  strikes = ledger.strikes_of(day)
  expect struck(check) == strikes.map(post => "{post.dealer.name} {post.side.name}")
  for index, post in strikes {
    sent = post.quote(:edges)
    shown = ["product", "at", "expires"].map(name => check.text_at("strikes.{index}.quote.{name}"))
    expect shown == [sent.product, "{sent.at}", "{sent.expires}"]
  }

  expect check.int_at("signoffs.size") == desk.signed.size
  for index, signed in desk.signed {
    expect counts(check, "signoffs.{index}.counts") == day_model.counts(signed)
    expect check.text_at("signoffs.{index}.gain") == day_model.gain(signed)
  }

  listed = supervisor().get("/days?from=2027-01-15&to=2027-01-17")
  for name in ["date", "status", "counts", "gain"] {
    expect listed.json_at("days.{Int(day)}.{name}") == check.json_at(name)
  }

  // Two versions are the same just when their results are.
  version = check.text_at("version")
  for (earlier, then) in desk.reads { expect (earlier == version) == (then == results) }
  desk.reads.push((version, results))
}

// The model's prices are far apart, and often by just this many quarters of the best.
type Quarters = Int where 0 <= it <= 4

// Both days are judged again after every step, so longer lists would only make the test slow.
type Trades = List<TradePost> where it.size <= 12
type Steps = List<Step> where it.size <= 24

test "each day's check agrees with the model after every step" (
  quotes: List<QuotePost>,
  rates: List<RatePost>,
  trades: Trades,
  steps: Steps,
  quarters: Quarters,
) {
  set_time_limit(120s)
  with_server(() => {
    var ledger = Ledger { world: World { pace: :edges, quotes, rates } }, desks = [Desk {}, Desk {}]
    client.send_posts(quotes, rates, :edges)
    ledger.struck = quotes.filter(post => post.is_struck())
    for post in trades { take_step(edit ledger, edit desks, :trade(post)) }

    for done in 0..=steps.size {
      for day in Day.all {
        expect_day(ledger, edit desks[Int(day)], day, quarters * 2500)
      }

      if done < steps.size { take_step(edit ledger, edit desks, steps[done]) }
    }
  })
}
