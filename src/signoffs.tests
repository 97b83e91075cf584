import json
import tasks
import server/scenarios { Reply }
import ./client {
  buy, clerk, gram_at, grams_for, post_ask, post_rate, post_signoff, strike, supervisor, void,
}
import ./replies { check_of, counts, is_refused, references, standing, version_of }
import ./sample_days { post_zahras_ask }
import ./samples { quote, rate, second, trade }
import ./scenes { Restart, restart, with_server }

// ## A draft and its write

// In Dubai, the first day of 1970 ends at this second.
const day = time.date(second(0))
const midnight = 20 * 3600

// A purchase and a sale in dollars, in the day's last microsecond.
fn traded_day() -> State {
  var state = State()
  state.add_rate(rate("USD", 4, 0))
  for direction in market.Direction.all {
    state.add_quote(direction.side, quote("a", 300, 0, midnight))
    made = market.Trade { ..trade(direction, 70, 0, "USD"), at: second(midnight) - 1us }
    state.trades.insert(direction.name, made)
  }

  state
}

type Post = bid | ask | rate | trade | void

fn post(edit state: State, kind: Post, at: Moment) {
  match kind {
    :bid => state.add_quote(:bid, market.Quote { ..quote("b", 310, 0, 2 * midnight), at })
    :ask => state.add_quote(:ask, market.Quote { ..quote("b", 290, 0, 2 * midnight), at })
    :rate => state.add_rate(market.Rate { ..rate("USD", 5, 0), at })
    :trade => state.trades.insert("late", market.Trade { ..trade(:buy, 300, 0), at })
    :void => state.voids.insert("buy", market.Void { reason: "mistyped", receipt: receipt() })
  }
}

fn receipt() -> Receipt { Receipt { sender: "sara", at: second(midnight) } }

test "a post that comes between a draft and its write is taken into account" {
  var state = traded_day()
  draft = Draft.of(state, day)
  post(edit state, each(Post.all), each(second(0), second(midnight) - 1us))
  expect sign(edit state, draft, draft.version, none, receipt()) fails error.Error {
    status: 409,
    ..,
  }

  present = Results.of(state, day)
  signoff = sign(edit state, draft, present.version(day), none, receipt())
  expect signoff.results == present and signoff.totals == present.totals()
}

test "a post for a later day doesn't make a write judge the day again" {
  var state = traded_day()
  draft = Draft.of(state, day)
  post(edit state, each(Post.bid, :ask, :rate, :trade), second(midnight))
  samples.add_struck(edit state, :ask, quote("c", 29, midnight, 2 * midnight))
  expect rows_that_matter(state, day) == draft.rows
}

test "a strike that comes between a draft and its write is taken into account" {
  var state = traded_day()
  at = each(second(-24 * 3600), second(0), second(midnight) - 1us)
  state.add_quote(:ask, market.Quote { ..quote("c", 29, 0, midnight), at })
  draft = Draft.of(state, day)
  state.add_strike(("ask", "c", "gold", at, state.last_number), "mistyped", receipt())
  expect sign(edit state, draft, draft.version, none, receipt()) fails error.Error {
    status: 409,
    ..,
  }

  present = Results.of(state, day)
  expect sign(edit state, draft, present.version(day), none, receipt()).results == present
}

test "a day can be signed from the microsecond at which it ends" {
  var state = traded_day()
  draft = Draft.of(state, day)
  early = Receipt { ..receipt(), at: second(midnight) - 1us }
  expect sign(edit state, draft, draft.version, none, early) fails error.Error { status: 409, .. }
  expect sign(edit state, draft, draft.version, none, receipt()).receipt == receipt()
}

// ## Through the server

test "a version can be signed after a quote that leaves the results alone, and is kept"
    with scenarios {
  with_server(() => {
    sample_days.trade_around_the_tolerance()
    expect void("C").status() == 201
    version = version_of("2027-01-05")
    post_zahras_ask("301")
    expect post_signoff("2027-01-05", version).status() == 201

    fifth = check_of("2027-01-05")
    expect standing(fifth) == ["signed"]
    expect fifth.int_at("signoffs.size") == 1 and fifth.text_at("signoffs.0.gain") == "-60.00"
    restart(:killed)
    expect check_of("2027-01-05").body == fifth.body
  })
}

// Signs 5 January with C void, and with zahra's ask standing when B is bought.
fn sign_with_zahras_ask(price: Str) {
  sample_days.trade_around_the_tolerance()
  expect void("C").status() == 201
  post_zahras_ask(price)
  expect post_signoff("2027-01-05", version_of("2027-01-05")).status() == 201
}

test "a late quote changes a signed day, and then only its new version can be signed"
    with scenarios {
  with_server(() => {
    sign_with_zahras_ask("301")
    old_version = version_of("2027-01-05")
    post_zahras_ask("299")
    fifth = check_of("2027-01-05")
    expect standing(fifth) == ["changed", "B: worse -30.00 to worse -130.00"]
    expect fifth.text_at("gain") == "-160.00" and fifth.text_at("signoffs.0.gain") == "-60.00"

    expect post_signoff("2027-01-05", old_version).status() == 409
    expect check_of("2027-01-05").body == fifth.body
    expect post_signoff("2027-01-05", fifth.text_at("version")).status() == 201
    expect standing(check_of("2027-01-05")) == ["signed"]
      and check_of("2027-01-05").int_at("signoffs.size") == 2
  })
}

test "a change too small to show still changes a day, which is signed again once it's undone"
    with scenarios {
  with_server(() => {
    sign_with_zahras_ask("299")
    post_zahras_ask("298.999999")
    expect standing(check_of("2027-01-05")) == ["changed", "B: worse -130.00 to worse -130.00"]
    post_zahras_ask("299")
    expect standing(check_of("2027-01-05")) == ["signed"]
  })
}

test "a void and a new trade are each listed as a change" with scenarios {
  with_server(() => {
    sign_with_zahras_ask("299")
    expect void("A").status() == 201
    buy("F", grams_for(100, "30000"), "2027-01-05T09:00:00Z")
    expect standing(check_of("2027-01-05"))
      == ["changed", "A: worse -30.00 to void", "F: null to equal 0.00"]
  })
}

test "sign-offs are kept oldest first, with who, when, the note and the totals as signed"
    with scenarios {
  with_server(() => {
    first = post_signoff("2027-01-05", version_of("2027-01-05"))
    buy("A", grams_for(100, "30000"), "2027-01-05T06:00:00Z")
    note = "خ".repeat(500)
    second = post_signoff("2027-01-05", version_of("2027-01-05"), note, client.other_supervisor())
    _ = post_signoff("2027-01-06", version_of("2027-01-06"))
    restart(each(Restart.all))
    third = post_signoff("2027-01-05", version_of("2027-01-05"), "")

    fifth = check_of("2027-01-05")
    expect fifth.json_at("signoffs") == "[{first.body},{second.body},{third.body}]"
    expect first.text_at("receipt.sender") == "sara" and first.json_at("note") == "null"
    expect first.text_at("receipt.at").starts_with("2027-03-01T09:00")
    expect second.text_at("receipt.sender") == "huda" and second.text_at("note") == note
    expect counts(first) == [0, 0, 0, 0, 0] and counts(second) == [0, 0, 0, 0, 1]
  })
}

test "a sign-off needs a date, that date's version, and a note of up to 500 characters"
    with scenarios {
  with_server(() => {
    version = version_of("2027-01-05")
    expect is_refused(post_signoff("2027-02-30", version), "date")
    expect is_refused(post_signoff("2027-01-05", version, "x".repeat(501)), "note")
    expect is_refused(supervisor().post("/days/2027-01-05/signoffs", `{"note":"ok"}`), "version")
    for wrong in ["", "nonsense", version_of("2027-01-04")] {
      expect post_signoff("2027-01-05", wrong).status() == 409
    }

    expect check_of("2027-01-05").json_at("signoffs") == "[]"
    with_no_note = json.object().put("version", version).finish()
    expect supervisor().post("/days/2027-01-05/signoffs", with_no_note).status() == 201
  })
}

test "a day can't be signed until midnight in Dubai" with scenarios {
  with_server(() => {
    version = version_of("2027-03-01")
    expect post_signoff("2027-03-01", version).status() == 409
    scenarios.wait(10h + 59m)
    expect post_signoff("2027-03-01", version).text_at("error") == "day_not_ended"
    scenarios.wait(1m)
    expect post_signoff("2027-03-01", version).status() == 201
    expect post_signoff("2027-03-02", version_of("2027-03-02")).status() == 409
  })
}

test "a version outlasts whatever leaves the results alone" with scenarios {
  with_server(() => {
    post_ask("noor", gram_at("300"), "2027-01-05T00:00:00Z", "2027-01-06T00:00:00Z")
    buy("A", grams_for(100, "30100"), "2027-01-05T06:00:00Z")
    buy("VOID", grams_for(100, "30100"), "2027-01-05T09:00:00Z")
    _ = void("VOID")
    version = check_of("2027-01-05", "?tolerance=0").text_at("version")

    // The same best price in other terms, another price for the void trade, and another day's trade
    post_ask("noor", grams_for(7, "2100"), "2027-01-05T05:00:00Z", "2027-01-06T00:00:00Z")
    post_ask("zahra", gram_at("310"), "2027-01-05T08:00:00Z", "2027-01-06T00:00:00Z")
    post_ask("noor", gram_at("305"), "2027-01-05T08:00:00Z", "2027-01-06T00:00:00Z")
    buy("B", grams_for(100, "30100"), "2027-01-06T06:00:00Z")
    restart(each(Restart.all))
    expect check_of("2027-01-05", "?tolerance=10000").text_at("version") == version
    expect post_signoff("2027-01-05", version).status() == 201
  })
}

test "a sign-off that's sent again with its key gets the first reply, even if the day has changed"
    with scenarios {
  with_server(() => {
    (retrying, version) =
      (supervisor().with_header("idempotency-key", "5"), version_of("2027-01-05"))
    first = post_signoff("2027-01-05", version, by: retrying)
    buy("A", grams_for(100, "30000"), "2027-01-05T06:00:00Z")
    again = post_signoff("2027-01-05", version, by: retrying)
    expect again.status() == 201 and again.body == first.body
    expect check_of("2027-01-05").int_at("signoffs.size") == 1
  })
}

test "changes that cancel out in the totals still change the day" with scenarios {
  with_server(() => {
    post_ask("noor", gram_at("300"), "2027-01-05T00:00:00Z", "2027-01-06T00:00:00Z")
    buy("Z", grams_for(100, "30100"), "2027-01-05T06:00:00Z")
    _ = post_signoff("2027-01-05", version_of("2027-01-05"))
    _ = void("Z")
    buy("A", grams_for(100, "30100"), "2027-01-05T07:00:00Z")
    buy("M", grams_for(100, "1"), "2027-01-05T05:00:00Z")
    _ = void("M")

    fifth = check_of("2027-01-05")
    expect counts(fifth) == counts(fifth, "signoffs.0.counts")
    expect fifth.text_at("gain") == fifth.text_at("signoffs.0.gain")
    expect standing(fifth)
      == ["changed", "M: null to void", "Z: worse -100.00 to void", "A: null to worse -100.00"]
  })
}

test "a late rate from an earlier day changes a verdict that has no gain" with scenarios {
  with_server(() => {
    buy("A", gram_at("80", "USD"), "2027-01-05T06:00:00Z")
    version = version_of("2027-01-05")
    _ = post_signoff("2027-01-05", version)
    post_rate("USD", "4", "2027-01-01T00:00:00Z")
    expect standing(check_of("2027-01-05")) == ["changed", "A: no_rate null to no_quote null"]
    expect post_signoff("2027-01-05", version).status() == 409
  })
}

test "a day whose results go back to those of an earlier sign-off is changed" with scenarios {
  with_server(() => {
    buy("A", grams_for(100, "30000"), "2027-01-05T06:00:00Z")
    for price in ["300", "299"] {
      post_zahras_ask(price)
      expect post_signoff("2027-01-05", version_of("2027-01-05")).status() == 201
    }

    post_zahras_ask("300")
    expect standing(check_of("2027-01-05")) == ["changed", "A: worse -100.00 to equal 0.00"]
  })
}

// ## At once, and when things fail

// The 5th has A and B, which are each 100.00 worse than noor's ask.
fn trade_on_the_fifth() {
  post_ask("noor", gram_at("300"), "2027-01-05T00:00:00Z", "2027-01-06T00:00:00Z")
  buy("A", grams_for(100, "30100"), "2027-01-05T06:00:00Z")
  buy("B", grams_for(100, "30100"), "2027-01-05T07:00:00Z")
}

fn moment_at(reply: Reply, field: Str) -> Moment {
  time.parse(reply.text_at(field)) else panic("that field is a time")
}

fn read_and_sign(by: scenarios.TestClient) -> (Text, Reply) {
  check = by.get("/days/2027-01-05")
  (check.text_at("gain"), post_signoff("2027-01-05", check.text_at("version"), by: by))
}

test "while a feed, a clerk and two supervisors act at once, nobody signs what they didn't read"
    with scenarios {
  set_time_limit(120s)
  with_server(() => {
    trade_on_the_fifth()
    (sara, huda, _, _) = simulate(
      only: [],
      () => tasks.all(
        () => read_and_sign(supervisor()),
        () => read_and_sign(client.other_supervisor()),
        () => post_zahras_ask("299"),
        () => void("B"),
      ),
    )

    fifth = check_of("2027-01-05")
    saved =
      List.filled_by(fifth.int_at("signoffs.size"), index => fifth.json_at("signoffs.{index}"))
    expect saved.size == [sara, huda].count(((_, reply)) => reply.status() == 201)
    late_at = moment_at(supervisor().get("/trades/A"), "market.best.quote.receipt.at")
    void_at = moment_at(fifth, "voided.0.void.receipt.at")
    for (gain, reply) in [sara, huda] {
      if reply.status() == 409 { continue }
      expect reply.text_at("gain") == gain and saved.has(reply.body)

      // If it was signed after a post, it has that post in it.
      signed_at = moment_at(reply, "receipt.at")
      has_void = reply.int_at("counts.worse") == 1
      has_late = gain == if has_void { "-200.00" } else { "-300.00" }
      expect has_void or signed_at <= void_at
      expect has_late or signed_at <= late_at
    }

    if saved.is_empty() { return }
    latest = "signoffs.{saved.size - 1}"
    is_current =
      ["counts", "gain"].all(name => fifth.json_at("{latest}.{name}") == fifth.json_at(name))
    expect fifth.text_at("status") == if is_current { "signed" } else { "changed" }
  })
}

test "a sign-off that races a strike has it in its results, unless it was saved first"
    with scenarios {
  set_time_limit(120s)

  // Without a head start, the strike always lands between the reading and the signing.
  (signer_waits, striker_waits) = each((1s, 0s), (0s, 0s), (0s, 1ms), (0s, 10ms), (0s, 1s))
  with_server(() => {
    trade_on_the_fifth()
    post_zahras_ask("30")
    ((gain, signed), struck_out) = simulate(
      only: [],
      () => tasks.all(
        () => {
          _ = Timer.sleep(signer_waits)
          read_and_sign(client.other_supervisor())
        },
        () => {
          _ = Timer.sleep(striker_waits)
          strike("zahra", "ask", "2027-01-05T06:00:00Z")
        },
      ),
    )

    status = check_of("2027-01-05").text_at("status")
    if signed.status() == 409 {
      expect gain == "-27200.00" and status == "open"
    } else if gain == "-200.00" {
      expect status == "signed"
    } else {
      expect status == "changed"
      expect moment_at(signed, "receipt.at") <= moment_at(struck_out, "receipt.at")
    }
  })
}

fn send_with_key(part: Int, version: Str) -> Reply {
  if part == 0 {
    return void("C", by: clerk().with_header("idempotency-key", "void"))
  }

  post_signoff(
    "2027-01-05",
    version,
    "{part}",
    supervisor().with_header("idempotency-key", "sign-{part}"),
  )
}

test "whatever fails, a void and a sign-off are kept, and a retry doesn't sign twice"
    with scenarios {
  set_time_limit(120s)
  with_server(() => {
    trade_on_the_fifth()
    buy("C", grams_for(100, "30100"), "2027-01-06T06:00:00Z")
    version = version_of("2027-01-05")
    replies = simulate(() => tasks.map_index(3, part => send_with_key(part, version)))
    for part, reply in replies {
      if reply.end is not :status(201) { expect send_with_key(part, version).status() == 201 }
    }

    fifth = check_of("2027-01-05")
    notes = List.filled_by(fifth.int_at("signoffs.size"), at => fifth.text_at("signoffs.{at}.note"))
    expect standing(fifth) == ["signed"] and notes.sorted() == ["1", "2"]
    expect references(check_of("2027-01-06"), "voided") == ["C"]
  })
}
