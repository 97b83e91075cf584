// These tests run the real server.
import server/scenarios
import ./client {
  buy, gram_at, grams_for, post_ask, post_bid, post_rate, post_signoff, sell, strike, void,
}
import ./replies { check_of, counts, is_refused, references, version_of }
import ./scenes { with_server }

with scenarios

test "exceptions go by the size of their exact gain or loss, after those that weren't compared" {
  with_server(() => {
    post_ask("noor", gram_at("300"), "2027-01-05T06:00:00Z", "2027-01-05T12:00:00Z")
    buy("FAR-BUT-SMALL", gram_at("330"), "2027-01-05T06:00:00Z")
    buy("TIE-B", grams_for(100, "30100"), "2027-01-05T07:00:00Z")
    buy("TIE-A", grams_for(100, "29900"), "2027-01-05T07:00:00Z")
    buy("TIE-EARLY", grams_for(100, "30100"), "2027-01-05T06:30:00Z")
    buy("A-HAIR-MORE", grams_for(100, "30100.000001"), "2027-01-05T08:00:00Z")
    buy("LARGE-BUT-NEAR", grams_for(10_000, "3003000"), "2027-01-05T08:00:00Z")
    buy("JUST-WITHIN", grams_for(100, "29970"), "2027-01-05T08:00:00Z")
    buy("JUST-OUT", grams_for(100, "29969.999999"), "2027-01-05T08:00:00Z")
    buy("QUOTE-1", grams_for(100, "30000"), "2027-01-05T05:00:00Z")
    buy("RATE", gram_at("80", "USD"), "2027-01-05T09:00:00Z")
    buy("QUOTE-2", grams_for(100, "30000"), "2027-01-05T13:00:00Z")

    not_compared: List<Text> = ["QUOTE-1", "RATE", "QUOTE-2"]
    expect references(check_of("2027-01-05"), "exceptions")
      == not_compared + ["A-HAIR-MORE", "TIE-EARLY", "TIE-A", "TIE-B", "JUST-OUT", "FAR-BUT-SMALL"]

    buy("DOUBLE", grams_for(100, "60000"), "2027-01-05T08:00:00Z")
    buy("OVER-DOUBLE", grams_for(100, "60000.000001"), "2027-01-05T08:00:00Z")
    expect references(check_of("2027-01-05", "?tolerance=10000"), "exceptions")
      == not_compared + ["OVER-DOUBLE"]
  })
}

test "a tolerance is a whole number from 0 to 10,000" {
  with_server(() => {
    for bad in ["-1", "1.5", "10001", "", "ten"] {
      expect is_refused(check_of("2027-01-05", "?tolerance={bad}"), "tolerance")
    }
  })
}

// ## Quotes that have no rate

// On 30 December, souk's ask has no rate, and stands while J and M are bought.
fn trade_beside_an_ask_in_francs() {
  post_ask("noor", gram_at("305"), "2026-12-30T06:00:00Z", "2026-12-30T12:00:00Z")
  post_bid("noor", gram_at("300"), "2026-12-30T06:00:00Z", "2026-12-30T12:00:00Z")
  post_ask("souk", gram_at("60", "CHF"), "2026-12-30T06:00:00Z", "2026-12-30T08:00:00Z")
  buy("J", grams_for(100, "30500"), "2026-12-30T07:00:00Z")
  buy("K", grams_for(100, "31000"), "2026-12-30T09:00:00Z")
  sell("L", grams_for(100, "30000"), "2026-12-30T07:00:00Z")
  buy("M", grams_for(100, "30600"), "2026-12-30T07:30:00Z")
  buy("N", grams_for(100, "30500"), "2026-12-30T13:00:00Z")
}

fn widest_exceptions() -> List<Text> {
  references(check_of("2026-12-30", "?tolerance=10000"), "exceptions")
}

test "a trade is an exception at any tolerance if a quote on its side had no rate" {
  with_server(() => {
    trade_beside_an_ask_in_francs()
    day = check_of("2026-12-30")
    expect counts(day) == [0, 2, 2, 0, 1] and day.text_at("gain") == "-600.00"
    expect references(day, "exceptions") == ["N", "K", "M", "J"]
    expect day.json_at("exceptions.3.market.missing_rates") == `["CHF"]`
    expect widest_exceptions() == ["N", "M", "J"]
  })
}

test "a late rate changes the exceptions, and changes a signed day only if its results move" {
  with_server(() => {
    trade_beside_an_ask_in_francs()
    version = version_of("2026-12-30")
    expect post_signoff("2026-12-30", version).status() == 201
    post_rate("CHF", "6", "2026-12-30T06:00:00Z")
    same = check_of("2026-12-30")
    expect same.text_at("status") == "signed" and same.text_at("version") == version
    expect references(same, "exceptions") == ["N", "K", "M"]

    post_rate("CHF", "5", "2026-12-30T06:00:00Z")
    changed = check_of("2026-12-30")
    expect changed.text_at("status") == "changed" and changed.text_at("gain") == "-1600.00"
    expect references(changed, "exceptions") == ["N", "M", "J", "K"]
  })
}

test "a void or a strike ends an exception that was for a missing rate" {
  with_server(() => {
    trade_beside_an_ask_in_francs()
    post_rate("CHF", "5", "2026-12-30T06:00:00Z")
    post_ask("zahra", gram_at("50", "JPY"), "2026-12-30T08:30:00Z", "2026-12-30T10:00:00Z")
    for reference in ["P", "Q"] {
      buy(reference, grams_for(100, "30500"), "2026-12-30T09:00:00Z")
    }

    expect widest_exceptions() == ["N", "K", "P", "Q"]
    expect void("Q").status() == 201
    expect widest_exceptions() == ["N", "K", "P"]
    expect strike("zahra", "ask", "2026-12-30T08:30:00Z").status() == 201
    expect widest_exceptions() == ["N"]
  })
}
