import json
import server/scenarios
import ./client {
  clerk, gram_at, post_quotes, post_rates, post_trade, quote, rate, supervisor, today, trade,
}
import ./replies { is_refused }
import ./scenes { with_server }

type Second = Int where 58 <= it <= 60
type Hours = Int where 0 <= it <= 23
type Zeros = Int where 0 <= it <= 12
type Digit = Int where 0 <= it <= 9

// It's drawn from the last minute of 2016, which had a leap second.
test "a time is read as just the instant that was written, or is refused if no Moment is that" (
  second: Second,
  offset: Hours,
  zeros: Zeros,
  digits: List<Digit>,
  padding: Zeros,
) {
  fraction = "0".repeat(zeros) + digits.map(digit => "{digit}").join("") + "0".repeat(padding)
  minute = if offset == 0 { "2016-12-31T23:59" } else { "2017-01-01T{(offset - 1).zero_pad(2)}:59" }
  point = if fraction.is_empty() { "" } else { "." }
  zone = if offset == 0 { "Z" } else { "+{offset.zero_pad(2)}:00" }
  found = json.try_decode<SentTime>(json.quote("{minute}:{second}{point}{fraction}{zone}"))

  significant = "1{fraction}".trim_chars("0")[1..]
  if second == 60 or significant.size > 6 {
    expect found is none
    return
  }

  micros = significant.pad_end(6, '0').to_int() else panic("they're digits")
  expect found.map(sent => sent.moment)
    == Moment.from_seconds(1_483_228_740 + second) + micros * 1us
}

// ## Through the server

test "a trade isn't judged by a later quote whose time can't be told from its own" with scenarios {
  (made, quoted) = each(
    ("2027-03-01T08:10:00Z", "2027-03-01T08:10:00.0000000001Z"),
    ("2016-12-31T23:59:60.5Z", "2017-01-01T00:00:00.2Z"),
  )

  with_server(() => {
    posted = post_quotes([quote("noor", "ask", gram_at("290"), quoted, "08:30:00")])
    recorded = post_trade(trade("T-1", "buy", gram_at("300"), made))
    expect not supervisor().get("/trades/T-1").contains("noor")
    expect is_refused(posted, "quotes[0].at") != is_refused(recorded, "at")
  })
}

test "no route takes a time that it would have to move" with scenarios {
  odd = each(
    "2017-01-01T00:00:00.0000001Z",
    "2017-01-01T00:00:00.0000000001Z",
    "2016-12-31T23:59:60Z",
  )
  with_server(() => {
    (early, late, terms) = ("2016-01-01T00:00:00Z", today("09:00:00"), gram_at("300"))
    expect is_refused(post_quotes([quote("noor", "ask", terms, odd, late)]), "quotes[0].at")
    expect is_refused(post_quotes([quote("noor", "ask", terms, early, odd)]), "quotes[0].expires")
    expect is_refused(post_rates([rate("USD", "4", odd)]), "rates[0].at")
    expect is_refused(post_trade(trade("T-1", "buy", terms, odd)), "at")
    expect is_refused(client.strike("noor", "ask", odd), "at")
    expect is_refused(clerk().get("/best?at={odd}"), "at")
    for path in ["/history", "/trades"] {
      expect is_refused(supervisor().get("{path}?from={odd}&to={late}"), "from")
      expect is_refused(supervisor().get("{path}?from={early}&to={odd}"), "to")
    }
  })
}
