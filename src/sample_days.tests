// Days that several modules' tests post to the running server.
import ./client { buy, gram_at, grams_for, post_ask, post_rate, sell }

// On 5 January, A and B are 30.00 worse than noor's ask, C is 100.00 better, and D has no bid to be
// compared with. E is at the start of the 6th.
pub fn trade_around_the_tolerance() {
  post_ask("noor", gram_at("300"), "2027-01-04T00:00:00Z", "2027-01-06T00:00:00Z")
  buy("A", grams_for(100, "30030"), "2027-01-04T20:00:00Z")
  buy("B", grams_for(100, "30030.000001"), "2027-01-05T06:00:00Z")
  buy("C", grams_for(100, "29900"), "2027-01-05T07:00:00Z")
  sell("D", grams_for(100, "30000"), "2027-01-05T08:00:00Z")
  buy("E", grams_for(100, "30000"), "2027-01-05T20:00:00Z")
}

// It stands for just the minute from 06:00 on 5 January.
pub fn post_zahras_ask(price: Str) {
  post_ask("zahra", gram_at(price), "2027-01-05T06:00:00Z", "2027-01-05T06:01:00Z")
}

// On 27 December, three asks are worth 300 until souk withdraws its own. The dollar then dips for
// an hour.
pub fn quote_equal_asks() {
  post_rate("USD", "4", "2026-12-27T06:00:00Z")
  post_ask("souk", gram_at("75", "USD"), "2026-12-27T06:00:00Z", "2026-12-27T12:00:00Z")
  post_ask("noor", gram_at("300"), "2026-12-27T06:30:00Z", "2026-12-27T12:00:00Z")
  post_ask("zahra", gram_at("75", "USD"), "2026-12-27T07:00:00Z", "2026-12-27T12:00:00Z")
  post_ask("souk", gram_at("75", "USD"), "2026-12-27T08:00:00Z", "2026-12-27T08:00:00Z")
  post_rate("USD", "3.9", "2026-12-27T09:00:00Z")
  post_rate("USD", "4", "2026-12-27T10:00:00Z")
}

// They stand for half an hour of that day.
pub fn quote_bars_without_rates() {
  (at, expires) = ("2026-12-27T10:30:00Z", "2026-12-27T11:00:00Z")
  post_ask("souk", gram_at("50", "JPY"), at, expires, "bar")
  post_ask("zahra", gram_at("70", "GBP"), at, expires, "bar")
}

// Beside those quotes, U is bought in dirhams, V in dollars, and W in pounds, which have no rate.
pub fn trade_in_three_currencies() {
  quote_equal_asks()
  quote_bars_without_rates()
  buy("U", grams_for(100, "30000.005"), "2026-12-27T07:30:00Z")
  buy("V", grams_for(100, "7400", "USD"), "2026-12-27T09:00:00Z")
  buy("W", grams_for(100, "6000", "GBP"), "2026-12-27T10:30:00Z")
}
