// Days that several modules' tests post to the running server.
import ./client { buy, gram_at, grams_for, post_ask, sell }

// On 5 January, A and B are 30.00 worse than noor's ask, C is 100.00 better, and D has no bid to be
// compared with. E is at the start of the 6th.
pub fn trade_around_the_tolerance() {
  post_ask("noor", gram_at("300"), "2027-01-04T00:00:00Z", "2027-01-06T00:00:00Z")
  buy("A", grams_for(100, "30030"), "2027-01-04T20:00:00Z")
  buy("B", grams_for(100, "30030.000001"), "2027-01-05T06:00:00Z")
  buy("C", grams_for(100, "29900"), "2027-01-05T07:00:00Z")
  sell("D", grams_for(100, "30000"), "2027-01-05T08:00:00Z")
  buy("E", grams_for(100, "30000"), "2027-01-05T20:00:00Z")
}

// It stands for just the minute from 06:00 on 5 January.
pub fn post_zahras_ask(price: Str) {
  post_ask("zahra", gram_at(price), "2027-01-05T06:00:00Z", "2027-01-05T06:01:00Z")
}
