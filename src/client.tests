// The callers and their requests, for the tests that run the whole server.
//
// A helper takes a time either whole, as "2027-01-05T06:00:00Z", or as just "08:15:00" if it's
// today. The server's clock starts at 09:00 UTC on 2027-03-01.
import format { Flat }
import json { Json }
import server/scenarios { Reply, TestClient, as_user }
import ./gold { Terms }
import ./market { Direction, Quote, Rate, Side, Trade }
import ./model { Pace, QuotePost, RatePost }

pub const token_settings: [Str] = [
  "FEED_TOKENS=wire:token-of-wire-for-tests,tape:token-of-tape-for-tests",
  "CLERK_TOKENS=amal:token-of-amal-for-tests,zaid:token-of-zaid-for-tests",
  "SUPERVISOR_TOKENS=sara:token-of-sara-for-tests,huda:token-of-huda-for-tests",
]

fn holder(name: Str) -> TestClient {
  as_user(name).with_header("authorization", "Bearer token-of-{name}-for-tests")
}

pub fn feed() -> TestClient { holder("wire") }
pub fn clerk() -> TestClient { holder("amal") }
pub fn supervisor() -> TestClient { holder("sara") }
pub fn other_feed() -> TestClient { holder("tape") }
pub fn other_clerk() -> TestClient { holder("zaid") }
pub fn other_supervisor() -> TestClient { holder("huda") }

pub fn today(clock: Str) -> Text { "2027-03-01T{clock}Z" }

pub fn whole_time(at: Str) -> Text {
  if at.has('T') { at } else { today(at) }
}

// ## The JSON that's sent. Numbers are written as text, so that a test can send a bad one.

// The fields of a price for this many grams of pure gold.
pub fn grams_for(weight: Int, price: Str, currency: Str = "AED") -> Text {
  cost = `"price":` + price + `,"currency":` + json.quote(currency)
  cost + `,"weight":` + "{weight}" + `,"unit":"gram","purity":{"karat":24}`
}

pub fn gram_at(price: Str, currency: Str = "AED") -> Text { grams_for(1, price, currency) }

fn text_field(name: Str, value: Str) -> Text { "{json.quote(name)}:{json.quote(value)}" }
fn time_field(name: Str, at: Str) -> Text { text_field(name, whole_time(at)) }
fn object_of(fields: [Text]) -> Text { "\{" + fields.join(",") + "}" }

pub fn rate(currency: Str, aed_per_unit: Str, at: Str) -> Text {
  object_of([
    text_field("currency", currency),
    `"aed_per_unit":` + aed_per_unit,
    time_field("at", at),
  ])
}

pub fn quote(
  dealer: Str,
  side: Str,
  terms: Str,
  at: Str,
  expires: Str,
  product: Str? = none,
) -> Text {
  var fields: List<Text> = [text_field("dealer", dealer), text_field("side", side), terms]
  if product is some(name) { fields.push(text_field("product", name)) }
  object_of(fields + [time_field("at", at), time_field("expires", expires)])
}

pub fn trade(reference: Str, direction: Str, terms: Str, at: Str) -> Text {
  object_of([
    text_field("reference", reference),
    text_field("direction", direction),
    terms,
    time_field("at", at),
  ])
}

// ## Requests whose reply is for the test to check

pub fn post_rates(rates: [Text], by: TestClient = feed()) -> Reply {
  by.post("/rates", `{"rates":[` + rates.join(",") + "]}")
}

pub fn post_quotes(quotes: [Text], by: TestClient = feed()) -> Reply {
  by.post("/quotes", `{"quotes":[` + quotes.join(",") + "]}")
}

pub fn post_trade(body: Str, by: TestClient = clerk()) -> Reply { by.post("/trades", body) }

pub fn void(reference: Str, reason: Str = "mistyped", by: TestClient = clerk()) -> Reply {
  by.post("/trades/{reference}/void", json.object().put("reason", reason).finish())
}

data SentStrike is Json { dealer: Text, side: Text, at: Text, product: Text?, reason: Text }

pub fn strike(
  dealer: Str,
  side: Str,
  at: Str,
  product: Str? = none,
  reason: Str = "slipped decimal point",
  by: TestClient = supervisor(),
) -> Reply {
  body = SentStrike { dealer, side, at: whole_time(at), product, reason }
  by.post("/strikes", json.encode(body))
}

pub fn post_signoff(
  date: Str,
  version: Str,
  note: Text? = none,
  by: TestClient = supervisor(),
) -> Reply {
  by.post("/days/{date}/signoffs", json.object().put("version", version).put("note", note).finish())
}

// ## Requests that have to be accepted

pub fn post_rate(currency: Str, aed_per_unit: Str, at: Str) {
  expect post_rates([rate(currency, aed_per_unit, at)]).status() == 201
}

pub fn post_ask(dealer: Str, terms: Str, at: Str, expires: Str, product: Str? = none) {
  expect post_quotes([quote(dealer, "ask", terms, at, expires, product)]).status() == 201
}

pub fn post_bid(dealer: Str, terms: Str, at: Str, expires: Str) {
  expect post_quotes([quote(dealer, "bid", terms, at, expires)]).status() == 201
}

pub fn buy(reference: Str, terms: Str, at: Str) {
  expect post_trade(trade(reference, "buy", terms, at)).status() == 201
}

pub fn sell(reference: Str, terms: Str, at: Str) {
  expect post_trade(trade(reference, "sell", terms, at)).status() == 201
}

// ## Sending the program's own values

data SentQuote is Json {
  side: Side,
  dealer: Text,
  product: Text,
  terms: Flat<Terms>,
  at: Moment,
  expires: Moment,
}

data SentRate is Json { currency: Text, aed_per_unit: Text, at: Moment }
data SentTrade is Json { reference: Text, direction: Direction, terms: Flat<Terms>, at: Moment }

pub fn send(quotes: [(Side, Quote)], rates: [Rate]) {
  sent_quotes = quotes.map(((side, given)) => {
    Quote { dealer, product, terms, at, expires, .. } = given
    json.encode(SentQuote { side, dealer, product, terms: Flat(terms), at, expires })
  })

  sent_rates = rates.map(given => {
    Rate { currency, aed_per_unit, at, .. } = given
    json.encode(SentRate { currency, aed_per_unit: aed_per_unit.text(), at })
  })

  expect post_quotes(sent_quotes).status() == 201 and post_rates(sent_rates).status() == 201
}

pub fn strike_post(post: QuotePost, pace: Pace) -> Reply {
  Quote { dealer, product, at, .. } = post.quote(pace)
  strike(dealer, post.side.name, "{at}", product)
}

// A quote that's to be struck ends its batch, since a later one might match the strike too.
pub fn send_posts(quotes: [QuotePost], rates: [RatePost], pace: Pace) {
  var batch = List<(Side, Quote)>()
  for post in quotes {
    batch.push((post.side, post.quote(pace)))
    if not post.is_struck() { continue }
    send(batch, [])
    batch.clear()
    expect strike_post(post, pace).status() == 201
  }

  send(batch, rates.map(post => post.rate(pace)))
}

pub fn record(reference: Str, made: Trade) -> Reply {
  Trade { direction, terms, at, .. } = made
  post_trade(json.encode(SentTrade { reference, direction, terms: Flat(terms), at }))
}
