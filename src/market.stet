// Quotes, exchange rates and trades, apart from how they're stored or sent.
import json { Json }
import ./fraction { Fraction, Ratio }
import ./gold { Terms }
import ./money { dirham, ExchangeRate }

// A dealer buys at its bid, and sells at its ask.
pub type Side = bid | ask

// The firm wants a higher bid, and a lower ask.
pub spec fn Side.prefers(self, price: Ratio, other: Ratio) -> Bool {
  if self == :bid { other.is_below(price) } else { price.is_below(other) }
}

// Returns 1 if `price` is better for the firm than `other`, -1 if it's worse, and 0 if they're
// equal.
pub fn Side.compare(self, price: Fraction, other: Fraction) -> Int {
  claim -1 <= result <= 1
  claim (result == 1) == @prefers(price.exact(), other.exact())
  claim (result == -1) == @prefers(other.exact(), price.exact())

  match self {
    :bid => price.compare(other)
    :ask => other.compare(price)
  }
}

const code_characters = ascii_set("abcdefghijklmnopqrstuvwxyz0123456789-_.")

// A dealer or a product has one spelling, or its new quote might not replace its old one.
pub type Code = Text
  where 1 <= it.size <= 64 and it.bytes.all(byte => code_characters.has(byte)),
    "must be 1 to 64 lower-case letters, digits, dashes, underscores or dots"

// Who sent something, and when it arrived.
pub data Receipt { sender: Text, at: Moment }

// A quote is in force from `at` until just before `expires`, unless it's replaced first.
pub data Quote {
  dealer: Text,
  product: Text,
  terms: Terms,
  at: Moment,
  expires: Moment,
  receipt: Receipt,
}

// A dealer and a product. A side's book has room for one quote in each slot, so a new quote
// replaces the one that's there.
pub type Slot = (Text, Text)

pub fn Quote.slot(self) -> Slot { (@dealer, @product) }

// Of equal prices, the best is the one quoted first, and then the first by dealer and product.
pub spec fn Quote.wins_tie(self, other: Quote) -> Bool {
  if @at != other.at { return @at < other.at }
  if @dealer != other.dealer { @dealer < other.dealer } else { @product < other.product }
}

fn Quote.comes_before(self, other: Quote) -> Bool {
  claim result == @wins_tie(other)

  (@at, @dealer[..], @product[..]) < (other.at, other.dealer[..], other.product[..])
}

// The better price wins, and then the earlier quote. Both prices have to be in the same currency.
pub fn Side.ranks_first(
  self,
  quote: Quote,
  price: Fraction,
  other: Quote,
  other_price: Fraction,
) -> Bool {
  claim result
    == (@prefers(price.exact(), other_price.exact())
      or (not @prefers(other_price.exact(), price.exact()) and quote.wins_tie(other)))

  order = @compare(price, other_price)
  order > 0 or (order == 0 and quote.comes_before(other))
}

pub data Rate { currency: Text, aed_per_unit: ExchangeRate, at: Moment, receipt: Receipt }

// What a unit of the terms' currency is worth, given that currency's rate if it has one.
pub spec fn exact_rate(terms: Terms, rate: Rate?) -> ExchangeRate? {
  if terms.currency == dirham { 1 } else { rate?.aed_per_unit }
}

pub spec fn exact_price(terms: Terms, rate: Rate?) -> Ratio? {
  claim if result is some(price) { price.bottom > 0 }

  if terms.currency == dirham { return terms.exact_per_gram(1) }
  if rate is some(known) { terms.exact_per_gram(known.aed_per_unit) } else { none }
}

// Dirhams per gram of pure gold. It's none for a price in another currency that has no rate.
pub fn convert(terms: Terms, rate: Rate?) -> Fraction? {
  claim if result is some(price) {
    exact_price(terms, rate) == price.exact()
  } else {
    exact_price(terms, rate) is none
  }

  terms.per_gram(if terms.currency == dirham { 1 } else { try rate?.aed_per_unit })
}

// What the firm did, and the side of the dealers' quotes that it could have dealt on instead.
pub table Direction | side: Side {
  buy               | :ask
  sell              | :bid
}

pub data Trade { direction: Direction, terms: Terms, at: Moment, receipt: Receipt }

// Why a trade was voided, or a quote was struck.
pub type Reason = Text
  where it.char_count() <= 500 and not it.is_blank(), "must be 1 to 500 characters, not all blank"

// A clerk's word that a trade shouldn't count.
pub data Void { reason: Text, receipt: Receipt }
pub Void is Json
