// The quotes that stand on one side at one moment, and the best of them. A Book only moves forward
// in time, and is told of quotes and rates in the order of their timestamps.
import ./fraction { Fraction }
import ./market { Quote, Rate, Side }

// A quote with its price in dirhams per gram of pure gold. One in dirhams has no rate.
pub type Offer {
  pub readonly quote: Quote,
  pub readonly rate: Rate?,
  pub readonly per_gram: Fraction,
}

// Returns none if the quote is in a currency that has no rate.
fn Offer.of(quote: Quote, rates: Map<Text, Rate>) -> Offer? {
  rate = rates.get(quote.terms.currency)
  Offer { quote, rate, per_gram: try market.convert(quote.terms, rate) }
}

pub type Book {
  pub readonly side: Side,
  pub readonly now: Moment,
  pub readonly rates: Map<Text, Rate> = Map(),  // by currency
  pub readonly offers: List<Offer> = [],
  pub readonly unpriced: List<Quote> = [],  // These stand too, but are waiting for a first rate.
}

pub fn Book.new(side: Side, now: Moment) -> Book { Book { side, now } }

// The quote replaces the last of its series, even if it has itself already expired.
pub fn Book.add_quote(edit self, quote: Quote) {
  require quote.at <= @now

  @offers.retain(offer => not offer.quote.is_same_series(quote))
  @unpriced.retain(other => not other.is_same_series(quote))
  if quote.expires <= @now { return }
  if Offer.of(quote, @rates) is some(offer) { @offers.push(offer) } else { @unpriced.push(quote) }
}

// Converts each quote in the rate's currency again.
pub fn Book.add_rate(edit self, rate: Rate) {
  require rate.at <= @now

  @rates[rate.currency] = rate
  for edit offer in @offers {
    if offer.quote.terms.currency == rate.currency {
      offer = Offer.of(offer.quote, @rates) else panic("its currency has just been given a rate")
    }
  }

  @offers.append(@unpriced.filter_map(quote => Offer.of(quote, @rates)))
  @unpriced.retain(quote => quote.terms.currency != rate.currency)
}

pub fn Book.advance(edit self, to: Moment) {
  require to >= @now

  @now = to
  @offers.retain(offer => offer.quote.expires > to)
  @unpriced.retain(quote => quote.expires > to)
}

pub fn Book.next_expiry(self) -> Moment? {
  (@offers.map(offer => offer.quote.expires) + @unpriced.map(quote => quote.expires)).min()
}

// The highest bid or the lowest ask. Of equal prices, it's the one that was quoted first.
pub fn Book.best(self) -> read Offer? {
  if @offers.is_empty() { return none }
  var best = 0
  for index in 1..@offers.size {
    (offer, leader) = (@offers[index], @offers[best])
    order = @side.compare(offer.per_gram, leader.per_gram)
    if order > 0 or (order == 0 and offer.quote.comes_before(leader.quote)) { best = index }
  }

  @offers[best]
}

// The currencies of the quotes that stand, but can't be compared for want of a rate.
pub fn Book.missing_rates(self) -> List<Text> {
  var currencies = List<Text>()
  for quote in @unpriced { currencies.push_unique(quote.terms.currency) }
  currencies.sorted()
}
