// The quotes that stand on one side at one moment, and the best of them. A Book only moves forward
// in time, and is told of quotes and rates in the order of their timestamps.
//
// A history passes every quote through a Book, so it keeps its best offer up to date, and only
// looks at all of its quotes when that offer goes or a rate changes.
import ./fraction { Fraction, Ratio }
import ./market { Quote, Rate, Series, Side }
import ./money { dirham }

// A quote with its price in dirhams per gram of pure gold. One in dirhams has no rate.
pub data Offer { quote: Quote, rate: Rate?, per_gram: Fraction }

pub type Book {
  pub readonly side: Side,
  pub readonly now: Moment,
  pub readonly quotes: Map<Series, Quote> = Map(),
  pub readonly rates: Map<Text, Rate> = Map(),  // by currency

  // The highest bid or the lowest ask. Of equal prices, it's the one that was quoted first.
  pub readonly best: Offer? = none,

  // No quote expires before this. It's early if the quote that set it has been replaced.
  pub readonly next_expiry: Moment? = none,

  // The currency of each quote that can't be compared, for want of a rate.
  unpriced: Map<Series, Text> = Map(),
}
  claim every series, quote in @quotes {
    series == quote.series() and quote.at <= @now < quote.expires
  }
  claim every _, quote in @quotes { @next_expiry is some(next) and next <= quote.expires }
  claim if @next_expiry is some(next) { @now < next }
  claim every _, rate in @rates { rate.at <= @now }
  claim is_best(@best, @side, @quotes, @rates)
  claim every series: Series {
    @unpriced.get(series) == missing_rate(@quotes.get(series), @rates)
  }

// The offer is one of the quotes at its currency's rate, and no quote that has a price beats it
// or wins a tie with it.
pub spec fn is_best(
  best: Offer?,
  side: Side,
  quotes: Map<Series, Quote>,
  rates: Map<Text, Rate>,
) -> Bool {
  (if best is some(offer) {
    quotes.get(offer.quote.series()) == offer.quote and offer.is_priced_by(rates)
  }) and every _, quote in quotes { holds_off(best, side, quote, rates) }
}

pub spec fn Offer.is_priced_by(self, rates: Map<Text, Rate>) -> Bool {
  @rate == rates.get(@quote.terms.currency)
    and market.exact_price(@quote.terms, @rate) == @per_gram.exact()
}

pub spec fn holds_off(best: Offer?, side: Side, quote: Quote, rates: Map<Text, Rate>) -> Bool {
  if market.exact_price(quote.terms, rates.get(quote.terms.currency)) is some(price) {
    best is some(offer)
      and not side.prefers(price, offer.per_gram.exact())
      and (side.prefers(offer.per_gram.exact(), price) or not quote.wins_tie(offer.quote))
  }
}

spec fn missing_rate(standing: Quote?, rates: Map<Text, Rate>) -> Text? {
  quote = standing else return none
  currency = quote.terms.currency
  if currency == dirham or rates.has(currency) { none } else { currency }
}

pub spec fn Book.price(self) -> Ratio? {
  if @best is some(offer) { offer.per_gram.exact() } else { none }
}

// A quote in this currency stands, but can't be compared for want of a rate.
pub spec fn Book.lacks_rate(self, currency: Text) -> Bool {
  any _, quote in @quotes { missing_rate(quote, @rates) == currency }
}

pub spec fn Book.is_like(self, other: Book) -> Bool {
  @price() == other.price()
    and every currency: Text { @lacks_rate(currency) == other.lacks_rate(currency) }
}

// It makes no difference in which order the quotes and rates came, or what other rates it has.
pub proof fn contents_decide(one: Book, other: Book) {
  require one.side == other.side
  require every series: Series { one.quotes.get(series) == other.quotes.get(series) }
  require every _, quote in one.quotes {
    currency = quote.terms.currency
    currency == dirham or one.rates.get(currency) == other.rates.get(currency)
  }

  claim one.is_like(other)
}

pub fn Book.new(side: Side, now: Moment) -> Book { Book { side, now } }

pub fn Book.withdraw(edit self, series: Series) {
  claim @side == old @side and @now == old @now and identical(@rates, old @rates)
  claim every other: Series {
    @quotes.get(other) == if other == series { none } else { (old @quotes).get(other) }
  }

  _ = @quotes.swap_remove(series)
  _ = @unpriced.swap_remove(series)
  if @best is some(best) and best.quote.series() == series {
    @best = find_best(@side, @quotes, @rates)
  }
}

// The quote replaces the last of its series, even if it has itself already expired.
pub fn Book.add_quote(edit self, quote: Quote) {
  require quote.at <= @now
  claim @side == old @side and @now == old @now and identical(@rates, old @rates)
  claim every series: Series {
    @quotes.get(series)
      == if series != quote.series() {
        (old @quotes).get(series)
      } else if quote.expires > @now {
        some(quote)
      } else {
        none
      }
  }

  series = quote.series()
  @withdraw(series)
  if quote.expires <= @now { return }
  @quotes[series] = quote
  @next_expiry = min(@next_expiry else quote.expires, quote.expires)
  if not consider(edit @best, @side, quote, @rates) { @unpriced[series] = quote.terms.currency }
}

pub fn Book.add_rate(edit self, rate: Rate) {
  require rate.at <= @now
  claim @side == old @side and @now == old @now and identical(@quotes, old @quotes)
  claim every currency: Text {
    @rates.get(currency)
      == if currency == rate.currency { some(rate) } else { (old @rates).get(currency) }
  }

  @rates[rate.currency] = rate
  @unpriced.retain((_, currency) => currency != rate.currency)
  if @quotes.any((_, quote) => quote.terms.currency == rate.currency) {
    @best = find_best(@side, @quotes, @rates)
  }
}

pub fn Book.advance(edit self, to: Moment) {
  require to >= @now
  claim @side == old @side and @now == to and identical(@rates, old @rates)
  claim every series: Series {
    @quotes.get(series)
      == if (old @quotes).get(series) is some(quote) and quote.expires > to {
        some(quote)
      } else {
        none
      }
  }

  @now = to
  if to < (@next_expiry else return) { return }
  @quotes.retain((_, quote) => quote.expires > to)
  @unpriced.retain((series, _) => @quotes.has(series))
  @next_expiry = @quotes.map((_, quote) => quote.expires).min()
  if @best is some(best) and best.quote.expires <= to { @best = find_best(@side, @quotes, @rates) }
}

// The currencies of the quotes that stand, but can't be compared for want of a rate.
pub fn Book.missing_rates(self) -> List<Text> {
  claim every currency: Text { result.has(currency) == @lacks_rate(currency) }

  var currencies = List<Text>()
  for _, currency in @unpriced {
    invariant every found in currencies { @lacks_rate(found) }

    currencies.push_unique(currency)
  }

  currencies.sorted()
}

fn find_best(side: Side, quotes: Map<Series, Quote>, rates: Map<Text, Rate>) -> Offer? {
  proved require every series, quote in quotes { series == quote.series() }
  claim is_best(result, side, quotes, rates)

  var best: Offer? = none
  for _, quote in quotes {
    invariant if best is some(offer) {
      quotes.get(offer.quote.series()) == offer.quote and offer.is_priced_by(rates)
    }

    invariant every series, seen in quotes {
      _rest.has(series) or holds_off(best, side, seen, rates)
    }

    _ = consider(edit best, side, quote, rates)
  }

  best
}

// Makes the quote the best offer if it beats the one so far. Returns false if it has no rate.
fn consider(edit best: Offer?, side: Side, quote: Quote, rates: Map<Text, Rate>) -> Bool {
  claim result == (missing_rate(quote, rates) is none)
  claim best == old best
    or (best is some(offer) and offer.quote == quote and offer.is_priced_by(rates))
  claim holds_off(best, side, quote, rates)
  claim every other: Quote {
    if holds_off(old best, side, other, rates) { holds_off(best, side, other, rates) }
  }

  rate = rates.get(quote.terms.currency)
  per_gram = market.convert(quote.terms, rate) else return false
  if best is some(leader) {
    order = side.compare(per_gram, leader.per_gram)
    if order < 0 or (order == 0 and not quote.comes_before(leader.quote)) { return true }
  }

  best = Offer { quote, rate, per_gram }
  true
}
