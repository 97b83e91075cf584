// The quotes that stand on one side at one moment, and the best of them. A Book only moves forward
// in time, and is told of quotes and rates in the order of their timestamps.
//
// A history passes every quote through a Book, so it keeps its best offer up to date. When that
// offer goes or its rate changes, it looks at just the best quote in each currency.
import ./fraction { Fraction, Ratio }
import ./leaders { Leaders, leads, leads_at_any_rate }
import ./market { Quote, Rate, Slot, Side }
import ./money { dirham }

// A quote with its price in dirhams per gram of pure gold. One in dirhams has no rate.
pub data Offer { quote: Quote, rate: Rate?, per_gram: Fraction }

pub type Book {
  pub readonly side: Side,
  pub readonly now: Moment,
  pub readonly quotes: Map<Slot, Quote> = Map(),
  pub readonly rates: Map<Text, Rate> = Map(),  // by currency

  // The highest bid or the lowest ask. Of equal prices, it's the one that was quoted first.
  pub readonly best: Offer? = none,

  // No quote expires before this. It's early if the quote that set it has been replaced.
  pub readonly next_expiry: Moment? = none,

  leaders: Leaders = Leaders(),

  // The currencies of the quotes that can't be compared, for want of a rate.
  unpriced: Set<Text> = Set(),
}
  claim every slot, quote in @quotes { slot == quote.slot() and quote.at <= @now < quote.expires }
  claim every _, quote in @quotes { @next_expiry is some(next) and next <= quote.expires }
  claim if @next_expiry is some(next) { @now < next }
  claim every _, rate in @rates { rate.at <= @now }
  claim is_best(@best, @side, @quotes, @rates)
  claim @leaders.fit(@side, @quotes)
  claim every currency: Text {
    @unpriced.has(currency) == any _, quote in @quotes { missing_rate(quote, @rates) == currency }
  }

// The offer is one of the quotes at its currency's rate, and no quote that has a price beats it
// or wins a tie with it.
pub spec fn is_best(
  best: Offer?,
  side: Side,
  quotes: Map<Slot, Quote>,
  rates: Map<Text, Rate>,
) -> Bool {
  is_among(best, quotes, rates) and every _, quote in quotes { holds_off(best, side, quote, rates) }
}

pub spec fn is_among(best: Offer?, quotes: Map<Slot, Quote>, rates: Map<Text, Rate>) -> Bool {
  if best is some(offer) {
    quotes.get(offer.quote.slot()) == offer.quote and offer.is_priced_by(rates)
  }
}

pub spec fn Offer.is_priced_by(self, rates: Map<Text, Rate>) -> Bool {
  @rate == rates.get(@quote.terms.currency)
    and market.exact_price(@quote.terms, @rate) == @per_gram.exact()
}

pub spec fn holds_off(best: Offer?, side: Side, quote: Quote, rates: Map<Text, Rate>) -> Bool {
  if market.exact_price(quote.terms, rates.get(quote.terms.currency)) is some(price) {
    best is some(offer)
      and not side.prefers(price, offer.per_gram.exact())
      and (side.prefers(offer.per_gram.exact(), price) or not quote.wins_tie(offer.quote))
  }
}

spec fn missing_rate(standing: Quote?, rates: Map<Text, Rate>) -> Text? {
  quote = standing else return none
  currency = quote.terms.currency
  if currency == dirham or rates.has(currency) { none } else { currency }
}

pub spec fn Book.price(self) -> Ratio? {
  if @best is some(offer) { offer.per_gram.exact() } else { none }
}

// A quote in this currency stands, but can't be compared for want of a rate.
pub spec fn Book.lacks_rate(self, currency: Text) -> Bool {
  any _, quote in @quotes { missing_rate(quote, @rates) == currency }
}

pub spec fn Book.is_like(self, other: Book) -> Bool {
  @price() == other.price()
    and every currency: Text { @lacks_rate(currency) == other.lacks_rate(currency) }
}

// It makes no difference in which order the quotes and rates came, or what other rates it has.
pub proof fn contents_decide(one: Book, other: Book) {
  require one.side == other.side
  require every slot: Slot { one.quotes.get(slot) == other.quotes.get(slot) }
  require every _, quote in one.quotes {
    currency = quote.terms.currency
    currency == dirham or one.rates.get(currency) == other.rates.get(currency)
  }

  claim one.is_like(other)

  prove every slot, quote in one.quotes {
    currency = quote.terms.currency
    other.quotes.get(slot) == quote
      and missing_rate(quote, one.rates) == missing_rate(quote, other.rates)
      and market.exact_price(quote.terms, one.rates.get(currency))
        == market.exact_price(quote.terms, other.rates.get(currency))
  }

  prove every slot, quote in other.quotes { one.quotes.get(slot) == quote }
  prove one.price() == other.price()
}

pub fn Book.new(side: Side, now: Moment) -> Book { Book { side, now } }

pub fn Book.withdraw(edit self, slot: Slot) {
  claim @side == old @side and @now == old @now and identical(@rates, old @rates)
  claim every other: Slot {
    @quotes.get(other) == if other == slot { none } else { (old @quotes).get(other) }
  }

  gone = @quotes.swap_remove(slot) else return
  @leaders.withdraw(gone)
  prove @leaders.fit(@side, @quotes)
  currency = gone.terms.currency
  if @unpriced.has(currency) and not has_currency(@quotes, currency) {
    _ = @unpriced.swap_remove(currency)
  }

  if @best is some(best) and best.quote.slot() == slot {
    @best = find_best(edit @leaders, @side, @quotes, @rates)
  }
}

// The quote replaces the one in its slot, even if it has itself already expired.
pub fn Book.add_quote(edit self, quote: Quote) {
  require quote.at <= @now
  claim @side == old @side and @now == old @now and identical(@rates, old @rates)
  claim every slot: Slot {
    @quotes.get(slot)
      == if slot != quote.slot() {
        (old @quotes).get(slot)
      } else if quote.expires > @now {
        some(quote)
      } else {
        none
      }
  }

  slot = quote.slot()
  @withdraw(slot)
  if quote.expires <= @now { return }
  prove every _, leader in @leaders.known { leader.quote.slot() != slot }
  @quotes[slot] = quote
  @next_expiry = min(@next_expiry else quote.expires, quote.expires)
  prove every currency, leader in @leaders.known { leader.is_among(@quotes, currency) }
  @leaders.add(@side, quote)
  if can_convert(quote.terms.currency, @rates) {
    consider(edit @best, @side, quote, @rates)
  } else {
    _ = @unpriced.add(quote.terms.currency)
  }
}

pub fn Book.add_rate(edit self, rate: Rate) {
  require rate.at <= @now
  claim @side == old @side and @now == old @now and identical(@quotes, old @quotes)
  claim every currency: Text {
    @rates.get(currency)
      == if currency == rate.currency { some(rate) } else { (old @rates).get(currency) }
  }

  @rates[rate.currency] = rate
  _ = @unpriced.swap_remove(rate.currency)
  if @best is some(best) and best.quote.terms.currency == rate.currency {
    @best = find_best(edit @leaders, @side, @quotes, @rates)
  } else {
    consider_currency(edit @best, edit @leaders, @side, @quotes, @rates, rate.currency)
  }
}

pub fn Book.advance(edit self, to: Moment) {
  require to >= @now
  claim @side == old @side and @now == to and identical(@rates, old @rates)
  claim every slot: Slot {
    @quotes.get(slot)
      == if (old @quotes).get(slot) is some(quote) and quote.expires > to {
        some(quote)
      } else {
        none
      }
  }

  @now = to
  if to < (@next_expiry else return) { return }
  @quotes.retain((_, quote) => quote.expires > to)
  @leaders.advance(to)
  prove every currency, leader in @leaders.known { leader.is_among(@quotes, currency) }
  prove @leaders.fit(@side, @quotes)
  @unpriced.retain(currency => has_currency(@quotes, currency))
  @next_expiry = @quotes.map((_, quote) => quote.expires).min()
  if @best is some(best) and best.quote.expires <= to {
    @best = find_best(edit @leaders, @side, @quotes, @rates)
  }
}

// The currencies of the quotes that stand, but can't be compared for want of a rate.
pub fn Book.missing_rates(self) -> List<Text> {
  claim every currency: Text { result.has(currency) == @lacks_rate(currency) }

  @unpriced.keys().sorted()
}

fn can_convert(currency: Str, rates: Map<Text, Rate>) -> Bool {
  claim every quote: Quote {
    if quote.terms.currency == currency { result == (missing_rate(quote, rates) is none) }
  }

  currency == dirham or rates.has(currency)
}

fn has_currency(quotes: Map<Slot, Quote>, currency: Str) -> Bool {
  quotes.any((_, quote) => quote.terms.currency == currency)
}

fn find_best(
  edit leaders: Leaders,
  side: Side,
  quotes: Map<Slot, Quote>,
  rates: Map<Text, Rate>,
) -> Offer? {
  proved require leaders.fit(side, quotes)
  claim leaders.fit(side, quotes) and is_best(result, side, quotes, rates)

  var best: Offer? = none
  currencies = leaders.currencies.keys()
  for done, currency in currencies {
    invariant every _, quote in quotes {
      currencies[done..].has(quote.terms.currency) or holds_off(best, side, quote, rates)
    }

    consider_currency(edit best, edit leaders, side, quotes, rates, currency)
  }

  best
}

// Considers all of the currency's quotes, by looking at just its leader.
fn consider_currency(
  edit best: Offer?,
  edit leaders: Leaders,
  side: Side,
  quotes: Map<Slot, Quote>,
  rates: Map<Text, Rate>,
  currency: Text,
) {
  proved require leaders.fit(side, quotes) and is_among(best, quotes, rates)
  claim leaders.fit(side, quotes) and is_among(best, quotes, rates)
  claim every _, quote in quotes {
    if quote.terms.currency == currency or holds_off(old best, side, quote, rates) {
      holds_off(best, side, quote, rates)
    }
  }

  if not can_convert(currency, rates) { return }
  leaders.find(side, quotes, currency)
  leader = leaders.known.get(currency) else return
  consider(edit best, side, leader.quote, rates)
  prove every _, quote in quotes {
    if quote.terms.currency == currency { holds_off(best, side, quote, rates) }
  } by {
    holds_off_follower(best, side, leader.quote, quote, rates)
  }
}

// An offer that holds off a currency's leader holds off all of its quotes.
proof fn holds_off_follower(
  best: Offer?,
  side: Side,
  leader: Quote,
  quote: Quote,
  rates: Map<Text, Rate>,
) {
  require leader.terms.currency == quote.terms.currency and leads(side, leader, quote, 1)
  require holds_off(best, side, leader, rates)
  claim holds_off(best, side, quote, rates)

  rate = market.exact_rate(quote.terms, rates.get(quote.terms.currency)) else return
  leads_at_any_rate(side, leader, quote, rate)
}

// Makes the quote the best offer, if it has a price and that beats the best so far.
fn consider(edit best: Offer?, side: Side, quote: Quote, rates: Map<Text, Rate>) {
  claim best == old best
    or (best is some(offer) and offer.quote == quote and offer.is_priced_by(rates))
  claim holds_off(best, side, quote, rates)
  claim every other: Quote {
    if holds_off(old best, side, other, rates) { holds_off(best, side, other, rates) }
  }

  rate = rates.get(quote.terms.currency)
  per_gram = market.convert(quote.terms, rate) else return
  if best is some(so_far) and not side.ranks_first(quote, per_gram, so_far.quote, so_far.per_gram) {
    return
  }

  best = Offer { quote, rate, per_gram }
}
