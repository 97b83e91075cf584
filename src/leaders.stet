// A leader is the best quote in one currency. A currency's quotes rank the same at any rate, so a
// book's best offer is always one of its leaders, however the rates move.
import ./fraction { Fraction, Ratio }
import ./gold { Terms }
import ./market { Quote, Slot, Side }
import ./money { ExchangeRate }

// `per_gram` is in the quote's own currency.
pub data Leader { quote: Quote, per_gram: Fraction }

// A leader is only looked for once it's needed. Where a currency's prices are equal or keep
// worsening, each quote that's replaced is its leader, and yet none of them may be the best.
pub type Leaders {
  // Each that has a quote, and maybe some that no longer do.
  pub readonly currencies: Set<Text> = Set(),

  pub readonly known: Map<Text, Leader> = Map(),  // by currency
}

pub fn Leaders.new() -> Leaders { Leaders {} }

// At this rate, `other` doesn't beat `quote` or win a tie with it.
pub spec fn leads(side: Side, quote: Quote, other: Quote, rate: ExchangeRate) -> Bool {
  (price, other_price) = (quote.terms.exact_per_gram(rate), other.terms.exact_per_gram(rate))
  not side.prefers(other_price, price)
    and (side.prefers(price, other_price) or not other.wins_tie(quote))
}

pub proof fn leads_at_any_rate(side: Side, quote: Quote, other: Quote, rate: ExchangeRate) {
  claim leads(side, quote, other, rate) == leads(side, quote, other, 1)

  rate_keeps_order(quote.terms, other.terms, rate)
  rate_keeps_order(other.terms, quote.terms, rate)
}

proof fn rate_keeps_order(one: Terms, other: Terms, rate: ExchangeRate) {
  claim one.exact_per_gram(rate).is_below(other.exact_per_gram(rate))
    == one.exact_per_gram(1).is_below(other.exact_per_gram(1))

  (low, high) = (one.exact_per_gram(rate), other.exact_per_gram(rate))
  scaling_keeps_order(one.exact_per_gram(1), other.exact_per_gram(1), low, high, rate.units)
}

proof fn scaling_keeps_order(
  one: Ratio,
  other: Ratio,
  scaled: Ratio,
  other_scaled: Ratio,
  units: Int,
) {
  require units > 0 and scaled.bottom == one.bottom and other_scaled.bottom == other.bottom
  require scaled.top * 1_000_000_000_000 == one.top * units
  require other_scaled.top * 1_000_000_000_000 == other.top * units
  claim scaled.is_below(other_scaled) == one.is_below(other)
}

pub spec fn Leader.is_among(self, quotes: Map<Slot, Quote>, currency: Text) -> Bool {
  quotes.get(@quote.slot()) == @quote and @quote.terms.currency == currency and @is_priced()
}

spec fn Leader.is_priced(self) -> Bool { @per_gram.exact() == @quote.terms.exact_per_gram(1) }

// Each known leader is the best of its currency's quotes, and no currency is left out.
pub spec fn Leaders.fit(self, side: Side, quotes: Map<Slot, Quote>) -> Bool {
  (every currency, leader in @known { leader.is_among(quotes, currency) })
    and every slot, quote in quotes {
      slot == quote.slot()
        and @currencies.has(quote.terms.currency)
        and if @known.get(quote.terms.currency) is some(leader) {
          leads(side, leader.quote, quote, 1)
        }
    }
}

// It's `was` or `quote`, and it leads that quote and all that `was` led.
pub spec fn Leader.takes_in(self, side: Side, was: Leader, quote: Quote) -> Bool {
  (self == was or (@quote == quote and @is_priced()))
    and leads(side, @quote, quote, 1)
    and every other: Quote {
      if leads(side, was.quote, other, 1) { leads(side, @quote, other, 1) }
    }
}

pub fn Leaders.add(edit self, side: Side, quote: Quote) {
  proved require every _, leader in @known { leader.is_priced() }
  claim every currency: Text {
    @currencies.has(currency)
      == ((old @currencies).has(currency) or currency == quote.terms.currency)
  }

  claim every currency: Text {
    if currency == quote.terms.currency and (old @known).get(currency) is some(was) {
      @known.get(currency) is some(leader) and leader.takes_in(side, was, quote)
    } else {
      @known.get(currency) == (old @known).get(currency)
    }
  }

  if not @currencies.has(quote.terms.currency) { _ = @currencies.add(quote.terms.currency) }
  leader = @known.get(quote.terms.currency) else return
  if successor(side, leader, quote) is some(next) { @known[quote.terms.currency] = next }
}

pub fn Leaders.withdraw(edit self, quote: Quote) {
  if @known.get(quote.terms.currency)?.quote == quote {
    _ = @known.swap_remove(quote.terms.currency)
  }
}

pub fn Leaders.advance(edit self, to: Moment) {
  claim identical(@currencies, old @currencies)
  claim every currency: Text {
    @known.get(currency)
      == if (old @known).get(currency) is some(leader) and leader.quote.expires > to {
        some(leader)
      } else {
        none
      }
  }

  @known.retain((_, leader) => leader.quote.expires > to)
}

// Makes the currency's leader known, if it has any quotes.
pub fn Leaders.find(edit self, side: Side, quotes: Map<Slot, Quote>, currency: Text) {
  proved require @fit(side, quotes)
  claim @fit(side, quotes)
  claim every _, quote in quotes { quote.terms.currency != currency or @known.has(currency) }

  if @known.has(currency) or not @currencies.has(currency) { return }
  var found: Leader? = none
  for _, quote in quotes {
    invariant if found is some(leader) { leader.is_among(quotes, currency) }
    invariant every slot, seen in quotes {
      _rest.has(slot)
        or seen.terms.currency != currency
        or (found is some(leader) and leads(side, leader.quote, seen, 1))
    }

    if quote.terms.currency != currency { continue }
    if found is some(leader) {
      if successor(side, leader, quote) is some(next) { found = next }
    } else {
      found = Leader { quote, per_gram: quote.terms.per_gram(1) }
    }
  }

  if found is some(leader) {
    @known[currency] = leader
  } else {
    _ = @currencies.swap_remove(currency)
  }
}

// The quote as its currency's leader, if it beats this one.
fn successor(side: Side, leader: Leader, quote: Quote) -> Leader? {
  proved require leader.is_priced()
  claim (result else leader).takes_in(side, leader, quote)

  per_gram = quote.terms.per_gram(1)
  if not side.ranks_first(quote, per_gram, leader.quote, leader.per_gram) { return none }
  Leader { quote, per_gram }
}
