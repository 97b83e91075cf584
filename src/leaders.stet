// The best quote in each currency. A currency's quotes rank the same at any rate, so no other quote
// can be the best of a book, however the rates move.
import ./fraction { Fraction, Ratio }
import ./gold { Terms }
import ./market { Quote, Series, Side }
import ./money { ExchangeRate }

// `per_gram` is in the quote's own currency.
pub data Leader { quote: Quote, per_gram: Fraction }

// By currency.
pub type Leaders = Map<Text, Leader>

// At this rate, `other` doesn't beat `quote` or win a tie with it.
pub spec fn leads(side: Side, quote: Quote, other: Quote, rate: ExchangeRate) -> Bool {
  (price, other_price) = (quote.terms.exact_per_gram(rate), other.terms.exact_per_gram(rate))
  not side.prefers(other_price, price)
    and (side.prefers(price, other_price) or not other.wins_tie(quote))
}

pub proof fn leads_at_any_rate(side: Side, quote: Quote, other: Quote, rate: ExchangeRate) {
  claim leads(side, quote, other, rate) == leads(side, quote, other, 1)

  rate_keeps_order(quote.terms, other.terms, rate)
  rate_keeps_order(other.terms, quote.terms, rate)
}

proof fn rate_keeps_order(one: Terms, other: Terms, rate: ExchangeRate) {
  claim one.exact_per_gram(rate).is_below(other.exact_per_gram(rate))
    == one.exact_per_gram(1).is_below(other.exact_per_gram(1))

  (low, high) = (one.exact_per_gram(rate), other.exact_per_gram(rate))
  scaling_keeps_order(one.exact_per_gram(1), other.exact_per_gram(1), low, high, rate.units)
}

proof fn scaling_keeps_order(
  one: Ratio,
  other: Ratio,
  scaled: Ratio,
  other_scaled: Ratio,
  units: Int,
) {
  require units > 0 and scaled.bottom == one.bottom and other_scaled.bottom == other.bottom
  require scaled.top * 1_000_000_000_000 == one.top * units
  require other_scaled.top * 1_000_000_000_000 == other.top * units
  claim scaled.is_below(other_scaled) == one.is_below(other)
}

spec fn Leader.is_among(self, quotes: Map<Series, Quote>, currency: Text) -> Bool {
  quotes.get(@quote.series()) == @quote and @quote.terms.currency == currency and @is_priced()
}

spec fn Leader.is_priced(self) -> Bool { @per_gram.exact() == @quote.terms.exact_per_gram(1) }

pub spec fn is_led(leaders: Leaders, side: Side, quote: Quote) -> Bool {
  leaders.get(quote.terms.currency) is some(leader) and leads(side, leader.quote, quote, 1)
}

// The currency has a leader just when it has quotes, and that's the best of them.
pub spec fn is_right_for(
  leaders: Leaders,
  side: Side,
  quotes: Map<Series, Quote>,
  currency: Text,
) -> Bool {
  (if leaders.get(currency) is some(leader) { leader.is_among(quotes, currency) })
    and every _, quote in quotes {
      if quote.terms.currency == currency { is_led(leaders, side, quote) }
    }
}

// Makes the quote its currency's leader if it beats the one so far, and returns whether it did.
pub fn challenge(edit leaders: Leaders, side: Side, quote: Quote) -> Bool {
  proved require if leaders.get(quote.terms.currency) is some(leader) { leader.is_priced() }
  claim every currency: Text {
    if result and currency == quote.terms.currency {
      leaders.get(currency) is some(leader) and leader.quote == quote and leader.is_priced()
    } else {
      leaders.get(currency) == (old leaders).get(currency)
    }
  }

  claim is_led(leaders, side, quote)
  claim every other: Quote {
    if is_led(old leaders, side, other) { is_led(leaders, side, other) }
  }

  per_gram = quote.terms.per_gram(1)
  if leaders.get(quote.terms.currency) is some(leader) {
    order = side.compare(per_gram, leader.per_gram)
    if order < 0 or (order == 0 and not quote.comes_before(leader.quote)) { return false }
  }

  leaders[quote.terms.currency] = Leader { quote, per_gram }
  true
}

// Finds the currency's leader afresh, as when the last one has gone.
pub fn choose(edit leaders: Leaders, side: Side, quotes: Map<Series, Quote>, currency: Text) {
  proved require every series, quote in quotes { series == quote.series() }
  claim is_right_for(leaders, side, quotes, currency)
  claim every other: Text {
    other == currency or leaders.get(other) == (old leaders).get(other)
  }

  spec first = leaders
  _ = leaders.swap_remove(currency)
  for _, quote in quotes {
    invariant every other: Text { other == currency or leaders.get(other) == first.get(other) }
    invariant if leaders.get(currency) is some(leader) { leader.is_among(quotes, currency) }
    invariant every series, seen in quotes {
      _rest.has(series) or seen.terms.currency != currency or is_led(leaders, side, seen)
    }

    if quote.terms.currency == currency { _ = challenge(edit leaders, side, quote) }
  }
}

// `quotes` has just lost those that expire by `now`.
pub fn replace_expired(edit leaders: Leaders, side: Side, quotes: Map<Series, Quote>, now: Moment) {
  proved require every series, quote in quotes { series == quote.series() }
  proved require every currency: Text {
    (leaders.get(currency) is some(leader) and leader.quote.expires <= now)
      or is_right_for(leaders, side, quotes, currency)
  }

  claim every currency: Text { is_right_for(leaders, side, quotes, currency) }
  claim every currency, _ in leaders { (old leaders).has(currency) }

  spec first = leaders
  currencies = leaders.keys()
  for done, currency in currencies {
    invariant every other, _ in leaders { first.has(other) }
    invariant every other: Text {
      is_right_for(leaders, side, quotes, other)
        or (currencies[done..].has(other)
          and leaders.get(other) is some(leader)
          and leader.quote.expires <= now)
    }

    if leaders.get(currency) is some(leader) and leader.quote.expires <= now {
      choose(edit leaders, side, quotes, currency)
    }
  }
}
