// Finds what stood at a moment. Nothing that's worked out is stored, so a quote or a rate that
// arrives late takes its place in the history by its timestamp.
import server/store { Prefix, SavedKey }
import ./book { Book }
import ./market { Quote, Rate, Side }
import ./state { QuoteKey, RateKey, SeriesKey, State }

// Whether the store's `through(last)` keeps the key. The two lemmas say what that means for ours.
spec fn reaches<K: SavedKey>(last: Prefix<K>, key: K) -> Bool {
  last.follows(key) or last.covers(key)
}

proof fn quotes_end_at(moment: Moment, key: QuoteKey) {
  claim reaches<QuoteKey>((key.0, key.1, key.2, moment), key) == (key.3 <= moment)

  own: Prefix<QuoteKey> = (key.0, key.1, key.2, moment)
  prove own.covers(key) == (key.3 == moment)
  prove own.follows(key) == (key.3 < moment)
}

proof fn rates_end_at(moment: Moment, key: RateKey) {
  claim reaches<RateKey>((key.0, moment), key) == (key.1 <= moment)
}

// The series' last quote up to and including `moment`, even if that has expired.
fn latest_quote(state: State, series: SeriesKey, moment: Moment) -> Quote? {
  claim if result is some(quote) {
    quote.series() == (series.1, series.2) and any key: QuoteKey {
      key.0 == series.0 and state.is_last_quote(key, moment) and state.stored_quote(key) == quote
    }
  }

  claim every key: QuoteKey {
    if (key.0, key.1, key.2) == series and state.is_last_quote(key, moment) {
      result == state.stored_quote(key)
    }
  }

  (side, dealer, product) = series
  rows = state.quotes.all().under(series).through((side, dealer, product, moment))
  spec last: Prefix<QuoteKey> = (side, dealer, product, moment)
  prove every key: QuoteKey {
    if (key.0, key.1, key.2) == series {
      (last.follows(key) or last.covers(key)) == (key.3 <= moment)
    }
  } by {
    quotes_end_at(moment, key)
  }

  (key, row) = try rows.reversed().limit(1).to_list().first()
  prove state.is_last_quote(key, moment) and state.stored_quote(key) == row.quote(key)
  row.quote(key)
}

// The currency's last rate up to and including `moment`.
fn latest_rate(state: State, currency: Str, moment: Moment) -> Rate? {
  claim if result is some(rate) {
    rate.currency == currency and any key: RateKey {
      state.is_last_rate(key, moment) and state.stored_rate(key) == rate
    }
  }

  claim every key: RateKey {
    if key.0 == currency and state.is_last_rate(key, moment) { result == state.stored_rate(key) }
  }

  rows = state.rates.all().under(currency).through((currency, moment))
  spec last: Prefix<RateKey> = (currency, moment)
  prove every key: RateKey {
    if key.0 == currency { (last.follows(key) or last.covers(key)) == (key.1 <= moment) }
  } by {
    rates_end_at(moment, key)
  }

  (key, row) = try rows.reversed().limit(1).to_list().first()
  prove state.is_last_rate(key, moment) and state.stored_rate(key) == row.rate(key)
  row.rate(key)
}

// The book has nothing but its side's last quotes, and the last rates.
pub spec fn has_only_latest(book: Book, state: State) -> Bool {
  (every _, quote in book.quotes {
    any key: QuoteKey {
      key.0 == book.side.name
        and state.is_last_quote(key, book.now)
        and state.stored_quote(key) == quote
    }
  })
    and every currency, rate in book.rates {
      rate.currency == currency and any key: RateKey {
        state.is_last_rate(key, book.now) and state.stored_rate(key) == rate
      }
    }
}

pub spec fn has_standing_quote(book: Book, state: State, key: QuoteKey) -> Bool {
  if key.0 == book.side.name
      and state.is_last_quote(key, book.now)
      and state.stored_quote(key) is some(quote)
      and book.now < quote.expires {
    book.quotes.get(quote.series()) == quote
  }
}

pub spec fn has_last_rate(book: Book, state: State, key: RateKey) -> Bool {
  if state.is_last_rate(key, book.now) { book.rates.get(key.0) == state.stored_rate(key) }
}

// The book misses nothing that's listed, and `State.rules` has every series and currency listed.
pub spec fn has_all_latest(book: Book, state: State) -> Bool {
  (every key: QuoteKey {
    if state.series.row((key.0, key.1, key.2)) is not none { has_standing_quote(book, state, key) }
  })
    and every key: RateKey {
      if state.currencies.row(key.0) is not none { has_last_rate(book, state, key) }
    }
}

// The book is what stood on this side, at some moment from `from` until just before `to`.
pub spec fn stood(book: Book, state: State, side: Side, from: Moment, to: Moment) -> Bool {
  book.side == side
    and from <= book.now < to
    and has_only_latest(book, state)
    and has_all_latest(book, state)
}

pub fn book_at(state: State, side: Side, moment: Moment) -> Book {
  claim result.side == side and result.now == moment
  claim has_only_latest(result, state)
  claim has_all_latest(result, state)

  var book = Book(side, moment)
  currencies = state.currencies.all().keys()
  for done, currency in currencies {
    invariant book.side == side and book.now == moment and has_only_latest(book, state)
    invariant every key: RateKey {
      if currencies[..done].has(key.0) { has_last_rate(book, state, key) }
    }

    if latest_rate(state, currency, moment) is some(rate) { book.add_rate(rate) }
  }

  spec rates = book.rates
  listed = state.series.all().under(side.name).keys()
  for done, series in listed {
    invariant book.side == side and book.now == moment and has_only_latest(book, state)
    invariant identical(book.rates, rates)
    invariant every key: QuoteKey {
      if listed[..done].has((key.0, key.1, key.2)) { has_standing_quote(book, state, key) }
    }

    if latest_quote(state, series, moment) is some(quote) { book.add_quote(quote) }
  }

  book
}
