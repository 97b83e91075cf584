// Finds what stood at a moment. A best price is worked out afresh each time, so a quote or a rate
// that arrives late takes its place in the history by its timestamp. The stored spans only say
// which series are worth reading.
import server/store { Prefix, SavedKey }
import ./book { Book }
import ./keys {
  QuoteKey, RateKey, SeriesKey, currency_of, quote_time, rate_time, series_of, side_of,
}
import ./market { Quote, Rate, Side }
import ./money { dirham }
import ./spans { Length }
import ./state { EndKey, State }

// Whether the store's `through(last)` keeps the key. The lemmas say what that means for ours.
spec fn reaches<K: SavedKey>(last: Prefix<K>, key: K) -> Bool {
  last.follows(key) or last.covers(key)
}

proof fn quotes_end_at(moment: Moment, key: QuoteKey) {
  claim reaches<QuoteKey>(quotes_up_to(series_of(key), moment), key) == (quote_time(key) <= moment)

  own = quotes_up_to(series_of(key), moment)
  prove own.covers(key) == (quote_time(key) == moment)
  prove own.follows(key) == (quote_time(key) < moment)
}

spec fn quotes_up_to(series: SeriesKey, moment: Moment) -> Prefix<QuoteKey> {
  (side, dealer, product) = series
  (side, dealer, product, moment)
}

proof fn rates_end_at(moment: Moment, key: RateKey) {
  claim reaches<RateKey>((currency_of(key), moment), key) == (rate_time(key) <= moment)
}

proof fn spans_end_at(moment: Moment, side: Text, length: Text, end: Moment) {
  claim reaches<EndKey>((side, length, moment), (side, length, end)) == (end <= moment)

  own: Prefix<EndKey> = (side, length, moment)
  prove own.covers((side, length, end)) == (end == moment)
}

spec fn is_on(side: Side, series: SeriesKey) -> Bool {
  (side_name, _, _) = series
  side_name == side.name
}

// The series is on this side, had begun by `moment`, and its last quote hadn't ended.
spec fn is_in_use(state: State, series: SeriesKey, side: Side, moment: Moment) -> Bool {
  is_on(side, series) and state.series.row(series) is some(span) and span.has(moment)
}

spec fn has_length(state: State, series: SeriesKey, length: Length) -> Bool {
  state.series.row(series) is some(span) and span.length() == length
}

fn series_in_use(state: State, side: Side, moment: Moment) -> List<SeriesKey> {
  claim every series: SeriesKey { result.has(series) == is_in_use(state, series, side, moment) }

  var found = List<SeriesKey>()
  for done, length in Length.all {
    invariant every series: SeriesKey, shorter: Length {
      if Int(shorter) < done
          and has_length(state, series, shorter)
          and is_in_use(state, series, side, moment) {
        found.has(series)
      }
    }

    found.append(series_of_length(state, side, length, moment))
  }

  found
}

fn series_of_length(state: State, side: Side, length: Length, moment: Moment) -> List<SeriesKey> {
  claim every series in result { is_in_use(state, series, side, moment) }
  claim every series: SeriesKey {
    if is_in_use(state, series, side, moment) and has_length(state, series, length) {
      result.has(series)
    }
  }

  spec group: Prefix<EndKey> = (side.name, length.name)
  spec first: Prefix<EndKey> = (side.name, length.name, moment)
  spec last: Prefix<EndKey> = (side.name, length.name, moment + length.longest)
  prove every key: EndKey {
    (side_name, length_name, _) = key
    group.covers(key) == (side_name == side.name and length_name == length.name)
  }

  prove every end: Moment {
    key: EndKey = (side.name, length.name, end)
    (first.follows(key) or first.covers(key)) == (end <= moment)
      and (last.follows(key) or last.covers(key)) == (end <= moment + length.longest)
  } by {
    spans_end_at(moment, side.name, length.name, end)
    spans_end_at(moment + length.longest, side.name, length.name, end)
  }

  ending = state.series
    .all_by(it => it.end)
    .under((side.name, length.name))
    .after((side.name, length.name, moment))
    .through((side.name, length.name, moment + length.longest))
    .keys()
  prove every series in ending { is_on(side, series) }
  prove every series: SeriesKey {
    if is_in_use(state, series, side, moment) and has_length(state, series, length) {
      ending.has(series)
    }
  }

  ending.filter(series => state.series.get(series) is some(span) and span.has(moment))
}

// The series' last quote up to and including `moment`, even if that has expired or is struck.
pub fn latest_quote(state: State, series: SeriesKey, moment: Moment) -> (QuoteKey, Quote)? {
  claim if result is some((key, quote)) {
    series_of(key) == series
      and state.is_last_quote(key, moment)
      and state.stored_quote(key) == quote
  }

  claim every key: QuoteKey {
    if series_of(key) == series and state.is_last_quote(key, moment) {
      result is some((found, _)) and found == key
    }
  }

  (side, dealer, product) = series
  rows = state.quotes.all().under(series).through((side, dealer, product, moment))
  spec last: Prefix<QuoteKey> = (side, dealer, product, moment)
  prove every key: QuoteKey {
    if series_of(key) == series {
      (last.follows(key) or last.covers(key)) == (quote_time(key) <= moment)
    }
  } by {
    quotes_end_at(moment, key)
  }

  (key, row) = try rows.reversed().limit(1).to_list().first()
  prove state.is_last_quote(key, moment) and state.stored_quote(key) == row.quote(key)
  (key, row.quote(key))
}

// The currency's last rate up to and including `moment`.
fn latest_rate(state: State, currency: Str, moment: Moment) -> Rate? {
  claim if result is some(rate) {
    rate.currency == currency and any key: RateKey {
      state.is_last_rate(key, moment) and state.stored_rate(key) == rate
    }
  }

  claim every key: RateKey {
    if currency_of(key) == currency and state.is_last_rate(key, moment) {
      result == state.stored_rate(key)
    }
  }

  rows = state.rates.all().under(currency).through((currency, moment))
  spec last: Prefix<RateKey> = (currency, moment)
  prove every key: RateKey {
    if currency_of(key) == currency {
      (last.follows(key) or last.covers(key)) == (rate_time(key) <= moment)
    }
  } by {
    rates_end_at(moment, key)
  }

  (key, row) = try rows.reversed().limit(1).to_list().first()
  prove state.is_last_rate(key, moment) and state.stored_rate(key) == row.rate(key)
  row.rate(key)
}

// The book has nothing but its side's last quotes that aren't struck, and the last rates.
pub spec fn has_only_latest(book: Book, state: State) -> Bool {
  (every _, quote in book.quotes {
    any key: QuoteKey {
      side_of(key) == book.side.name
        and state.is_last_quote(key, book.now)
        and not state.is_struck(key)
        and state.stored_quote(key) == quote
    }
  })
    and every currency, rate in book.rates {
      rate.currency == currency and any key: RateKey {
        state.is_last_rate(key, book.now) and state.stored_rate(key) == rate
      }
    }
}

pub spec fn has_standing_quote(book: Book, state: State, key: QuoteKey) -> Bool {
  if side_of(key) == book.side.name
      and state.is_last_quote(key, book.now)
      and not state.is_struck(key)
      and state.stored_quote(key) is some(quote)
      and book.now < quote.expires {
    book.quotes.get(quote.slot()) == quote
  }
}

pub spec fn has_last_rate(book: Book, state: State, key: RateKey) -> Bool {
  if state.is_last_rate(key, book.now) {
    book.rates.get(currency_of(key)) == state.stored_rate(key)
  }
}

pub spec fn knows_rate(book: Book, state: State, currency: Text) -> Bool {
  every key: RateKey {
    if currency_of(key) == currency and state.currencies.row(currency_of(key)) is not none {
      has_last_rate(book, state, key)
    }
  }
}

pub spec fn knows_every_rate(book: Book, state: State) -> Bool {
  every key: RateKey {
    if state.currencies.row(currency_of(key)) is not none { has_last_rate(book, state, key) }
  }
}

// The book misses no quote that's listed, nor any listed rate that one of them needs. `State.rules`
// has every series and currency listed.
pub spec fn has_all_latest(book: Book, state: State) -> Bool {
  (every key: QuoteKey {
    if state.lists(key) { has_standing_quote(book, state, key) }
  })
    and every _, quote in book.quotes {
      quote.terms.currency == dirham or knows_rate(book, state, quote.terms.currency)
    }
}

// The book is what stood on this side, at some moment from `from` until just before `to`.
pub spec fn stood(book: Book, state: State, side: Side, from: Moment, to: Moment) -> Bool {
  book.side == side
    and from <= book.now < to
    and has_only_latest(book, state)
    and has_all_latest(book, state)
}

// It has only the rates that its quotes need, since a feed may post any number of others.
pub fn book_at(state: State, side: Side, moment: Moment) -> Book {
  claim result.side == side and result.now == moment
  claim has_only_latest(result, state)
  claim has_all_latest(result, state)

  var book = Book(side, moment)
  listed = series_in_use(state, side, moment)
  for done, series in listed {
    invariant book.side == side and book.now == moment and has_only_latest(book, state)
    invariant book.rates.is_empty()
    invariant every key: QuoteKey {
      if listed[..done].has(series_of(key)) { has_standing_quote(book, state, key) }
    }

    (key, quote) = latest_quote(state, series, moment) else continue
    if not state.strikes.has(key) { book.add_quote(quote) }
  }

  add_latest_rates(edit book, state, book.missing_rates())
  book
}

// Gives the book the rates that these currencies had at its moment.
pub fn add_latest_rates(edit book: Book, state: State, currencies: [Text]) {
  proved require has_only_latest(book, state)
  claim book.side == old book.side and book.now == old book.now
  claim identical(book.quotes, old book.quotes) and has_only_latest(book, state)
  claim every key: RateKey {
    if has_last_rate(old book, state, key)
        or (currencies.has(currency_of(key))
          and state.currencies.row(currency_of(key)) is not none) {
      has_last_rate(book, state, key)
    }
  }

  spec first = book
  for done, currency in currencies {
    invariant identical(book.quotes, first.quotes) and has_only_latest(book, state)
    invariant every key: RateKey {
      if has_last_rate(first, state, key)
          or (currencies[..done].has(currency_of(key))
            and state.currencies.row(currency_of(key)) is not none) {
        has_last_rate(book, state, key)
      }
    }

    if book.rates.has(currency) or not state.currencies.has(currency) { continue }
    if latest_rate(state, currency, book.now) is some(rate) { book.add_rate(rate) }
  }
}

// Counts every row that could bear on a price before `end`, without reading them. Rows are only
// ever added, so those prices stay the same for as long as this does.
pub fn rows_before(state: State, end: Moment) -> Int {
  quotes = Side.all.sum(side => {
    state.quotes.all_by(it => it.time).under(side.name).before((side.name, end)).count()
  })

  rates = state.rates.all_by(it => it.time).before(end).count()
  quotes + rates + state.strikes.all_by(it => it.time).before(end).count()
}
