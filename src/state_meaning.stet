// The terms in which claims speak of the stored rows. None of this runs.
part of state

// What a stored row means, to a claim. These don't call `QuoteRow.quote` or `RateRow.rate`, so that
// a slip in one of those fails a proof.
pub spec fn State.stored_quote(self, key: QuoteKey) -> Quote? {
  row = @quotes.row(key) else return none
  (_, dealer, product, at, _) = key
  Quote { dealer, product, terms: row.terms, at, expires: row.expires, receipt: row.receipt }
}

pub spec fn State.stored_rate(self, key: RateKey) -> Rate? {
  row = @rates.row(key) else return none
  (currency, at, _) = key
  Rate { currency, aed_per_unit: row.aed_per_unit, at, receipt: row.receipt }
}

// The stored quote had been made by `moment`, and nothing had replaced it. It may have expired or
// been struck, and a struck quote replaces others as any does.
pub spec fn State.is_last_quote(self, key: QuoteKey, moment: Moment) -> Bool {
  @quotes.row(key) is not none and quote_time(key) <= moment and every other: QuoteKey {
    is_rival = series_of(other) == series_of(key)
    if is_rival and @quotes.row(other) is not none and quote_time(other) <= moment {
      place_of(other) <= place_of(key)
    }
  }
}

pub spec fn State.is_struck(self, key: QuoteKey) -> Bool { @strikes.row(key) is not none }

pub spec fn State.is_last_rate(self, key: RateKey, moment: Moment) -> Bool {
  @rates.row(key) is not none and rate_time(key) <= moment and every other: RateKey {
    if currency_of(other) == currency_of(key)
        and @rates.row(other) is not none
        and rate_time(other) <= moment {
      (rate_time(other), rate_number(other)) <= (rate_time(key), rate_number(key))
    }
  }
}

// The quote is stored, and its series is listed for all the time in which it could stand.
pub spec fn State.lists(self, key: QuoteKey) -> Bool {
  @quotes.row(key) is some(row)
    and @series.row(series_of(key)) is some(span)
    and span.covers(place_of(key), if @is_struck(key) { quote_time(key) } else { row.expires })
    and @has_last_quote(series_of(key))
}

// If the series' span names a last quote, that's stored.
pub spec fn State.has_last_quote(self, series: SeriesKey) -> Bool {
  if @series.row(series)?.last is some(last) { @quotes.row(quote_key(series, last)) is not none }
}

// Every row can be found through the lists, and has a lower number than the next row will. No quote
// expires before its timestamp, and every strike is of a stored quote.
pub spec fn State.is_valid(self) -> Bool {
  (every key: QuoteKey {
    if @quotes.row(key) is some(row) {
      @lists(key) and quote_time(key) <= row.expires and quote_number(key) <= @last_number
    }
  })
    and (every series: SeriesKey { @has_last_quote(series) })
    and (every key: QuoteKey {
      if @strikes.row(key) is some(strike) {
        @quotes.row(key) is not none and strike.number < @strikes.size()
      }
    })
    and every key: RateKey {
      if @rates.row(key) is not none {
        @currencies.row(currency_of(key)) is not none and rate_number(key) <= @last_number
      }
    }
}

pub proof fn new_state_is_valid() { claim State {}.is_valid() }

// Every row of `before` is still here, and each new rate's currency is listed.
pub spec fn State.extends(self, before: State) -> Bool {
  identical(@trades, before.trades)
    and identical(@voids, before.voids)
    and identical(@signoffs, before.signoffs)
    and identical(@strikes, before.strikes)
    and (every key: SeriesKey {
      if before.series.row(key) is some(was) {
        @series.row(key) is some(span) and span.follows(was)
      }
    })
    and (every key: Text {
      before.currencies.row(key) is none or @currencies.row(key) is not none
    })
    and (every key: QuoteKey {
      @quotes.row(key) == before.quotes.row(key) or before.quotes.row(key) is none
    })
    and every key: RateKey {
      @rates.row(key) == before.rates.row(key)
        or (before.rates.row(key) is none and @currencies.row(currency_of(key)) is not none)
    }
}

pub spec fn State.adds_only_signoffs(self, before: State) -> Bool {
  identical(self, State { ..before, signoffs: @signoffs }) and every key: SignoffKey {
    before.signoffs.row(key) is none or identical(@signoffs.row(key), before.signoffs.row(key))
  }
}

pub spec fn key_of(side: Side, quote: Quote, number: Int) -> QuoteKey {
  (side.name, quote.dealer, quote.product, quote.at, number)
}
