// The stored data, and the rules that every change follows. Quotes, rates, trades, voids,
// sign-offs and strikes are only ever added.
import server/saved_state { Tx }
import server/store { InMemory, OnDisk, Table }
import ./access
import ./gold { Terms }
import ./keys {
  Place, QuoteKey, RateKey, SeriesKey, currency_of, place_of, quote_key, quote_number, quote_time,
  rate_number, rate_time, series_of, side_of,
}
import ./market { Quote, Rate, Receipt, Side, Trade, Void }
import ./money { ExchangeRate }
import ./signoffs { Signoff, SignoffKey }
import ./spans { Span }

// A side's name, and the length and the end of a series' span.
pub type EndKey = (Text, Text, Moment)
pub data SeriesIndexes { end: store.Index<EndKey> }

pub SeriesIndexes is store.Indexes<SeriesKey, Span> {
  fn add_keys(edit self, key: SeriesKey, span: Span) {
    (side, _, _) = key
    @end.add((side, span.length().name, span.until))
  }
}

pub data QuoteRow { terms: Terms, expires: Moment, receipt: Receipt }

pub fn QuoteRow.quote(self, key: QuoteKey) -> Quote {
  (_, dealer, product, at, _) = key
  Quote { dealer, product, terms: @terms, at, expires: @expires, receipt: @receipt }
}

pub data QuoteIndexes { time: store.Index<(Text, Moment)> }  // by side and timestamp

pub QuoteIndexes is store.Indexes<QuoteKey, QuoteRow> {
  fn add_keys(edit self, key: QuoteKey, _row: QuoteRow) {
    @time.add((side_of(key), quote_time(key)))
  }
}

pub data RateRow { aed_per_unit: ExchangeRate, receipt: Receipt }

pub fn RateRow.rate(self, key: RateKey) -> Rate {
  (currency, at, _) = key
  Rate { currency, aed_per_unit: @aed_per_unit, at, receipt: @receipt }
}

pub data RateIndexes { time: store.Index<Moment> }

pub RateIndexes is store.Indexes<RateKey, RateRow> {
  fn add_keys(edit self, key: RateKey, _row: RateRow) { @time.add(rate_time(key)) }
}

pub data TradeIndexes { time: store.Index<Moment> }

pub TradeIndexes is store.Indexes<Text, Trade> {
  fn add_keys(edit self, _reference: Text, trade: Trade) { @time.add(trade.at) }
}

// A supervisor's word that a quote shouldn't count. `number` is how many were struck before it.
pub data Strike { number: Int, reason: Text, receipt: Receipt }
pub data StrikeIndexes { time: store.Index<Moment> }  // by the quote's timestamp

pub StrikeIndexes is store.Indexes<QuoteKey, Strike> {
  fn add_keys(edit self, key: QuoteKey, _strike: Strike) { @time.add(quote_time(key)) }
}

pub data Listed {}

pub type State {
  pub readonly quotes: Table<QuoteKey, QuoteRow, OnDisk, QuoteIndexes> = Table(),
  pub readonly rates: Table<RateKey, RateRow, OnDisk, RateIndexes> = Table(),
  pub trades: Table<Text, Trade, OnDisk, TradeIndexes> = Table(),  // by reference
  pub voids: Table<Text, Void, OnDisk> = Table(),                  // by the trade's reference
  pub signoffs: Table<SignoffKey, Signoff, OnDisk> = Table(),

  // By the quote's key. They're in memory, since they're few and a history looks up every quote.
  pub readonly strikes: Table<QuoteKey, Strike, InMemory, StrikeIndexes> = Table(),

  // Every series that has a quote, and every currency that has a rate.
  pub readonly series: Table<SeriesKey, Span, InMemory, SeriesIndexes> = Table(),
  pub readonly currencies: Table<Text, Listed> = Table(),

  // Rows are numbered as they arrive, which settles the order of two with the same timestamp.
  pub readonly last_number: Int = 0,
}

pub State is store.Tables

pub fn State.new() -> State { State {} }

pub const database = saved_state.Database<State>.new()

pub fn receipt(tx: Tx) -> Receipt { Receipt { sender: tx.user_id, at: tx.now } }

// What a stored row means, to a claim. These don't call `QuoteRow.quote` or `RateRow.rate`, so that
// a slip in one of those fails a proof.
pub spec fn State.stored_quote(self, key: QuoteKey) -> Quote? {
  row = @quotes.row(key) else return none
  (_, dealer, product, at, _) = key
  Quote { dealer, product, terms: row.terms, at, expires: row.expires, receipt: row.receipt }
}

pub spec fn State.stored_rate(self, key: RateKey) -> Rate? {
  row = @rates.row(key) else return none
  (currency, at, _) = key
  Rate { currency, aed_per_unit: row.aed_per_unit, at, receipt: row.receipt }
}

// The stored quote had been made by `moment`, and nothing had replaced it. It may have expired or
// been struck, and a struck quote replaces others as any does.
pub spec fn State.is_last_quote(self, key: QuoteKey, moment: Moment) -> Bool {
  @quotes.row(key) is not none and quote_time(key) <= moment and every other: QuoteKey {
    is_rival = series_of(other) == series_of(key)
    if is_rival and @quotes.row(other) is not none and quote_time(other) <= moment {
      place_of(other) <= place_of(key)
    }
  }
}

pub spec fn State.is_struck(self, key: QuoteKey) -> Bool { @strikes.row(key) is not none }

pub spec fn State.is_last_rate(self, key: RateKey, moment: Moment) -> Bool {
  @rates.row(key) is not none and rate_time(key) <= moment and every other: RateKey {
    if currency_of(other) == currency_of(key)
        and @rates.row(other) is not none
        and rate_time(other) <= moment {
      (rate_time(other), rate_number(other)) <= (rate_time(key), rate_number(key))
    }
  }
}

// The quote is stored, and its series is listed for all the time in which it could stand.
pub spec fn State.lists(self, key: QuoteKey) -> Bool {
  @quotes.row(key) is some(row)
    and @series.row(series_of(key)) is some(span)
    and span.covers(place_of(key), if @is_struck(key) { quote_time(key) } else { row.expires })
    and @has_last_quote(series_of(key))
}

// If the series' span names a last quote, that's stored.
pub spec fn State.has_last_quote(self, series: SeriesKey) -> Bool {
  if @series.row(series)?.last is some(last) { @quotes.row(quote_key(series, last)) is not none }
}

// Every row can be found through the lists, and has a lower number than the next row will. No quote
// expires before its timestamp, and every strike is of a stored quote.
pub spec fn State.is_valid(self) -> Bool {
  (every key: QuoteKey {
    if @quotes.row(key) is some(row) {
      @lists(key) and quote_time(key) <= row.expires and quote_number(key) <= @last_number
    }
  })
    and (every series: SeriesKey { @has_last_quote(series) })
    and (every key: QuoteKey {
      if @strikes.row(key) is some(strike) {
        @quotes.row(key) is not none and strike.number < @strikes.size()
      }
    })
    and every key: RateKey {
      if @rates.row(key) is not none {
        @currencies.row(currency_of(key)) is not none and rate_number(key) <= @last_number
      }
    }
}

pub proof fn new_state_is_valid() { claim State {}.is_valid() }

// Every row of `before` is still here, and each new rate's currency is listed.
pub spec fn State.extends(self, before: State) -> Bool {
  identical(@trades, before.trades)
    and identical(@voids, before.voids)
    and identical(@signoffs, before.signoffs)
    and identical(@strikes, before.strikes)
    and (every key: SeriesKey {
      if before.series.row(key) is some(was) {
        @series.row(key) is some(span) and span.follows(was)
      }
    })
    and (every key: Text {
      before.currencies.row(key) is none or @currencies.row(key) is not none
    })
    and (every key: QuoteKey {
      @quotes.row(key) == before.quotes.row(key) or before.quotes.row(key) is none
    })
    and every key: RateKey {
      @rates.row(key) == before.rates.row(key)
        or (before.rates.row(key) is none and @currencies.row(currency_of(key)) is not none)
    }
}

pub spec fn State.adds_only_signoffs(self, before: State) -> Bool {
  identical(self, State { ..before, signoffs: @signoffs }) and every key: SignoffKey {
    before.signoffs.row(key) is none or identical(@signoffs.row(key), before.signoffs.row(key))
  }
}

pub spec fn key_of(side: Side, quote: Quote, number: Int) -> QuoteKey {
  (side.name, quote.dealer, quote.product, quote.at, number)
}

pub fn State.add_quote(edit self, side: Side, quote: Quote) {
  require quote.at <= quote.expires
  claim @extends(old self) and @last_number == old @last_number + 1

  // It's saved as it was given, on its own side, and nothing else is.
  claim @stored_quote(key_of(side, quote, @last_number)) == quote
  claim @quotes.differs_only_at(old @quotes, key_of(side, quote, @last_number))
    and identical(@rates, old @rates)

  // It replaces any of its series that have the same timestamp, and no earlier strike applies to
  // it.
  claim if (old self).is_valid() {
    @is_valid()
      and @is_last_quote(key_of(side, quote, @last_number), quote.at)
      and not @is_struck(key_of(side, quote, @last_number))
  }

  @last_number += 1
  series: SeriesKey = (side.name, quote.dealer, quote.product)
  place: Place = (quote.at, @last_number)
  span = @series.get(series) else Span.of(place, quote.expires)
  @series.put(series, span.with_quote(place, quote.expires))
  @quotes.insert(quote_key(series, place), QuoteRow {
    terms: quote.terms,
    expires: quote.expires,
    receipt: quote.receipt,
  })
}

pub fn State.add_rate(edit self, rate: Rate) {
  claim @extends(old self) and @last_number == old @last_number + 1
  claim @stored_rate((rate.currency, rate.at, @last_number)) == rate
  claim @rates.differs_only_at(old @rates, (rate.currency, rate.at, @last_number))
    and identical(@quotes, old @quotes)
  claim if (old self).is_valid() {
    @is_valid() and @is_last_rate((rate.currency, rate.at, @last_number), rate.at)
  }

  if not @currencies.has(rate.currency) { @currencies.insert(rate.currency, Listed {}) }

  @last_number += 1
  key: RateKey = (rate.currency, rate.at, @last_number)
  @rates.insert(key, RateRow { aed_per_unit: rate.aed_per_unit, receipt: rate.receipt })
}

pub fn State.add_strike(edit self, key: QuoteKey, reason: Str, receipt: Receipt) {
  @strikes.insert(key, Strike { number: @strikes.size(), reason, receipt })
  if @series.get(series_of(key)) is some(span) and span.last == place_of(key) {
    @series.put(series_of(key), Span { ..span, until: quote_time(key) })
  }
}

// Tells the series' span which of its quotes is the last.
pub fn State.find_last_quote(edit self, series: SeriesKey) {
  claim @extends(old self) and if (old self).is_valid() { @is_valid() }

  span = @series.get(series) else return
  if span.last is not none { return }
  (key, row) = @quotes.all().under(series).reversed().limit(1).to_list().first() else return
  @series.put(series, Span { ..span, until: @end_of(key, row), last: place_of(key) })
}

// When the quote stops standing, unless it's replaced first. One that's struck never stands.
fn State.end_of(self, key: QuoteKey, row: QuoteRow) -> Moment {
  if @strikes.has(key) { quote_time(key) } else { row.expires }
}

fn State.is_listed(self, key: QuoteKey, row: QuoteRow) -> Bool {
  @series.get(series_of(key)) is some(span) and span.covers(place_of(key), @end_of(key, row))
}

pub State is saved_state.Stored {
  fn rules(before: State, after: State, edit tx: Tx) {
    State { quotes, rates, trades, voids, signoffs, strikes, series, currencies, last_number: _ } =
      after

    only_added = quotes.all_old_rows(before.quotes, _ => false)
      and rates.all_old_rows(before.rates, _ => false)
      and trades.all_old_rows(before.trades, _ => false)
      and voids.all_old_rows(before.voids, _ => false)
      and signoffs.all_old_rows(before.signoffs, _ => false)
      and strikes.all_old_rows(before.strikes, _ => false)
      and series.all_changes(before.series, (_, was, span) => {
        earlier = was else return true
        span is some(later) and later.follows(earlier)
      })
      and currencies.all_old_rows(before.currencies, _ => false)
    kept_only_added = tx.keeps_rule("nothing that was accepted is altered or removed", only_added)
    proved require kept_only_added

    // A search for the best price goes through these lists, and would miss any other row.
    listed = quotes.all_changes(before.quotes, (key, _, row) => {
      after.is_listed(key, row else return true)
    })
      and series.all_changes(before.series, (name, _, span) => {
        key = quote_key(name, span?.last else return true)
        quotes.get(key) is some(row) and after.is_listed(key, row)
      })
      and rates.all_changes(before.rates, (key, _, _) => currencies.has(currency_of(key)))

    tx.guard_rule("every series and currency is listed", listed)

    is_feed = tx.role == access.feed_role
    by_feed = quotes.all_changes(before.quotes, (_, _, _) => is_feed)
      and rates.all_changes(before.rates, (_, _, _) => is_feed)
    tx.guard_rule("only a feed posts quotes and rates", by_feed)

    is_clerk = tx.role == access.clerk_role
    by_clerk = trades.all_changes(before.trades, (_, _, _) => is_clerk)
      and voids.all_changes(before.voids, (_, _, _) => is_clerk)
    tx.guard_rule("only a clerk records or voids trades", by_clerk)

    is_supervisor = tx.role == access.supervisor_role
    by_supervisor = signoffs.all_changes(before.signoffs, (_, _, _) => is_supervisor)
      and strikes.all_changes(before.strikes, (_, _, _) => is_supervisor)
    tx.guard_rule("only a supervisor signs a day off or strikes a quote", by_supervisor)

    if not tx.skips_proof {
      proved require if before.is_valid() { after.is_valid() }
      proved require if before.is_valid() { listed }
    }
  }
}
