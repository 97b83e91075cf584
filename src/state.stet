// The stored tables, and how a quote, a rate or a strike is added to them. Those, and trades, voids
// and sign-offs, are only ever added.
import server/rules
import server/saved_state { Tx }
import server/store { InMemory, OnDisk, Table }
import ./access
import ./gold { Terms }
import ./keys {
  Place, QuoteKey, RateKey, SeriesKey, currency_of, place_of, quote_key, quote_number, quote_time,
  rate_number, rate_time, series_of, side_of,
}
import ./market { Quote, Rate, Receipt, Side, Trade, Void }
import ./money { ExchangeRate }
import ./signoffs { Signoff, SignoffKey }
import ./spans { Span }

part state_meaning, state_rules, state_spans, state_upgrade

// A side's name, and the length and the end of a series' span.
pub type EndKey = (Text, Text, Moment)
pub data SeriesIndexes { end: store.Index<EndKey> }

pub SeriesIndexes is store.Indexes<SeriesKey, Span> {
  fn add_keys(edit self, key: SeriesKey, span: Span) {
    (side, _, _) = key
    @end.add((side, span.length().name, span.until))
  }
}

pub data QuoteRow { terms: Terms, expires: Moment, receipt: Receipt }

pub fn QuoteRow.quote(self, key: QuoteKey) -> Quote {
  (_, dealer, product, at, _) = key
  Quote { dealer, product, terms: @terms, at, expires: @expires, receipt: @receipt }
}

pub data QuoteIndexes { time: store.Index<(Text, Moment)> }  // by side and timestamp

pub QuoteIndexes is store.Indexes<QuoteKey, QuoteRow> {
  fn add_keys(edit self, key: QuoteKey, _row: QuoteRow) {
    @time.add((side_of(key), quote_time(key)))
  }
}

pub data RateRow { aed_per_unit: ExchangeRate, receipt: Receipt }

pub fn RateRow.rate(self, key: RateKey) -> Rate {
  (currency, at, _) = key
  Rate { currency, aed_per_unit: @aed_per_unit, at, receipt: @receipt }
}

pub data RateIndexes { time: store.Index<Moment> }

pub RateIndexes is store.Indexes<RateKey, RateRow> {
  fn add_keys(edit self, key: RateKey, _row: RateRow) { @time.add(rate_time(key)) }
}

pub data TradeIndexes { time: store.Index<Moment> }

pub TradeIndexes is store.Indexes<Text, Trade> {
  fn add_keys(edit self, _reference: Text, trade: Trade) { @time.add(trade.at) }
}

// A supervisor's word that a quote shouldn't count. `number` is how many were struck before it.
pub data Strike { number: Int, reason: Text, receipt: Receipt }
pub data StrikeIndexes { time: store.Index<Moment> }  // by the quote's timestamp

pub StrikeIndexes is store.Indexes<QuoteKey, Strike> {
  fn add_keys(edit self, key: QuoteKey, _strike: Strike) { @time.add(quote_time(key)) }
}

pub data Listed {}

pub type State {
  pub readonly quotes: Table<QuoteKey, QuoteRow, OnDisk, QuoteIndexes> = Table(),
  pub readonly rates: Table<RateKey, RateRow, OnDisk, RateIndexes> = Table(),
  pub trades: Table<Text, Trade, OnDisk, TradeIndexes> = Table(),  // by reference
  pub voids: Table<Text, Void, OnDisk> = Table(),                  // by the trade's reference
  pub signoffs: Table<SignoffKey, Signoff, OnDisk> = Table(),

  // By the quote's key. They're in memory, since they're few and a history looks up every quote.
  pub readonly strikes: Table<QuoteKey, Strike, InMemory, StrikeIndexes> = Table(),

  // Every series that has a quote, and every currency that has a rate.
  pub readonly series: Table<SeriesKey, Span, InMemory, SeriesIndexes> = Table(),
  pub readonly currencies: Table<Text, Listed> = Table(),

  // Rows are numbered as they arrive, which settles the order of two with the same timestamp.
  pub readonly last_number: Int = 0,
}

pub State is store.Tables

pub fn State.new() -> State { State {} }

pub const database = saved_state.Database<State>.new()

pub fn receipt(tx: Tx) -> Receipt { Receipt { sender: tx.user_id, at: tx.now } }

pub fn State.add_quote(edit self, side: Side, quote: Quote) {
  require quote.at <= quote.expires
  claim @extends(old self) and @last_number == old @last_number + 1

  // It's saved as it was given, on its own side, and nothing else is.
  claim @stored_quote(key_of(side, quote, @last_number)) == quote
  claim @quotes.differs_only_at(old @quotes, key_of(side, quote, @last_number))
    and identical(@rates, old @rates)

  // It replaces any of its series that have the same timestamp, and no earlier strike applies to
  // it.
  claim if (old self).is_valid() {
    @is_valid()
      and @is_last_quote(key_of(side, quote, @last_number), quote.at)
      and not @is_struck(key_of(side, quote, @last_number))
  }

  @last_number += 1
  series: SeriesKey = (side.name, quote.dealer, quote.product)
  place: Place = (quote.at, @last_number)
  @list_quote(series, place, quote.expires)
  @quotes.insert(quote_key(series, place), QuoteRow {
    terms: quote.terms,
    expires: quote.expires,
    receipt: quote.receipt,
  })
}

pub fn State.add_rate(edit self, rate: Rate) {
  claim @extends(old self) and @last_number == old @last_number + 1
  claim @stored_rate((rate.currency, rate.at, @last_number)) == rate
  claim @rates.differs_only_at(old @rates, (rate.currency, rate.at, @last_number))
    and identical(@quotes, old @quotes)
  claim if (old self).is_valid() {
    @is_valid() and @is_last_rate((rate.currency, rate.at, @last_number), rate.at)
  }

  if not @currencies.has(rate.currency) { @currencies.insert(rate.currency, Listed {}) }

  @last_number += 1
  key: RateKey = (rate.currency, rate.at, @last_number)
  @rates.insert(key, RateRow { aed_per_unit: rate.aed_per_unit, receipt: rate.receipt })
}

pub fn State.add_strike(edit self, key: QuoteKey, reason: Str, receipt: Receipt) {
  @strikes.insert(key, Strike { number: @strikes.size(), reason, receipt })
  @end_span_if_last(key)
}
