// The keys of the stored quotes and rates, and names for their parts. They're tuples and not
// records, since the store can only walk a table by the first parts of a tuple.
import ./market { Slot }

// A side's name, a dealer and a product. A quote replaces the one before it in its series.
pub type SeriesKey = (Text, Text, Text)

// A quote's timestamp and its row's number. It's replaced by any of its series with a later place.
pub type Place = (Moment, Int)

// The series, and then the place.
pub type QuoteKey = (Text, Text, Text, Moment, Int)

pub fn quote_key(series: SeriesKey, place: Place) -> QuoteKey {
  ((side, dealer, product), (at, number)) = (series, place)
  (side, dealer, product, at, number)
}

pub fn series_of(key: QuoteKey) -> SeriesKey { (key.0, key.1, key.2) }
pub fn side_of(key: QuoteKey) -> Text { key.0 }
pub spec fn slot_of(key: QuoteKey) -> Slot { (key.1, key.2) }
pub fn place_of(key: QuoteKey) -> Place { (key.3, key.4) }
pub fn quote_time(key: QuoteKey) -> Moment { key.3 }
pub spec fn quote_number(key: QuoteKey) -> Int { key.4 }

// The currency, the timestamp and the row's number.
pub type RateKey = (Text, Moment, Int)

pub fn currency_of(key: RateKey) -> Text { key.0 }
pub fn rate_time(key: RateKey) -> Moment { key.1 }
pub spec fn rate_number(key: RateKey) -> Int { key.2 }

// The code and its claims both use those names, so a slip in one would otherwise go unnoticed.
pub proof fn parts_are_named_rightly(
  side: Text,
  dealer: Text,
  product: Text,
  currency: Text,
  at: Moment,
  number: Int,
) {
  claim quote_key((side, dealer, product), (at, number)) == (side, dealer, product, at, number)
  claim {
    key: QuoteKey = (side, dealer, product, at, number)
    series_of(key) == (side, dealer, product)
      and side_of(key) == side
      and slot_of(key) == (dealer, product)
      and place_of(key) == (at, number)
      and quote_time(key) == at
      and quote_number(key) == number
  }

  claim {
    key: RateKey = (currency, at, number)
    currency_of(key) == currency and rate_time(key) == at and rate_number(key) == number
  }
}
