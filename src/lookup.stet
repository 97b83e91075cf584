// Finds what stood at a moment. Nothing that's worked out is stored, so a quote or a rate that
// arrives late takes its place in the history by its timestamp.
import ./book { Book }
import ./market { Quote, Rate, Side }
import ./state { SeriesKey, State }

// The series' last quote up to and including `moment`, even if that has expired.
fn latest_quote(state: State, series: SeriesKey, moment: Moment) -> Quote? {
  (side, dealer, product) = series
  rows = state.quotes.all().under(series).through((side, dealer, product, moment))
  (key, row) = try rows.reversed().limit(1).to_list().first()
  row.quote(key)
}

// The currency's last rate up to and including `moment`.
fn latest_rate(state: State, currency: Str, moment: Moment) -> Rate? {
  rows = state.rates.all().under(currency).through((currency, moment))
  (key, row) = try rows.reversed().limit(1).to_list().first()
  row.rate(key)
}

pub fn book_at(state: State, side: Side, moment: Moment) -> Book {
  var book = Book(side, moment)
  for currency in state.currencies.all().keys() {
    if latest_rate(state, currency, moment) is some(rate) { book.add_rate(rate) }
  }

  for series in state.series.all().under(side.name).keys() {
    if latest_quote(state, series, moment) is some(quote) { book.add_quote(quote) }
  }

  book
}
