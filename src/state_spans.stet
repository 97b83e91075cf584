// Keeps each series' span in step with its quotes and strikes.
part of state

// The quote is about to be stored.
fn State.list_quote(edit self, series: SeriesKey, place: Place, expires: Moment) {
  span = @series.get(series) else Span.of(place, expires)
  @series.put(series, span.with_quote(place, expires))
}

// The quote has been struck, so if it's the last of its series, nothing stands from its timestamp.
fn State.end_span_if_last(edit self, key: QuoteKey) {
  if @series.get(series_of(key)) is some(span) and span.last == place_of(key) {
    @series.put(series_of(key), Span { ..span, until: quote_time(key) })
  }
}

// When the quote stops standing, unless it's replaced first. One that's struck never stands.
fn State.end_of(self, key: QuoteKey, row: QuoteRow) -> Moment {
  if @strikes.has(key) { quote_time(key) } else { row.expires }
}

fn State.is_listed(self, key: QuoteKey, row: QuoteRow) -> Bool {
  @series.get(series_of(key)) is some(span) and span.covers(place_of(key), @end_of(key, row))
}
