// Brings data that an earlier build wrote up to date, before the server starts.
part of state

const spans_per_change = 1000

// Makes every loose span exact. That only makes lookups quicker, so if it fails or is cut short,
// the answers are still right, and the next start does the rest.
pub fn tighten_loose_spans() {
  var loose = List<SeriesKey>()
  for row in database.state().series.all() {
    if not row.value().is_exact() { loose.push(row.key()) }
  }

  for batch in loose.chunks(spans_per_change) {
    database.change(rules.no_caller(), (saved, _) => {
      for series in batch { saved.tighten_span(series) }
    }) catch e {
      Log.line("checks may be slow until the next start, since older data wasn't updated: {e}")
      return
    }
  }
}

// Ends the series' span with its last quote, and notes which that is.
fn State.tighten_span(edit self, series: SeriesKey) {
  claim @extends(old self) and if (old self).is_valid() { @is_valid() }

  span = @series.get(series) else return
  if span.is_exact() { return }
  (key, row) = @quotes.all().under(series).reversed().limit(1).to_list().first() else return
  @series.put(series, Span { ..span, until: @end_of(key, row), last: place_of(key) })
}
