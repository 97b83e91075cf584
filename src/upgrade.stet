// Brings data that an earlier build wrote up to date, before the server starts.
import server/rules
import ./keys { SeriesKey }
import ./state { database }

const batch_size = 1000

// Ends each older span with its series' last quote. That only makes lookups quicker, so if it fails
// or is cut short, the answers are still right, and the next start does the rest.
pub fn end_older_spans() {
  var older = List<SeriesKey>()
  for row in database.state().series.all() {
    if row.value().last is none { older.push(row.key()) }
  }

  for batch in older.chunks(batch_size) {
    database.change(rules.no_caller(), (saved, _) => {
      for series in batch { saved.find_last_quote(series) }
    }) catch e {
      Log.line("checks may be slow until the next start, since older data wasn't updated: {e}")
      return
    }
  }
}
