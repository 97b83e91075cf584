// A supervisor's word that they've read a day's results. It keeps those results, so that any later
// change to them can be shown.
import error
import time { Date }
import ./dubai
import ./market { Receipt }
import ./results { Results, Totals }
import ./state { State }

pub data Signoff { receipt: Receipt, note: Text?, totals: Totals, results: Results }

// The date, and how many of its sign-offs came before this one.
pub type SignoffKey = (Date, Int)

pub fn sign(
  edit state: State,
  date: Date,
  version: Str,
  note: Text?,
  received: Receipt,
) -> Signoff {
  if received.at < dubai.end(date) {
    fail error.conflict("that day hasn't ended", code: "day_not_ended")
  }

  results = Results.of(state, date)
  if version != results.version(date) {
    fail error.conflict("that version isn't of the day's present results", code: "stale_version")
  }

  signoff = Signoff { receipt: received, note, totals: results.totals(), results }
  state.signoffs.insert((date, state.signoffs.count_under(date)), signoff)
  signoff
}
