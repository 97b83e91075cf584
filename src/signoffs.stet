// A supervisor's word that they've read a day's results. It keeps those results, so that any later
// change to them can be shown.
import error
import time { Date }
import ./dubai
import ./market { Receipt }
import ./results { Outcome, Results, Totals }
import ./state { State }

pub data Signoff { receipt: Receipt, note: Text?, totals: Totals, results: Results }

// The date, and how many of its sign-offs came before this one.
pub type SignoffKey = (Date, Int)

pub fn sign(
  edit state: State,
  date: Date,
  version: Str,
  note: Text?,
  received: Receipt,
) -> Signoff {
  if received.at < dubai.end(date) {
    fail error.conflict("that day hasn't ended", code: "day_not_ended")
  }

  results = Results.of(state, date)
  if version != results.version(date) {
    fail error.conflict("that version isn't of the day's present results", code: "stale_version")
  }

  signoff = Signoff { receipt: received, note, totals: results.totals(), results }
  state.signoffs.insert((date, state.signoffs.count_under(date)), signoff)
  signoff
}

// The results that the date's latest signer read, if it has been signed.
pub fn last_signed(state: State, date: Date) -> Results? {
  (_, signoff) = try state.signoffs.all().under(date).reversed().limit(1).to_list().first()
  signoff.results
}

pub type Status = open | signed | changed

pub fn status(signed: Results?, present: Results) -> Status {
  was = signed else return :open
  if was == present { :signed } else { :changed }
}

// `was` is none for a trade that was added. No trade is ever removed.
pub data Change { reference: Text, was: Outcome?, now: Outcome }

pub fn changes(signed: Results?, present: Results) -> List<Change> {
  earlier = signed else return []
  var found = List<Change>()
  for reference, now in present.outcomes {
    was = copy earlier.outcomes.get(reference)
    if was != now { found.push(Change { reference, was, now }) }
  }

  found
}
