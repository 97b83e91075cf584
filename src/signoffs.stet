// A supervisor's word that they've read a day's results. It keeps those results, so that any later
// change to them can be shown.
import error
import time { Date }
import ./dubai
import ./market { Receipt, Side }
import ./results { Outcome, Results, Totals }
import ./state { State }

pub data Signoff { receipt: Receipt, note: Text?, totals: Totals, results: Results }

// The date, and how many of its sign-offs came before this one.
pub type SignoffKey = (Date, Int)

// What a sign-off would hold. It's worked out before the write, which every feed has to wait for.
pub type Draft { date: Date, rows: Int, version: Text, totals: Totals, results: Results }

pub fn Draft.of(state: State, date: Date) -> Draft {
  results = Results.of(state, date)
  Draft {
    date,
    rows: rows_that_matter(state, date),
    version: results.version(date),
    totals: results.totals(),
    results,
  }
}

// Counts every row that could bear on the day's results, without reading them. Rows are only ever
// added, so the results stay the same for as long as this does.
fn rows_that_matter(state: State, date: Date) -> Int {
  end = dubai.end(date)
  quotes = Side.all.sum(side => {
    state.quotes.all_by(it => it.time).under(side.name).before((side.name, end)).count()
  })

  rates = state.rates.all_by(it => it.time).before(end).count()
  trades = state.trades.all_by(it => it.time).from(dubai.start(date)).before(end).count()
  quotes + rates + trades + state.voids.size()
}

// The draft may be from an earlier state.
pub fn sign(
  edit state: State,
  draft: Draft,
  version: Str,
  note: Text?,
  received: Receipt,
) -> Signoff {
  date = draft.date
  if received.at < dubai.end(date) {
    fail error.conflict("that day hasn't ended", code: "day_not_ended")
  }

  present = if draft.rows == rows_that_matter(state, date) { draft } else { Draft.of(state, date) }
  if version != present.version {
    fail error.conflict("that version isn't of the day's present results", code: "stale_version")
  }

  signoff = Signoff { receipt: received, note, totals: present.totals, results: present.results }
  state.signoffs.insert((date, state.signoffs.count_under(date)), signoff)
  signoff
}

// The results that the date's latest signer read, if it has been signed.
pub fn last_signed(state: State, date: Date) -> Results? {
  (_, signoff) = try state.signoffs.all().under(date).reversed().limit(1).to_list().first()
  signoff.results
}

pub type Status = open | signed | changed

pub fn status(signed: Results?, present: Results) -> Status {
  was = signed else return :open
  if was == present { :signed } else { :changed }
}

// `was` is none for a trade that was added. No trade is ever removed.
pub data Change { reference: Text, was: Outcome?, now: Outcome }

pub fn changes(signed: Results?, present: Results) -> List<Change> {
  earlier = signed else return []
  var found = List<Change>()
  for reference, now in present.outcomes {
    was = copy earlier.outcomes.get(reference)
    if was != now { found.push(Change { reference, was, now }) }
  }

  found
}
