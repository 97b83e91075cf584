// A supervisor's word that they've read a day's results. It keeps those results, so that any later
// change to them can be shown.
import error
import time { Date }
import ./dubai
import ./lookup
import ./market { Receipt }
import ./results { Outcome, Results, Totals }
import ./state { State }

pub data Signoff { receipt: Receipt, note: Text?, totals: Totals, results: Results }

// The date, and how many of its sign-offs came before this one.
pub type SignoffKey = (Date, Int)

// What a sign-off would hold. It's worked out before the write, which every feed has to wait for.
pub type Draft { date: Date, rows: Int, version: Text, totals: Totals, results: Results }
  claim @version == @results.version(@date)

pub fn Draft.of(state: State, date: Date) -> Draft {
  results = Results.of(state, date)
  Draft {
    date,
    rows: rows_that_matter(state, date),
    version: results.version(date),
    totals: results.totals(),
    results,
  }
}

// Counts every row that could bear on the day's results, without reading them. Rows are only ever
// added, so the results stay the same for as long as this does.
//
// It counts the voids of every day. They're stored by reference, with no index by their trades'
// times, so the day's own can't be counted without reading them. The cost is that another day's
// void makes `sign` judge this one again, while the feeds wait.
fn rows_that_matter(state: State, date: Date) -> Int {
  end = dubai.end(date)
  trades = state.trades.all_by(it => it.time).from(dubai.start(date)).before(end).count()
  lookup.rows_before(state, end) + trades + state.voids.size()
}

// The draft may be from an earlier state.
pub fn sign(
  edit state: State,
  draft: Draft,
  version: Str,
  note: Text?,
  received: Receipt,
) -> Signoff {
  claim if fails { identical(state, old state) }
  claim state.adds_only_signoffs(old state)
  claim if succeeds {
    received.at >= dubai.end(draft.date)
      and version == result.results.version(draft.date)
      and (result.receipt, result.note) == (received, note)
      and any number: Int {
        is_latest(state, draft.date, number) and state.signoffs.row((draft.date, number)) == result
      }
  }

  date = draft.date
  if received.at < dubai.end(date) {
    fail error.conflict("that day hasn't ended", code: "day_not_ended")
  }

  present = if draft.rows == rows_that_matter(state, date) { draft } else { Draft.of(state, date) }
  if version != present.version {
    fail error.conflict("that version isn't of the day's present results", code: "stale_version")
  }

  signoff = Signoff { receipt: received, note, totals: present.totals, results: present.results }
  number = if latest(state, date) is some(((_, last), _)) { last + 1 } else { 0 }
  state.signoffs.insert((date, number), signoff)
  signoff
}

// The date has a sign-off with this number, and none that came after it.
spec fn is_latest(state: State, date: Date, number: Int) -> Bool {
  state.signoffs.row((date, number)) is not none and every other: Int {
    if state.signoffs.row((date, other)) is not none { other <= number }
  }
}

fn latest(state: State, date: Date) -> (SignoffKey, Signoff)? {
  claim if result is some(((signed_date, number), signoff)) {
    signed_date == date
      and is_latest(state, date, number)
      and state.signoffs.row((date, number)) == signoff
  } else {
    every number: Int { state.signoffs.row((date, number)) is none }
  }

  state.signoffs.all().under(date).reversed().limit(1).to_list().first()
}

// The results that the date's latest signer read, if it has been signed.
pub fn last_signed(state: State, date: Date) -> Results? {
  claim (result is none) == every number: Int { state.signoffs.row((date, number)) is none }
  claim every number: Int {
    if is_latest(state, date, number) { result == state.signoffs.row((date, number))?.results }
  }

  (_, signoff) = try latest(state, date)
  signoff.results
}

pub type Status = open | signed | changed

pub fn status(signed: Results?, present: Results) -> Status {
  claim (result == :open) == (signed is none)
  claim if signed is some(was) {
    (result == :signed) == every reference: Text {
      was.outcomes.get(reference) == present.outcomes.get(reference)
    }
  }

  was = signed else return :open
  if was == present { :signed } else { :changed }
}

// `was` is none for a trade that was added. No trade is ever removed.
pub data Change { reference: Text, was: Outcome?, now: Outcome }

pub fn changes(signed: Results?, present: Results) -> List<Change> {
  // It has no change that didn't happen, and misses none that did.
  claim every change in result {
    signed is some(earlier)
      and change.was == earlier.outcomes.get(change.reference)
      and present.outcomes.get(change.reference) == change.now
      and change.was != change.now
  }

  claim if signed is some(earlier) {
    every reference, now in present.outcomes {
      if earlier.outcomes.get(reference) != now {
        any change in result { change.reference == reference }
      }
    }
  }

  earlier = signed else return []
  var found = List<Change>()
  for reference, now in present.outcomes {
    was = copy earlier.outcomes.get(reference)
    if was != now { found.push(Change { reference, was, now }) }
  }

  found
}
