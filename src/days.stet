// The routes with which a supervisor checks a day's trades, and signs the day off.
import format { Flat }
import json { Json }
import time { Date }
import server/http { Later, Request, Response }
import server/verbs { Verbs }
import ./access { Supervisor }
import ./exceptions { Concern, Tolerance }
import ./judging { Verdict }
import ./market { Receipt }
import ./queries
import ./refusals
import ./results { Outcome, Results, Totals }
import ./signoffs { Change, Draft, Signoff, Status }
import ./state { State, database, receipt }
import ./strikes { StrikeView }
import ./trades { Report }
import ./views

pub fn add_routes(edit router: http.Router<Text>) {
  // These judge every trade of their days.
  router.with(http.Options { slow: :finish }, group => {
    group.read("GET /days", list)
    group.read("GET /days/:date", show)
  })

  // If a late post overtakes its draft, this has to judge the day again inside its write.
  router.with(
    http.Options { cpu: 60s },
    group => group.write("POST /days/:date/signoffs", sign_off),
  )
}

// A handler that took a Date from its path would answer a bad one with 404.
fn read_date(text: Str) -> Date {
  Date.parse(text) else fail refusals.bad_field("date", "must be a date like 2027-01-05")
}

data SignoffView { receipt: Receipt, note: Text?, totals: Flat<Totals> }
SignoffView is Json { writes_null = true }

fn SignoffView.of(signoff: Signoff) -> SignoffView {
  SignoffView { receipt: signoff.receipt, note: signoff.note, totals: Flat(signoff.totals) }
}

data OutcomeView { void: Bool, verdict: Verdict?, gain: Text? }
OutcomeView is Json { writes_null = true }

fn OutcomeView.of(outcome: Outcome) -> OutcomeView {
  OutcomeView {
    void: outcome is :void,
    verdict: outcome.verdict(),
    gain: outcome.gain().map(gain => views.dirhams(gain)),
  }
}

data ChangeView { reference: Text, was: OutcomeView?, now: OutcomeView }
ChangeView is Json { writes_null = true }

fn ChangeView.of(change: Change) -> ChangeView {
  ChangeView {
    reference: change.reference,
    was: change.was.map(was => OutcomeView.of(was)),
    now: OutcomeView.of(change.now),
  }
}

data Check is Json {
  date: Date,
  status: Status,
  version: Text,
  totals: Flat<Totals>,
  exceptions: List<Report>,
  voided: List<Report>,
  strikes: List<StrikeView>,
  signoffs: List<SignoffView>,
  changes: List<ChangeView>,
}

fn Check.of(state: State, date: Date, tolerance: Tolerance) -> Check {
  var flagged = List<(Concern, Report)>(), voided = List<Report>()
  results = Results.visiting(state, date, (reference, trade, void, judgment) => {
    if void is not none {
      voided.push(Report.of(reference, trade, void, judgment))
    } else if exceptions.concern(judgment, tolerance) is some(concern) {
      flagged.push((concern, Report.of(reference, trade, void, judgment)))
    }
  })

  // The sort is stable, so ties stay in the order of their times and references.
  flagged.sort_with((one, other) => one.0.comes_before(other.0))
  signed = signoffs.last_signed(state, date)
  Check {
    date,
    status: signoffs.status(signed, results),
    version: results.version(date),
    totals: Flat(results.totals()),
    exceptions: flagged.map(((_, report)) => report),
    voided,
    strikes: strikes.of_day(state, date).map(key => StrikeView.of(state, key)),
    signoffs: state.signoffs.all().under(date).map(row => SignoffView.of(row.value())),
    changes: signoffs.changes(signed, results).map(change => ChangeView.of(change)),
  }
}

data CheckQuery is http.Query { tolerance: Tolerance = 10 }

fn show(_: Supervisor, request: Request, date: Str, query: Later<CheckQuery>) -> Check {
  tolerance = queries.read(request, query).tolerance
  day = read_date(date)
  database.read(request, state => Check.of(state, day, tolerance))
}

type Note = Text where it.char_count() <= 500, "can't be over 500 characters"
data NewSignoff is Json { version: Text, note: Note? = none }

fn sign_off(supervisor: Supervisor, request: Request, date: Str, new: NewSignoff) -> Response {
  day = read_date(date)

  // Only the write may refuse it, since a retry has to get its first reply whatever has changed.
  draft = database.read(request, state => Draft.of(state, day))
  database.write(request, supervisor.caller, (state, tx) => {
    signoff = signoffs.sign(edit state, draft, new.version, new.note, receipt(tx))
    http.json_of(201, SignoffView.of(signoff))
  })
}

const max_days = 92

data DaysQuery is http.Query { from: Date, to: Date }
data Summary { date: Date, status: Status, totals: Flat<Totals> }
data Summaries is Json { days: List<Summary> }

fn Summary.of(state: State, date: Date) -> Summary {
  results = Results.of(state, date)
  status = signoffs.status(signoffs.last_signed(state, date), results)
  Summary { date, status, totals: Flat(results.totals()) }
}

fn list(_: Supervisor, request: Request, query: Later<DaysQuery>) -> Summaries {
  period = queries.read(request, query)
  count = time.days_between(period.from, period.to)
  if not 1 <= count <= max_days {
    fail refusals.bad_field("to", "must be 1 to 92 days after from")
  }

  // Each day has its own read, since the store may cut a long one short to compact its files.
  dates = period.from.through(period.to)
  Summaries {
    days: dates[..count].map(date => database.read(request, state => Summary.of(state, date))),
  }
}
