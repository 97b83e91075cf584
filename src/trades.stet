// The routes for the firm's own trades.
import error
import format { Flat }
import json { Json }
import server/http { Created, Later, Reply, Request, Response }
import server/verbs { Verbs }
import ./access { Clerk, Supervisor }
import ./gold { Terms }
import ./judging { Judgment, Verdict }
import ./market { Direction, Rate, Reason, Receipt, Trade, Void }
import ./queries
import ./refusals
import ./state { State, database, receipt }
import ./times { SentTime }
import ./views { BookView }

pub fn add_routes(edit router: http.Router<Text>) {
  router.write("POST /trades", record)
  router.write("POST /trades/:reference/void", void_trade)
  router.read("GET /trades/:reference", show)

  // It may judge every trade in the period, to find those with one verdict.
  router.with(http.Options { slow: :finish }, group => group.read("GET /trades", list))
}

const reference_characters =
  ascii_set_where(byte => byte is 'A'..='Z' | 'a'..='z' | '0'..='9' | '-' | '_')

// The firm's own name for a trade. It's stored in capitals, so that t-1 can't be a second T-1.
type Reference = Text
  where 1 <= it.size <= 64 and it.bytes.all(byte => reference_characters.has(byte)),
    "must be 1 to 64 letters, digits, dashes or underscores"

data NewTrade is Json {
  reference: Reference,
  direction: Direction,
  terms: Flat<Terms>,
  at: SentTime,
}

data TradeView is Json {
  reference: Text,
  direction: Direction,
  terms: Flat<Terms>,
  at: Moment,
  receipt: Receipt,
}

fn TradeView.of(reference: Str, trade: Trade) -> TradeView {
  Trade { direction, terms, at, receipt } = trade
  TradeView { reference, direction, terms: Flat(terms), at, receipt }
}

fn record(clerk: Clerk, request: Request, new: NewTrade) -> Response {
  database.write(request, clerk.caller, (state, tx) => {
    reference = new.reference.upper_ascii()
    trade = save_trade(edit state, reference, new, receipt(tx))
    Created(TradeView.of(reference, trade)).respond()
  })
}

fn save_trade(edit state: State, reference: Text, new: NewTrade, received: Receipt) -> Trade {
  // It's refused only for its time or a reference that's taken, and is otherwise stored as sent.
  claim succeeds
    == (new.at.moment <= received.at + 5m and (old state).trades.row(reference) is none)
  claim if succeeds {
    state.trades.row(reference) == result
      and (result.direction, result.terms, result.at)
        == (new.direction, new.terms.value, new.at.moment)
      and result.receipt == received
  }

  at = times.not_in_future("at", new.at, received.at)
  if state.trades.has(reference) {
    fail error.conflict("a trade already has that reference", code: "reference_taken")
  }

  trade = Trade { direction: new.direction, terms: new.terms.value, at, receipt: received }
  state.trades.insert(reference, trade)
  trade
}

data NewVoid is Json { reason: Reason }
data Voided is Json { reference: Text, void: Void }

// The reply isn't a report, since a clerk isn't told a verdict.
fn void_trade(clerk: Clerk, request: Request, reference: Reference, new: NewVoid) -> Response {
  key = reference.upper_ascii()
  database.write(request, clerk.caller, (state, tx) => {
    void = Void { reason: new.reason, receipt: receipt(tx) }
    save_void(edit state, key, void)
    Created(Voided { reference: key, void }).respond()
  })
}

fn save_void(edit state: State, reference: Text, void: Void) {
  // It's refused only if there's no such trade or it's already void, and is otherwise stored.
  claim succeeds
    == (state.trades.row(reference) is not none and (old state).voids.row(reference) is none)
  claim if succeeds { state.voids.row(reference) == void }
  claim state.voids.differs_only_at(old state.voids, reference)

  if not state.trades.has(reference) { fail error.not_found() }
  if state.voids.has(reference) {
    fail error.conflict("that trade is already void", code: "already_void")
  }

  state.voids.insert(reference, void)
}

pub data Report {
  trade: TradeView,
  void: Void?,
  verdict: Verdict,
  aed_per_gram: Text?,
  rate: Rate?,
  gain_per_gram: Text?,
  gain: Text?,
  market: BookView,
}

pub Report is Json { writes_null = true }

pub fn Report.of(reference: Str, trade: Trade, void: Void?, judgment: Judgment) -> Report {
  Report {
    trade: TradeView.of(reference, trade),
    void,
    verdict: judgment.verdict,
    aed_per_gram: judgment.per_gram.map(price => views.per_gram(price)),
    rate: judgment.rate,
    gain_per_gram: judgment.gain.map(gain => views.per_gram(gain.per_gram)),
    gain: judgment.gain.map(gain => views.dirhams(gain.total)),
    market: BookView.of(judgment.book),
  }
}

fn show(_: Supervisor, request: Request, reference: Reference) -> Report {
  key = reference.upper_ascii()
  database.read(request, state => {
    trade = error.found(state.trades.get(key))
    Report.of(key, trade, state.voids.get(key), judging.judge(state, trade))
  })
}

type PageSize = Int where 1 <= it <= 1000

data TradesQuery is http.Query {
  from: SentTime,
  to: SentTime,
  verdict: Verdict? = none,
  cursor: Text = "",
  limit: PageSize = 100,
}

data Reports { trades: List<Report>, next: Text? }
Reports is Json { writes_null = true }

// The store begins again at the first row if it can't read a cursor. A page's `next` never does
// that among all of the trades, since it comes after one of them, and none is removed.
fn is_cursor(state: State, cursor: Str) -> Bool {
  cursor.is_empty() or first_after(state, cursor) != first_after(state, "")
}

fn first_after(state: State, cursor: Str) -> List<Text> {
  state.trades.all_by(it => it.time).page<Text>(cursor, 1, (reference, _) => reference).items
}

fn list(_: Supervisor, request: Request, query: Later<TradesQuery>) -> Reports {
  wanted = queries.read(request, query)
  (from, to) = times.period(wanted.from, wanted.to)
  database.read(request, state => {
    if not is_cursor(state, wanted.cursor) {
      fail refusals.bad_field("cursor", "isn't a page's next")
    }

    rows = state.trades.all_by(it => it.time).from(from).before(to)
    page = rows.page(wanted.cursor, wanted.limit, (reference, trade) => {
      judgment = judging.judge(state, trade)
      if wanted.verdict is some(verdict) and verdict != judgment.verdict { return none }
      some(Report.of(reference, trade, state.voids.get(reference), judgment))
    })

    Reports { trades: page.items, next: page.next }
  })
}
