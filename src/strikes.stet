// The route with which a supervisor strikes out a bad quote, and the list of a day's strikes.
import error
import json { Json }
import time { Date }
import server/http { Created, Reply, Request, Response }
import server/verbs { Verbs }
import ./access { Supervisor }
import ./dubai
import ./lookup
import ./market { Code, Reason, Receipt, Side }
import ./state { QuoteKey, State, database, receipt }
import ./times { SentTime }
import ./views { QuoteView }

pub fn add_routes(edit router: http.Router<Text>) { router.write("POST /strikes", strike_quote) }

data NewStrike is Json {
  dealer: Code,
  product: Code = "gold",
  side: Side,
  at: SentTime,
  reason: Reason,
}

pub data StrikeView is Json { side: Text, quote: QuoteView, reason: Text, receipt: Receipt }

pub fn StrikeView.of(state: State, key: QuoteKey) -> StrikeView {
  strike = state.strikes.get(key) else panic("the key is a strike's")
  row = state.quotes.get(key) else panic("a struck quote is stored")
  StrikeView {
    side: key.0,
    quote: QuoteView.of(row.quote(key)),
    reason: strike.reason,
    receipt: strike.receipt,
  }
}

fn strike_quote(supervisor: Supervisor, request: Request, new: NewStrike) -> Response {
  database.write(request, supervisor.caller, (state, tx) => {
    key = save_strike(edit state, new, receipt(tx))
    Created(StrikeView.of(state, key)).respond()
  })
}

fn save_strike(edit state: State, new: NewStrike, received: Receipt) -> QuoteKey {
  at = times.not_in_future("at", new.at, received.at)
  (key, _) = error.found(lookup.latest_quote(state, (new.side.name, new.dealer, new.product), at))
  if key.3 != at { fail error.not_found() }
  if state.strikes.has(key) {
    fail error.conflict("that quote is already struck", code: "already_struck")
  }

  state.add_strike(key, new.reason, received)
  key
}

// The day's quotes that are struck, in the order that they were struck.
pub fn of_day(state: State, date: Date) -> List<QuoteKey> {
  rows = state.strikes.all_by(it => it.time).from(dubai.start(date)).before(dubai.end(date))
  rows.to_list().sorted_by(((_, strike)) => strike.number).map(((key, _)) => key)
}
