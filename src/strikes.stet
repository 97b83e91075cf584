// The route with which a supervisor strikes out a bad quote, and the list of a day's strikes.
import error
import json { Json }
import time { Date }
import server/http { Created, Reply, Request, Response }
import server/verbs { Verbs }
import ./access { Supervisor }
import ./dubai
import ./keys { QuoteKey, quote_time, series_of, side_of }
import ./lookup
import ./market { Code, Reason, Receipt, Side }
import ./state { State, database, receipt }
import ./times { SentTime }
import ./views { QuoteView }

pub fn add_routes(edit router: http.Router<Text>) { router.write("POST /strikes", strike_quote) }

data NewStrike is Json {
  dealer: Code,
  product: Code = "gold",
  side: Side,
  at: SentTime,
  reason: Reason,
}

pub data StrikeView is Json { side: Text, quote: QuoteView, reason: Text, receipt: Receipt }

pub fn StrikeView.of(state: State, key: QuoteKey) -> StrikeView {
  strike = state.strikes.get(key) else panic("the key is a strike's")
  row = state.quotes.get(key) else panic("a struck quote is stored")
  StrikeView {
    side: side_of(key),
    quote: QuoteView.of(row.quote(key)),
    reason: strike.reason,
    receipt: strike.receipt,
  }
}

fn strike_quote(supervisor: Supervisor, request: Request, new: NewStrike) -> Response {
  database.write(request, supervisor.caller, (state, tx) => {
    key = save_strike(edit state, new, receipt(tx))
    Created(StrikeView.of(state, key)).respond()
  })
}

// The key is of the last to arrive of the quotes that match.
spec fn NewStrike.means(self, state: State, key: QuoteKey) -> Bool {
  series_of(key) == (@side.name, @dealer, @product)
    and quote_time(key) == @at.moment
    and state.is_last_quote(key, quote_time(key))
}

fn save_strike(edit state: State, new: NewStrike, received: Receipt) -> QuoteKey {
  // It's refused only for a time in the future, or if no quote is meant or that's already struck.
  claim succeeds
    == (new.at.moment <= received.at + 5m
      and any key: QuoteKey { new.means(old state, key) and not (old state).is_struck(key) })

  // Otherwise it's stored as it was sent, and no other quote is struck.
  claim if fails { identical(state, old state) }
  claim if succeeds {
    new.means(state, result)
      and state.strikes.differs_only_at(old state.strikes, result)
      and state.strikes.row(result) is some(strike)
      and (strike.reason, strike.receipt) == (new.reason, received)
  }

  // It's numbered after every earlier strike.
  claim if succeeds and (old state).is_valid() {
    state.is_valid() and every key: QuoteKey {
      if (old state).strikes.row(key) is some(earlier) {
        state.strikes.row(result) is some(strike) and earlier.number < strike.number
      }
    }
  }

  at = times.not_in_future("at", new.at, received.at)
  (key, _) = error.found(lookup.latest_quote(state, (new.side.name, new.dealer, new.product), at))
  if quote_time(key) != at { fail error.not_found() }
  if state.strikes.has(key) {
    fail error.conflict("that quote is already struck", code: "already_struck")
  }

  state.add_strike(key, new.reason, received)
  key
}

// The day's quotes that are struck, in the order that they were struck.
pub fn of_day(state: State, date: Date) -> List<QuoteKey> {
  claim every key: QuoteKey {
    result.has(key)
      == (state.is_struck(key) and dubai.start(date) <= quote_time(key) < dubai.end(date))
  }

  claim every index in 1..result.size {
    state.strikes.row(result[index - 1]) is some(earlier)
      and state.strikes.row(result[index]) is some(later)
      and earlier.number <= later.number
  }

  rows = state.strikes.all_by(it => it.time).from(dubai.start(date)).before(dubai.end(date))
  rows.to_list().sorted_by(((_, strike)) => strike.number).map(((key, _)) => key)
}
