import ./samples { quote, rate, second, trade }

// In Dubai, the first day of 1970 ends at this second.
const day = time.date(second(0))
const midnight = 20 * 3600

// A purchase and a sale in dollars, in the day's last microsecond.
fn traded_day() -> State {
  var state = State()
  state.add_rate(rate("USD", 4, 0))
  for direction in market.Direction.all {
    state.add_quote(direction.side, quote("a", 300, 0, midnight))
    made = market.Trade { ..trade(direction, 70, 0, "USD"), at: second(midnight) - 1us }
    state.trades.insert(direction.name, made)
  }

  state
}

type Post = bid | ask | rate | trade | void

fn post(edit state: State, kind: Post, at: Moment) {
  match kind {
    :bid => state.add_quote(:bid, market.Quote { ..quote("b", 310, 0, 2 * midnight), at })
    :ask => state.add_quote(:ask, market.Quote { ..quote("b", 290, 0, 2 * midnight), at })
    :rate => state.add_rate(market.Rate { ..rate("USD", 5, 0), at })
    :trade => state.trades.insert("late", market.Trade { ..trade(:buy, 300, 0), at })
    :void => state.voids.insert("buy", market.Void { reason: "mistyped", receipt: receipt() })
  }
}

fn receipt() -> Receipt { Receipt { sender: "sara", at: second(midnight) } }

test "a post that comes between a draft and its write is taken into account" {
  var state = traded_day()
  draft = Draft.of(state, day)
  post(edit state, each(Post.all), each(second(0), second(midnight) - 1us))
  expect sign(edit state, draft, draft.version, none, receipt()) fails error.Error {
    status: 409,
    ..,
  }

  present = Results.of(state, day)
  signoff = sign(edit state, draft, present.version(day), none, receipt())
  expect signoff.results == present and signoff.totals == present.totals()
}

test "a post for a later day doesn't make a write judge the day again" {
  var state = traded_day()
  draft = Draft.of(state, day)
  post(edit state, each(Post.bid, :ask, :rate, :trade), second(midnight))
  samples.add_struck(edit state, :ask, quote("c", 29, midnight, 2 * midnight))
  expect rows_that_matter(state, day) == draft.rows
}

test "a strike that comes between a draft and its write is taken into account" {
  var state = traded_day()
  at = each(second(-24 * 3600), second(0), second(midnight) - 1us)
  state.add_quote(:ask, market.Quote { ..quote("c", 29, 0, midnight), at })
  draft = Draft.of(state, day)
  state.add_strike(("ask", "c", "gold", at, state.last_number), "mistyped", receipt())
  expect sign(edit state, draft, draft.version, none, receipt()) fails error.Error {
    status: 409,
    ..,
  }

  present = Results.of(state, day)
  expect sign(edit state, draft, present.version(day), none, receipt()).results == present
}

test "a day can be signed from the microsecond at which it ends" {
  var state = traded_day()
  draft = Draft.of(state, day)
  early = Receipt { ..receipt(), at: second(midnight) - 1us }
  expect sign(edit state, draft, draft.version, none, early) fails error.Error { status: 409, .. }
  expect sign(edit state, draft, draft.version, none, receipt()).receipt == receipt()
}
