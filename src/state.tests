// These tests break each rule on purpose. The routes never do, so nothing else would notice if a
// rule were weakened.
import time
import ./samples
import ./results

const start = Moment.epoch()

fn add_quote(edit state: State) { state.add_quote(:ask, samples.quote("noor", 300, 0, 60)) }
fn add_rate(edit state: State) { state.add_rate(samples.rate("USD", 4, 0)) }

fn void(reason: Str) -> Void { Void { reason, receipt: samples.receipt() } }

fn signoff(note: Str) -> Signoff {
  signed = results.Results {}
  Signoff { receipt: samples.receipt(), note, totals: signed.totals(), results: signed }
}

fn strike(edit state: State, number: Int) {
  state.add_strike(noors_key(number), "slipped decimal point", samples.receipt())
}

fn noors_key(number: Int) -> QuoteKey { ("ask", "noor", "gold", start, number) }

// Lists a series that has no quotes yet. Its span then only widens, just as an earlier build's did.
pub fn list_loosely(edit state: State, series: SeriesKey) {
  state.series.insert(series, Span { from: Span {}.until, until: Span {}.from })
}

const day = time.date(start)

// Returns whether the rules let someone in this role make the edit, to a State with each kind of
// row. Its first quote is struck, and its second, which is row 3, isn't.
fn is_allowed(role: Int, make_edit: fn(edit State)) -> Bool {
  var before = State {}
  add_quote(edit before)
  add_rate(edit before)
  add_quote(edit before)
  strike(edit before, 1)
  before.trades.insert("T-1", samples.trade(:buy, 300, 0))
  before.voids.insert("T-1", void("mistyped"))
  before.signoffs.insert((day, 0), signoff("checked"))
  var after = copy before, tx = saved_state.fake_tx("someone", start, role)
  make_edit(edit after)
  saved_state.run_rules(before, after, edit tx)
  tx.broken_rule is none
}

test "nothing that was accepted is altered or removed" {
  feed = access.feed_role
  expect not is_allowed(feed, state => state.quotes.remove(("ask", "noor", "gold", start, 1)))
  expect not is_allowed(feed, state => state.series.remove(("ask", "noor", "gold")))
  expect not is_allowed(feed, state => state.currencies.remove("USD"))
  expect not is_allowed(
    access.clerk_role,
    state => state.trades.put("T-1", samples.trade(:buy, 1, 0)),
  )
  expect not is_allowed(feed, state => {
    state.rates.put(("USD", start, 2), RateRow { aed_per_unit: 5, receipt: samples.receipt() })
  })
}

test "a void is never altered or removed" {
  expect not is_allowed(access.clerk_role, state => state.voids.remove("T-1"))
  expect not is_allowed(access.clerk_role, state => state.voids.put("T-1", void("canceled")))
}

test "a sign-off is never altered or removed" {
  role = access.supervisor_role
  expect not is_allowed(role, state => state.signoffs.remove((day, 0)))
  expect not is_allowed(role, state => state.signoffs.put((day, 0), signoff("not checked")))
}

test "a strike is never altered or removed" {
  role = access.supervisor_role
  reworded = Strike { number: 0, reason: "stale", receipt: samples.receipt() }
  expect not is_allowed(role, state => state.strikes.remove(noors_key(1)))
  expect not is_allowed(role, state => state.strikes.put(noors_key(1), reworded))
}

test "every series and currency is listed" {
  expect not is_allowed(access.feed_role, state => {
    row = QuoteRow { terms: samples.pure_gram(300), expires: start, receipt: samples.receipt() }
    state.quotes.insert(("bid", "noor", "gold", start, 9), row)
  })

  expect not is_allowed(access.feed_role, state => {
    state.rates.insert(("EUR", start, 9), RateRow { aed_per_unit: 5, receipt: samples.receipt() })
  })
}

test "a series is listed for the whole life of each of its quotes" {
  series: SeriesKey = ("ask", "noor", "gold")
  for (early, late) in [(1us, 0us), (0us, 1us)] {
    for last in [none, some((start, 1)), some((start, 3)), some((start, 9))] {
      narrower = Span { from: start + early, until: start + 60s - late, last }
      expect not is_allowed(access.feed_role, state => state.series.put(series, narrower))
    }

    expires = start + 60s + late
    row = QuoteRow { terms: samples.pure_gram(300), expires, receipt: samples.receipt() }
    key: QuoteKey = ("ask", "noor", "gold", start - early, 9)
    expect not is_allowed(access.feed_role, state => state.quotes.insert(key, row))
  }
}

test "only a feed posts quotes and rates" {
  role = each(0..=3)
  expect is_allowed(role, state => add_quote(edit state)) == (role == access.feed_role)
  expect is_allowed(role, state => add_rate(edit state)) == (role == access.feed_role)
}

test "only a clerk records trades" {
  role = each(0..=3)
  allowed = is_allowed(role, state => state.trades.insert("T-2", samples.trade(:sell, 300, 0)))
  expect allowed == (role == access.clerk_role)
}

test "only a clerk voids trades" {
  role = each(0..=3)
  allowed = is_allowed(role, state => state.voids.insert("T-2", void("mistyped")))
  expect allowed == (role == access.clerk_role)
}

test "only a supervisor signs a day off" {
  role = each(0..=3)
  allowed = is_allowed(role, state => state.signoffs.insert((day, 1), signoff("checked")))
  expect allowed == (role == access.supervisor_role)
}

test "only a supervisor strikes a quote" {
  role = each(0..=3)
  expect is_allowed(role, state => strike(edit state, 3)) == (role == access.supervisor_role)
}
