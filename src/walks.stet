// Reads the quotes or the rates that are timestamped after a moment, in time order.
import server/store { ByIndex, Iter, OnDisk }
import ./market { Side }
import ./state { QuoteKey, QuoteRow, RateKey, RateRow, State }

pub type QuoteWalk {
  pub readonly next: (QuoteKey, QuoteRow)?,
  rest: Iter<QuoteKey, QuoteRow, OnDisk, ByIndex<(Text, Moment)>>,
}

pub fn QuoteWalk.after(state: State, side: Side, moment: Moment) -> QuoteWalk {
  var rest = state.quotes.all_by(it => it.time).under(side.name).after((side.name, moment))
  next = rest.next().map(row => (row.key(), row.value()))
  QuoteWalk { next, rest }
}

pub fn QuoteWalk.step(edit self) { @next = @rest.next().map(row => (row.key(), row.value())) }

pub type RateWalk {
  pub readonly next: (RateKey, RateRow)?,
  rest: Iter<RateKey, RateRow, OnDisk, ByIndex<Moment>>,
}

pub fn RateWalk.after(state: State, moment: Moment) -> RateWalk {
  var rest = state.rates.all_by(it => it.time).after(moment)
  next = rest.next().map(row => (row.key(), row.value()))
  RateWalk { next, rest }
}

pub fn RateWalk.step(edit self) { @next = @rest.next().map(row => (row.key(), row.value())) }
