// Reads the quotes or the rates that are timestamped after a moment, in time order.
//
// The prover doesn't know which rows an index on disk gives. So each walk notes, for proofs only,
// whether it `is_faithful`: the index has so far given each of the right rows once, in order. The
// claims about a history have that as their condition, and walks.tests tests it.
import server/store { ByIndex, Iter, OnDisk }
import ./keys { QuoteKey, RateKey, quote_time, rate_time, side_of }
import ./market { Side }
import ./state { QuoteRow, RateRow, State }

pub type QuoteWalk {
  pub readonly side: Side,
  pub readonly next: (QuoteKey, QuoteRow)?,
  pub readonly is_faithful: ProofOnly<Bool> = proof_only(false),
  rest: Iter<QuoteKey, QuoteRow, OnDisk, ByIndex<(Text, Moment)>>,
}

// The order in which the index gives one side's quotes.
spec fn quote_order(key: QuoteKey) -> (Moment, Text, Text, Int) {
  (_, dealer, product, at, number) = key
  (at, dealer, product, number)
}

// The key is of a stored quote on this side, which is `next` or comes after it in the index.
pub spec fn QuoteWalk.has_left(self, state: State, key: QuoteKey) -> Bool {
  state.quotes.row(key) is not none
    and side_of(key) == @side.name
    and @next is some((first, _))
    and quote_order(first) <= quote_order(key)
}

pub spec fn QuoteWalk.is_on_a_row(self, state: State) -> Bool {
  if @next is some((key, row)) { side_of(key) == @side.name and state.quotes.row(key) == row }
}

// What's left is just the side's quotes from after `moment`.
pub spec fn QuoteWalk.is_after(self, state: State, moment: Moment) -> Bool {
  @is_on_a_row(state) and every key: QuoteKey {
    @has_left(state, key)
      == (state.quotes.row(key) is not none
        and side_of(key) == @side.name
        and quote_time(key) > moment)
  }
}

// What's left is what `earlier` had left, less its next row.
pub spec fn QuoteWalk.follows(self, earlier: QuoteWalk, state: State) -> Bool {
  @is_on_a_row(state) and every key: QuoteKey {
    @has_left(state, key)
      == (earlier.has_left(state, key) and earlier.next is some((given, _)) and given != key)
  }
}

pub fn QuoteWalk.after(state: State, side: Side, moment: Moment) -> QuoteWalk {
  claim result.side == side and result.is_faithful == result.is_after(state, moment)

  var rest = state.quotes.all_by(it => it.time).under(side.name).after((side.name, moment))
  next = rest.next().map(row => (row.key(), row.value()))
  var walk = QuoteWalk { side, next, rest }
  walk.is_faithful = proof_only(walk.is_after(state, moment))
  walk
}

pub fn QuoteWalk.step(edit self, state: State) {
  claim @side == old @side and @is_faithful == (old @is_faithful and @follows(old self, state))

  spec earlier = self
  @next = @rest.next().map(row => (row.key(), row.value()))
  @is_faithful = proof_only(@is_faithful and @follows(earlier, state))
}

pub type RateWalk {
  pub readonly next: (RateKey, RateRow)?,
  pub readonly is_faithful: ProofOnly<Bool> = proof_only(false),
  rest: Iter<RateKey, RateRow, OnDisk, ByIndex<Moment>>,
}

spec fn rate_order(key: RateKey) -> (Moment, Text, Int) {
  (currency, at, number) = key
  (at, currency, number)
}

pub spec fn RateWalk.has_left(self, state: State, key: RateKey) -> Bool {
  state.rates.row(key) is not none
    and @next is some((first, _))
    and rate_order(first) <= rate_order(key)
}

pub spec fn RateWalk.is_on_a_row(self, state: State) -> Bool {
  if @next is some((key, row)) { state.rates.row(key) == row }
}

pub spec fn RateWalk.is_after(self, state: State, moment: Moment) -> Bool {
  @is_on_a_row(state) and every key: RateKey {
    @has_left(state, key) == (state.rates.row(key) is not none and rate_time(key) > moment)
  }
}

pub spec fn RateWalk.follows(self, earlier: RateWalk, state: State) -> Bool {
  @is_on_a_row(state) and every key: RateKey {
    @has_left(state, key)
      == (earlier.has_left(state, key) and earlier.next is some((given, _)) and given != key)
  }
}

pub fn RateWalk.after(state: State, moment: Moment) -> RateWalk {
  claim result.is_faithful == result.is_after(state, moment)

  var rest = state.rates.all_by(it => it.time).after(moment)
  next = rest.next().map(row => (row.key(), row.value()))
  var walk = RateWalk { next, rest }
  walk.is_faithful = proof_only(walk.is_after(state, moment))
  walk
}

pub fn RateWalk.step(edit self, state: State) {
  claim @is_faithful == (old @is_faithful and @follows(old self, state))

  spec earlier = self
  @next = @rest.next().map(row => (row.key(), row.value()))
  @is_faithful = proof_only(@is_faithful and @follows(earlier, state))
}
