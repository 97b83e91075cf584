// The opening, high, low and closing best prices of one side, over a run of intervals.
import ./book { Book }
import ./fraction { Fraction, Ratio }
import ./lookup
import ./market { Side }
import ./replay { Replay }
import ./state { State }

// From `from` until just before `to`, in intervals of `step`. The last may be shorter.
pub data Intervals { from: Moment, to: Moment, step: Duration } where from < to and step > 0s

pub fn Intervals.count(self) -> Int {
  // They cover the period, and none is empty.
  claim result >= 1
  claim @step.micros() * (result - 1) < @to.micros() - @from.micros() <= @step.micros() * result

  (@to - 1us - @from) / @step + 1
}

pub fn Intervals.start(self, index: Int) -> Moment {
  require index >= 0
  claim result.micros() == min(@from.micros() + @step.micros() * index, @to.micros())

  min(@from + @step * index, @to)
}

// The first, highest, lowest and last of the best prices that an interval had.
pub type Ohlc {
  pub readonly open: Fraction,
  pub readonly high: Fraction,
  pub readonly low: Fraction,
  pub readonly close: Fraction,
  pub readonly high_at: Moment,  // when the high was first reached
  pub readonly low_at: Moment,
  open_at: ProofOnly<Moment>,
  close_at: ProofOnly<Moment>,  // when the price last changed
}
  claim not @high.exact().is_below(@open.exact()) and not @open.exact().is_below(@low.exact())
  claim not @high.exact().is_below(@close.exact()) and not @close.exact().is_below(@low.exact())

// These are right, as far as can be told from the best price at one moment.
spec fn Ohlc.fits(self, best: Ratio?, at: Moment) -> Bool {
  price = best else return at != @open_at and at != @high_at and at != @low_at and at != @close_at
  (open, high, low, close) = (@open.exact(), @high.exact(), @low.exact(), @close.exact())
  at >= @open_at
    and (if at == @open_at { price == open })
    and (if at >= @close_at { price == close })
    and not high.is_below(price)
    and (if at < @high_at { price.is_below(high) })
    and (if at == @high_at { price == high })
    and not price.is_below(low)
    and (if at < @low_at { low.is_below(price) })
    and (if at == @low_at { price == low })
}

spec fn Ohlc.is_within(self, start: Moment, end: Moment) -> Bool {
  start <= @open_at <= @high_at <= @close_at < end and @open_at <= @low_at <= @close_at
}

fn Ohlc.new(price: Fraction, at: Moment) -> Ohlc {
  Ohlc {
    open: price,
    high: price,
    low: price,
    close: price,
    high_at: at,
    low_at: at,
    open_at: proof_only(at),
    close_at: proof_only(at),
  }
}

fn Ohlc.add(edit self, price: Fraction, at: Moment) {
  claim every start: Moment, end: Moment {
    if (old self).is_within(start, at) and at < end { @is_within(start, end) }
  }

  claim if (old self).is_within(old @open_at, at) {
    (every earlier: Book {
      if earlier.now < at and (old self).fits(earlier.price(), earlier.now) {
        @fits(earlier.price(), earlier.now)
      }
    })
      and every later: Moment {
        if later >= at { @fits(price.exact(), later) }
      }
  }

  if price == @close { return }  // Most quotes don't move the best price.
  @close = price
  @close_at = proof_only(at)
  if price.compare(@high) > 0 {
    @high = price
    @high_at = at
  } else if price.compare(@low) < 0 {
    @low = price
    @low_at = at
  }
}

// It has no prices if there was no best price at any time in the interval.
pub data Candle {
  prices: Ohlc? = none,
  missing_rates: Set<Text> = Set(),

  // Whether the walks that it came from were. One that came from none has to be right.
  is_faithful: ProofOnly<Bool> = proof_only(true),
}

spec fn Candle.fits(self, book: Book) -> Bool {
  (if @prices is some(prices) { prices.fits(book.price(), book.now) } else { book.price() is none })
    and every currency: Text {
      if book.lacks_rate(currency) { @missing_rates.has(currency) }
    }
}

// It's right about every microsecond from `start` until just before `end`, and about no other.
spec fn Candle.sums_up(self, state: State, side: Side, start: Moment, end: Moment) -> Bool {
  (every book: Book {
    if lookup.stood(book, state, side, start, end) { @fits(book) }
  })
    and (if @prices is some(prices) { prices.is_within(start, end) })
    and every currency in @missing_rates {
      any book: Book {
        lookup.stood(book, state, side, start, end) and book.lacks_rate(currency)
      }
    }
}

fn Candle.add(edit self, book: Book) {
  claim every currency: Text {
    @missing_rates.has(currency)
      == ((old @missing_rates).has(currency) or book.lacks_rate(currency))
  }

  claim every start: Moment, end: Moment {
    if start <= book.now < end
        and (if old @prices is some(prices) { prices.is_within(start, book.now) }) {
      if @prices is some(prices) { prices.is_within(start, end) }
    }
  }

  claim if (if old @prices is some(prices) { prices.is_within(prices.open_at, book.now) }) {
    every other: Book {
      if (if other.now < book.now { (old self).fits(other) } else { other.is_like(book) }) {
        @fits(other)
      }
    }
  }

  @missing_rates.extend(book.missing_rates())
  best = book.best else return
  if edit @prices is some(prices) {
    prices.add(best.per_gram, book.now)
  } else {
    @prices = Ohlc(best.per_gram, book.now)
  }
}

// Returns a candle for each interval. The history stops at `now`, since a price that would be the
// best once another expires may yet be replaced.
pub fn candles(state: State, side: Side, intervals: Intervals, now: Moment) -> List<Candle> {
  claim result.size == intervals.count()
  claim every index, candle in result {
    if state.is_valid() and candle.is_faithful {
      candle.sums_up(
        state,
        side,
        intervals.start(index),
        min(intervals.start(index + 1), now + 1us),
      )
    }
  }

  var found = List<Candle>(), replay = Replay(state, side, intervals.from)
  for index in 0..intervals.count() {
    invariant found.size == index and replay.book.side == side
    invariant if replay.is_faithful() {
      replay.is_in_step(state)
        and replay.book.now == max(intervals.from, min(intervals.start(index), now + 1us))
    }

    found.push(next_candle(edit replay, state, min(intervals.start(index + 1), now + 1us)))
  }

  found
}

// Sums up the time from where the replay is until just before `end`.
fn next_candle(edit replay: Replay, state: State, end: Moment) -> Candle {
  claim replay.book.side == old replay.book.side
    and replay.book.now == max(end, old replay.book.now)
  claim result.is_faithful == replay.is_faithful()
  claim if replay.is_faithful() { (old replay).is_faithful() }
  claim if replay.is_faithful() and (old replay).is_in_step(state) {
    replay.is_in_step(state)
      and if state.is_valid() {
        result.sums_up(state, replay.book.side, old replay.book.now, end)
      }
  }

  claim if end <= old replay.book.now { result.prices is none and result.missing_rates.is_empty() }

  spec first = replay
  var candle = Candle {}
  while replay.book.now < end {
    invariant replay.book.side == first.book.side and replay.book.now <= max(end, first.book.now)
    invariant first.book.now <= replay.book.now
    invariant if replay.is_faithful() { first.is_faithful() }
    invariant if replay.is_faithful() and first.is_in_step(state) {
      replay.is_in_step(state)
        and if state.is_valid() {
          candle.sums_up(state, first.book.side, first.book.now, replay.book.now)
        }
    }

    invariant if end <= first.book.now { candle.prices is none and candle.missing_rates.is_empty() }

    candle.add(replay.book)
    replay.advance(state, end)
  }

  candle.is_faithful = proof_only(replay.is_faithful())
  candle
}
