// The opening, high, low and closing best prices of one side, over a run of intervals.
import ./book { Book }
import ./fraction { Fraction }
import ./market { Side }
import ./replay { Replay }
import ./state { State }

// From `from` until just before `to`, in intervals of `step`. The last may be shorter.
pub data Intervals { from: Moment, to: Moment, step: Duration } where from < to and step > 0s

pub fn Intervals.count(self) -> Int { (@to - 1us - @from) / @step + 1 }
pub fn Intervals.start(self, index: Int) -> Moment { min(@from + @step * index, @to) }

// The first, highest, lowest and last of the best prices that an interval had.
pub type Ohlc {
  pub readonly open: Fraction,
  pub readonly high: Fraction,
  pub readonly low: Fraction,
  pub readonly close: Fraction,
  pub readonly high_at: Moment,  // when the high was first reached
  pub readonly low_at: Moment,
}
  claim not @high.exact().is_below(@open.exact()) and not @open.exact().is_below(@low.exact())
  claim not @high.exact().is_below(@close.exact()) and not @close.exact().is_below(@low.exact())

fn Ohlc.new(price: Fraction, at: Moment) -> Ohlc {
  Ohlc { open: price, high: price, low: price, close: price, high_at: at, low_at: at }
}

fn Ohlc.add(edit self, price: Fraction, at: Moment) {
  if price == @close { return }  // Most quotes don't move the best price.
  @close = price
  if price.compare(@high) > 0 {
    @high = price
    @high_at = at
  } else if price.compare(@low) < 0 {
    @low = price
    @low_at = at
  }
}

// It has no prices if there was no best price at any time in the interval.
pub data Candle { prices: Ohlc? = none, missing_rates: Set<Text> = Set() }

fn Candle.add(edit self, book: Book) {
  @missing_rates.extend(book.missing_rates())
  best = book.best else return
  if edit @prices is some(prices) {
    prices.add(best.per_gram, book.now)
  } else {
    @prices = Ohlc(best.per_gram, book.now)
  }
}

// Returns a candle for each interval. The history stops at `now`, since a price that would be the
// best once another expires may yet be replaced.
pub fn candles(state: State, side: Side, intervals: Intervals, now: Moment) -> List<Candle> {
  var found = List<Candle>(), replay = Replay(state, side, intervals.from)
  for index in 0..intervals.count() {
    found.push(next_candle(edit replay, state, min(intervals.start(index + 1), now + 1us)))
  }

  found
}

// Sums up the time from where the replay is until just before `end`.
fn next_candle(edit replay: Replay, state: State, end: Moment) -> Candle {
  var candle = Candle {}
  while replay.book.now < end {
    candle.add(replay.book)
    replay.advance(state, end)
  }

  candle
}
