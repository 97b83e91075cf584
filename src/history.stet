// The opening, high, low and closing best prices of one side, over a run of intervals.
import ./book { Book }
import ./fraction { Fraction }
import ./lookup
import ./market { Side }
import ./state { State }

// From `from` until just before `to`, in intervals of `step`. The last may be shorter.
pub data Intervals { from: Moment, to: Moment, step: Duration } where from < to and step > 0s

pub fn Intervals.count(self) -> Int { @index_of(@to - 1us) + 1 }
pub fn Intervals.start(self, index: Int) -> Moment { min(@from + @step * index, @to) }
fn Intervals.index_of(self, moment: Moment) -> Int { (moment - @from) / @step }

// The first, highest, lowest and last of the best prices that an interval had.
pub type Ohlc {
  pub readonly open: Fraction,
  pub readonly high: Fraction,
  pub readonly low: Fraction,
  pub readonly close: Fraction,
  pub readonly high_at: Moment,  // when the high was first reached
  pub readonly low_at: Moment,
}
  claim not @high.exact().is_below(@open.exact()) and not @open.exact().is_below(@low.exact())
  claim not @high.exact().is_below(@close.exact()) and not @close.exact().is_below(@low.exact())

fn Ohlc.new(price: Fraction, at: Moment) -> Ohlc {
  Ohlc { open: price, high: price, low: price, close: price, high_at: at, low_at: at }
}

fn Ohlc.add(edit self, price: Fraction, at: Moment) {
  if price == @close { return }  // Most quotes don't move the best price.
  @close = price
  if price.compare(@high) > 0 {
    @high = price
    @high_at = at
  } else if price.compare(@low) < 0 {
    @low = price
    @low_at = at
  }
}

// It has no prices if there was no best price at any time in the interval.
pub data Candle { prices: Ohlc? = none, missing_rates: Set<Text> = Set() }

fn Candle.add(edit self, book: Book, at: Moment) {
  @missing_rates.extend(book.missing_rates())
  best = book.best else return
  if edit @prices is some(prices) {
    prices.add(best.per_gram, at)
  } else {
    @prices = Ohlc(best.per_gram, at)
  }
}

// Returns a candle for each interval. The history stops at `now`, since a price that would be the
// best once another expires may yet be replaced.
pub fn candles(state: State, side: Side, intervals: Intervals, now: Moment) -> List<Candle> {
  var found = List.filled(intervals.count(), Candle {})
  replay(state, side, intervals.from, min(intervals.to, now + 1us), (book, until) => {
    for index in intervals.index_of(book.now)..=intervals.index_of(until - 1us) {
      found[index].add(book, max(book.now, intervals.start(index)))
    }
  })

  found
}

// Cuts the time from `from` until just before `to` into stretches in which nothing happens, and
// passes `visit` each one's book and end. All that shares a timestamp happens at once, so a book
// that's partway through those changes is never seen.
fn replay(state: State, side: Side, from: Moment, to: Moment, visit: fn(Book, Moment)) {
  if from >= to { return }
  var book = lookup.book_at(state, side, from)
  var quotes = state.quotes.all_by(it => it.time).after((side.name, from)).before((side.name, to))
  var rates = state.rates.all_by(it => it.time).after(from).before(to)
  var next_quote = quotes.next().map(row => row.value().quote(row.key()))
  var next_rate = rates.next().map(row => row.value().rate(row.key()))
  loop {
    next_news = min(next_quote?.at else to, next_rate?.at else to)
    until = min(next_news, book.next_expiry else to)
    visit(book, until)
    if until == to { return }

    book.advance(until)
    while next_rate is some(rate) and rate.at == until {
      book.add_rate(rate)
      next_rate = rates.next().map(row => row.value().rate(row.key()))
    }

    while next_quote is some(quote) and quote.at == until {
      book.add_quote(quote)
      next_quote = quotes.next().map(row => row.value().quote(row.key()))
    }
  }
}
