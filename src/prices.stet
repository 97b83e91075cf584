// The routes that clerks and supervisors read prices from.
import json { Json }
import server/http { Later, Request }
import server/verbs { Verbs }
import ./access { Reader }
import ./history { Candle, Intervals }
import ./lookup
import ./queries
import ./refusals
import ./state { database }
import ./times { SentTime }
import ./views { BookView, CandleView }

pub fn add_routes(edit router: http.Router<Text>) {
  router.read("GET /best", best)

  // It reads every quote in the period, which may be years long.
  router.with(http.Options { slow: :finish }, group => group.read("GET /history", show_history))
}

data BestQuery is http.Query { at: SentTime? = none }
data BestPrices is Json { at: Moment, bid: BookView, ask: BookView }

fn best(_: Reader, request: Request, query: Later<BestQuery>) -> BestPrices {
  when = queries.read(request, query)
  now = Clock.now()
  at = if when.at is some(sent) { times.not_in_future("at", sent, now) } else { now }
  database.read(request, state => BestPrices {
    at,
    bid: BookView.of(lookup.book_at(state, :bid, at)),
    ask: BookView.of(lookup.book_at(state, :ask, at)),
  })
}

const max_intervals = 10_000

type Seconds = Int where it >= 1
data HistoryQuery is http.Query { from: SentTime, to: SentTime, step: Seconds? = none }

fn HistoryQuery.intervals(self) -> Intervals {
  (from, to) = times.period(@from, @to)
  step = if @step is some(seconds) { Duration.from_seconds(seconds) } else { to - from }
  intervals = Intervals { from, to, step }
  if intervals.count() > max_intervals {
    fail refusals.bad_field("step", "gives over 10,000 intervals")
  }

  intervals
}

data IntervalView { from: Moment, to: Moment, bid: CandleView, ask: CandleView }
data History is Json { intervals: List<IntervalView> }

fn History.of(intervals: Intervals, bids: [Candle], asks: [Candle]) -> History {
  History {
    intervals: List.filled_by(intervals.count(), index => IntervalView {
      from: intervals.start(index),
      to: intervals.start(index + 1),
      bid: CandleView.of(bids[index]),
      ask: CandleView.of(asks[index]),
    }),
  }
}

fn show_history(_: Reader, request: Request, query: Later<HistoryQuery>) -> History {
  read_both_sides(request, queries.read(request, query).intervals(), Clock.now())
}

// Each side has its own read, since the store may cut a long one short to compact its files. If a
// late post comes between them, the bids are read again, so that both sides have it.
fn read_both_sides(request: Request, intervals: Intervals, now: Moment) -> History {
  end = min(intervals.to, now + 1us)
  (rows, earlier_bids) = database.read(request, state => {
    (lookup.rows_before(state, end), history.candles(state, :bid, intervals, now))
  })

  database.read(request, state => {
    is_current = rows == lookup.rows_before(state, end)
    bids = if is_current { earlier_bids } else { history.candles(state, :bid, intervals, now) }
    History.of(intervals, bids, history.candles(state, :ask, intervals, now))
  })
}
