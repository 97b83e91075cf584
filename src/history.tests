import ./market { Quote, Rate }
import ./model { Few, Money, Tick, World, is_same }
import ./samples { quote, rate, second }

// Describes each interval's asks as "open high low close", or "-" if it had none.
fn asks(
  quotes: [Quote],
  rates: [Rate],
  from: Int,
  to: Int,
  step: Int,
  now: Int = 1000,
  struck: [Quote] = [],
) -> List<Text> {
  var state = State()
  for sample in quotes { state.add_quote(:ask, sample) }
  for sample in struck { samples.add_struck(edit state, :ask, sample) }
  for sample in rates { state.add_rate(sample) }
  intervals = Intervals { from: second(from), to: second(to), step: step * 1s }
  candles(state, :ask, intervals, second(now)).map(candle => {
    ohlc = candle.prices else return "-"
    [ohlc.open, ohlc.high, ohlc.low, ohlc.close]
      .map(price => price.rounded_text(1))
      .join(" ")
      .replace(".0", "")
  })
}

test "an expiry moves the price, and an interval opens with what already stood" {
  quotes = [quote("a", 300, 0, 15), quote("b", 302, 0, 30), quote("c", 299, 12, 13)]
  expect asks(quotes, [], 5, 40, 10)
    == ["300 300 299 300", "302 302 302 302", "302 302 302 302", "-"]
}

test "an interval includes its start but not its end" {
  expect asks([quote("a", 300, 10, 20)], [], 0, 30, 10) == ["-", "300 300 300 300", "-"]
}

test "a gap has no price, so an interval opens and closes with the first and last that it had" {
  expect asks([quote("a", 300, 2, 4), quote("a", 301, 6, 8)], [], 0, 10, 10) == ["300 301 300 301"]
}

test "a new rate moves the price" {
  rates = [rate("USD", 3, 2), rate("USD", 4, 5), rate("USD", 3.5, 7)]
  expect asks([quote("a", 100, 0, 99, "USD")], rates, 0, 10, 10) == ["300 400 300 350"]
}

test "a price that lasted no time at all isn't a high or a low" {
  quotes = [
    quote("a", 300, 0, 5),
    quote("b", 400, 0, 99),
    quote("a", 1, 5, 99),
    quote("a", 301, 5, 99),
  ]
  expect asks(quotes, [], 0, 10, 10) == ["300 301 300 301"]
}

test "a struck quote is left out, and the quote that it replaced doesn't come back" {
  quotes = [quote("a", 300, 0, 99), quote("b", 302, 0, 99), quote("a", 301, 20, 99)]
  struck = [quote("a", 30, 5, 15)]
  expect asks(quotes, [], 0, 30, 10, struck: struck)
    == ["300 302 300 302", "302 302 302 302", "301 301 301 301"]
  expect asks(quotes, [], 5, 20, 15, struck: struck) == ["302 302 302 302"]
}

test "the history stops at the present" {
  quotes = [quote("a", 300, 0, 8), quote("b", 400, 0, 99)]
  expect asks(quotes, [], 0, 20, 10, now: 7) == ["300 300 300 300", "-"]
  expect asks(quotes, [], 10, 20, 10, now: 7) == ["-"]
}

test "a quote, an expiry or a rate counts from its own microsecond, at an interval's edge" {
  (offset, first, next) = each(
    (-1us, "300 400 300 400", "400 400 400 400"),
    (0us, "300 300 300 300", "400 400 400 400"),
    (1us, "300 300 300 300", "300 400 300 400"),
  )

  at = second(10) + offset
  (cheap, dear) = (quote("a", 300, 0, 99), quote("a", 400, 0, 99))
  expect asks([cheap, Quote { ..dear, at }], [], 0, 20, 10) == [first, next]
  expect asks([Quote { ..cheap, expires: at }, Quote { ..dear, dealer: "b" }], [], 0, 20, 10)
    == [first, next]

  rates = [rate("USD", 3, 0), Rate { ..rate("USD", 4, 0), at }]
  expect asks([quote("a", 100, 0, 99, "USD")], rates, 0, 20, 10) == [first, next]
}

test "each candle is made of the model's best prices" (
  world: World,
  side: Side,
  from: Tick,
  length: Tick,
  step: Few,
  until: Tick,
) {
  pace = world.pace
  (to, now, width) = (from + length + 1, 2 * until, step * pace.stride())
  intervals = Intervals {
    from: pace.moment(from),
    to: pace.moment(to),
    step: pace.moment(width) - pace.moment(0),
  }

  found = candles(world.saved(), side, intervals, pace.moment(now))
  ticks = List.filled_by(to - from, offset => from + offset).chunks(width).map(chunk => copy chunk)
  expect found.size == ticks.size
  for index, candle in found {
    past = ticks[index].filter(at => at <= now)
    prices = past.filter_map(at => world.best(side, at))
    expect is_same(candle.prices?.open, prices.first())
    expect is_same(candle.prices?.high, model.highest(prices))
    expect is_same(candle.prices?.low, model.lowest(prices))
    expect is_same(candle.prices?.close, prices.last())
    if candle.prices is some(ohlc) {
      for (price, reached) in [(ohlc.high, ohlc.high_at), (ohlc.low, ohlc.low_at)] {
        expect past
            .first_where(at => is_same(price, world.best(side, at)))
            .map(at => pace.moment(at))
          == reached
      }
    }

    for currency in Money.all {
      lacked = past.any(at => world.lacks_rate(side, at, currency))
      expect candle.missing_rates.has(currency.code()) == lacked
    }
  }
}
