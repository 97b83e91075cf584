import ./model { Deal, Tick, World }
import ./samples { quote, rate, second, trade }
import ./gold

// From second 10 until second 20, the best bid is 299 and the best ask is 301.
fn market_day() -> State {
  var state = State()
  state.add_quote(:bid, quote("a", 299, 10, 20))
  state.add_quote(:ask, quote("a", 301, 10, 20))
  state
}

fn summary(state: State, deal: Trade) -> Text {
  judgment = judge(state, deal)
  gain = judgment.gain else return judgment.verdict.name
  "{judgment.verdict.name} {gain.total.rounded_text(2)}"
}

test "a purchase is compared with the best ask, and a sale with the best bid" {
  state = market_day()
  expect summary(state, trade(:buy, 300, 15)) == "better 1.00"
  expect summary(state, trade(:buy, 301, 15)) == "equal 0.00"
  expect summary(state, trade(:buy, 303, 15)) == "worse -2.00"
  expect summary(state, trade(:sell, 300, 15)) == "better 1.00"
  expect summary(state, trade(:sell, 299, 15)) == "equal 0.00"
  expect summary(state, trade(:sell, 297, 15)) == "worse -2.00"
}

expect summary(market_day(), trade(:buy, 301.000001, 15)) == "worse 0.00"

test "the total is for the pure gold in the trade" {
  terms = gold.Terms {
    price: 300_000,
    currency: "AED",
    weight: 1,
    unit: :kilogram,
    purity: :fineness(995),
  }

  expect summary(market_day(), Trade { ..trade(:buy, 1, 15), terms }) == "worse -505.00"
}

test "a quote counts from its own instant until it expires" {
  deal = trade(:buy, 301, 10)
  expect summary(market_day(), deal) == "equal 0.00"
  expect summary(market_day(), Trade { ..deal, at: second(10) - 1us }) == "no_quote"
  expect summary(market_day(), trade(:buy, 301, 20)) == "no_quote"
}

test "a later rate converts neither the trade nor a quote" {
  var state = market_day()
  state.add_quote(:ask, quote("b", 70, 10, 20, "USD"))
  state.add_rate(rate("USD", 4, 16))
  state.add_rate(rate("USD", 1, 17))
  expect summary(state, trade(:buy, 75, 15, "USD")) == "no_rate"
  expect summary(state, trade(:buy, 300, 15)) == "better 1.00"
  expect summary(state, trade(:buy, 75, 16, "USD")) == "worse -20.00"
}

test "a struck quote decides no verdict, and nor does the quote that it replaced" {
  var state = market_day()
  samples.add_struck(edit state, :ask, quote("b", 30, 10, 20))
  samples.add_struck(edit state, :bid, quote("a", 2990, 15, 17))
  expect summary(state, trade(:buy, 301, 15)) == "equal 0.00"
  expect summary(state, trade(:sell, 299, 14)) == "equal 0.00"
  expect summary(state, trade(:sell, 299, each(15, 17))) == "no_quote"
}

test "the verdict and the gain are the model's" (
  world: World,
  direction: Direction,
  deal: Deal,
  at: Tick,
) {
  judgment = judge(world.saved(), world.trade(direction, deal, at))
  gain = world.gain(direction, deal, at) else {
    expect judgment.verdict
      == if world.per_gram(deal, at) is none { Verdict.no_rate } else { :no_quote }
    return
  }

  expect model.is_same(judgment.gain?.per_gram, gain)
  expect model.is_same(judgment.gain?.total, deal.worth_at(gain))
  expect judgment.verdict == [Verdict.worse, :equal, :better][gain.top.sign() + 1]
}

test "deleting all that's timestamped after a trade changes nothing about it" (
  world: World,
  direction: Direction,
  deal: Deal,
  at: Tick,
) {
  made = world.trade(direction, deal, at)
  until_then = World {
    pace: world.pace,
    quotes: world.quotes.filter(post => post.at <= at),
    rates: world.rates.filter(post => post.at <= at),
  }

  (judgment, then) = (judge(world.saved(), made), judge(until_then.saved(), made))
  expect judgment.verdict == then.verdict and judgment.gain == then.gain
  expect judgment.rate == then.rate and judgment.book.best == then.book.best
}
