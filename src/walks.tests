import ./model { Tick, World }

test "a walk gives each of its side's later quotes once, in order" (
  world: World,
  side: Side,
  tick: Tick,
) {
  (state, moment) = (world.saved(), world.pace.moment(tick))
  var walk = QuoteWalk.after(state, side, moment)
  later = state.quotes.all()
    .to_list()
    .filter(((key, _)) => side_of(key) == side.name and quote_time(key) > moment)
  for row in later.sorted_by(
    (((_, dealer, product, at, number), _)) => (at, dealer[..], product[..], number)
  ) {
    expect walk.next == row
    walk.step(state)
  }

  expect walk.next is none
}

test "a walk gives each later rate once, in order" (world: World, tick: Tick) {
  (state, moment) = (world.saved(), world.pace.moment(tick))
  var walk = RateWalk.after(state, moment)
  later = state.rates.all().to_list().filter(((key, _)) => rate_time(key) > moment)
  for row in later.sorted_by((((currency, at, number), _)) => (at, currency[..], number)) {
    expect walk.next == row
    walk.step(state)
  }

  expect walk.next is none
}
