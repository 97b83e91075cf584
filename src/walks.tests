import ./model { Tick, World }

test "a walk gives each of its side's later quotes once, in order" (
  world: World,
  side: Side,
  tick: Tick,
) {
  (state, moment) = (world.saved(), world.pace.moment(tick))
  var walk = QuoteWalk.after(state, side, moment)
  later = state.quotes.all().to_list().filter(((key, _)) => key.0 == side.name and key.3 > moment)
  for row in later.sorted_by(((key, _)) => (key.3, key.1[..], key.2[..], key.4)) {
    expect walk.next == row
    walk.step(state)
  }

  expect walk.next is none
}

test "a walk gives each later rate once, in order" (world: World, tick: Tick) {
  (state, moment) = (world.saved(), world.pace.moment(tick))
  var walk = RateWalk.after(state, moment)
  later = state.rates.all().to_list().filter(((key, _)) => key.1 > moment)
  for row in later.sorted_by(((key, _)) => (key.1, key.0[..], key.2)) {
    expect walk.next == row
    walk.step(state)
  }

  expect walk.next is none
}
