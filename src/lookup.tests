import ./model { Money, World }

test "the best price is the model's at every tick" (world: World, side: Side) {
  state = world.saved()
  for at in 0..=2 * model.last_tick {
    book = book_at(state, side, world.pace.moment(at))
    expect model.is_same(book.best.map(offer => copy offer.per_gram), world.best(side, at))
    expect book.best?.quote == world.leader(side, at).map(post => post.quote(world.pace))
    missing = Money.all.filter(currency => world.lacks_rate(side, at, currency))
    expect book.missing_rates() == missing.map(currency => currency.code()).sorted()
  }
}
