import ./model { Money, World }
import ./samples { second }

test "the best price is the model's at every second" (world: World, side: Side) {
  state = world.saved()
  for at in 0..=2 * model.last_second {
    book = book_at(state, side, second(at))
    expect model.is_same(book.best.map(offer => copy offer.per_gram), world.best(side, at))
    missing = Money.all.filter(currency => world.lacks_rate(side, at, currency))
    expect book.missing_rates() == missing.map(currency => currency.code()).sorted()
  }
}
