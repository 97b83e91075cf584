import ./model { Money, World }
import ./samples

test "the best price is the model's at every tick" (world: World, side: Side) {
  state = world.saved()
  for at in 0..=2 * model.last_tick {
    book = book_at(state, side, world.pace.moment(at))
    expect model.is_same(book.best.map(offer => copy offer.per_gram), world.best(side, at))
    expect book.best?.quote == world.leader(side, at).map(post => post.quote(world.pace))
    missing = Money.all.filter(currency => world.lacks_rate(side, at, currency))
    expect book.missing_rates() == missing.map(currency => currency.code()).sorted()
  }
}

test "a quote is found at both ends of its life, however long that is" {
  lasts = min(each(Length.all).longest, 80_000_000h) + each(-1us, 0us, 1us)
  first = samples.quote("noor", 300, 0, 0)
  quote = Quote { ..first, expires: first.at + lasts }
  var state = State()
  state.add_quote(:ask, quote)
  for at in [quote.at, quote.expires - 1us] { expect book_at(state, :ask, at).best?.quote == quote }
  for at in [quote.at - 1us, quote.expires] { expect series_in_use(state, :ask, at) == [] }
}
