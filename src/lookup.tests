import server/scenarios { kill, start }
import ./client { clerk, gram_at, post_quotes, quote, supervisor, today }
import ./market { Direction, Trade }
import ./model { Deal, Money, QuotePost, RatePost, World }
import ./replies { best_at }
import ./samples
import ./scenes

test "the best price is the model's at every tick" (world: World, side: Side) {
  state = world.saved()
  for at in 0..=2 * model.last_tick {
    book = book_at(state, side, world.pace.moment(at))
    expect model.is_same(book.best.map(offer => copy offer.per_gram), world.best(side, at))
    expect book.best?.quote == world.best_quote(side, at).map(post => post.quote(world.pace))
    missing = Money.all.filter(currency => world.lacks_rate(side, at, currency))
    expect book.missing_rates() == missing.map(currency => currency.code()).sorted()
  }
}

test "a quote is found at both ends of its life, however long that is" {
  lasts = min(each(Length.all).longest, 80_000_000h) + each(-1us, 0us, 1us)
  first = samples.quote("noor", 300, 0, 0)
  quote = Quote { ..first, expires: first.at + lasts }
  var state = State()
  state.add_quote(:ask, quote)
  for at in [quote.at, quote.expires - 1us] { expect book_at(state, :ask, at).best?.quote == quote }
  for at in [quote.at - 1us, quote.expires] { expect series_in_use(state, :ask, at) == [] }
}

// ## What the server doesn't read

test "a bar that was withdrawn isn't read, though it hasn't expired" with scenarios {
  scenes.with_rigged_store(() => {
    start([])
    _ = post_quotes([
      quote("idle", "ask", gram_at("300"), "06:00:00", "23:00:00"),
      quote("idle", "ask", gram_at("300"), "07:00:00", "07:00:00"),
    ])

    kill()
    start(["UNREADABLE=idle"])
    expect best_at("06:59:59").status() == 503 and best_at("07:00:00").status() == 200
  })
}

// Rows are never removed, so any that a lookup reads needlessly would slow it for good.
test "no lookup reads a series that hadn't begun, or that had no quote left to stand" (
  first: QuotePost,
  others: List<QuotePost>,
  is_loose: Bool,
) with scenarios {
  set_time_limit(120s)
  (pace, side) = (model.Pace.microseconds, first.side)
  posts = ([first] + others).map(post => QuotePost { ..post, side, dealer: :a, is_bar: true })
  world = World { pace, quotes: posts, rates: [] }
  scenes.with_rigged_store(() => {
    start(if is_loose { ["LOOSE=idle"] } else { [] })
    for post in posts {
      quote = Quote { ..post.quote(pace), dealer: "idle" }
      client.send([(side, quote)], [])
      if post.is_struck() {
        expect client.strike("idle", side.name, "{quote.at}", "bar").status() == 201
      }
    }

    kill()
    start(["LOOSE="])
    for tick in 0..=2 * model.last_tick {
      best = clerk().get("/best?at={pace.moment(tick)}")
      is_empty = best.json_at(side.name) == `{"best":null,"missing_rates":[]}`
      expect is_empty == world.standing(side, tick).is_empty()
    }

    kill()
    start(["UNREADABLE=idle"])
    for tick in -1..=2 * model.last_tick {
      is_between = posts.any(post => post.at <= tick) and posts.any(post => tick < post.at)
      if is_between or not world.standing(side, tick).is_empty() { continue }
      at = pace.moment(tick)
      direction = if side == :ask { Direction.buy } else { :sell }
      _ = client.record("T{tick}", Trade { ..samples.trade(direction, 300, 0), at })
      for path in ["/best?at={at}", "/trades/T{tick}"] {
        expect supervisor().get(path).status() == 200
      }
    }

    // This has to read them, so it shows that they can't be read.
    expect clerk().get("/history?from={pace.moment(-1)}&to={today("08:00:00")}").status() == 503
  })
}

test "no lookup reads a rate, unless its trade or a quote that stands is in that currency" (
  world: World,
  direction: Direction,
  deal: Deal,
) with scenarios {
  set_time_limit(120s)
  scenes.with_rigged_store(() => {
    start([])
    client.send_posts(
      world.quotes,
      world.rates + [RatePost { is_euro: true, halves: 1, at: 0 }],
      world.pace,
    )
    kill()
    start(["UNREADABLE=EUR"])
    for tick in 0..=model.last_tick {
      in_euros = Side.all.filter(side => {
        world.standing(side, tick).any(post => post.deal.money == :eur)
      })

      best = supervisor().get("/best?at={world.pace.moment(tick)}")
      expect best.status() == if in_euros.is_empty() { 200 } else { 503 }

      expect client.record("T{tick}", world.trade(direction, deal, tick)).status() == 201
      needs_rate = deal.money == :eur or in_euros.has(direction.side)
      expect supervisor().get("/trades/T{tick}").status() == if needs_rate { 503 } else { 200 }
    }
  })
}
