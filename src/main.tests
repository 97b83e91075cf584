// Tests of the whole server, across its routes. Each route's own are beside its module.
import json
import tasks
import server/scenarios { Reply }
import ./client {
  clerk, feed, gram_at, post_quotes, post_rates, post_trade, quote, rate, supervisor, trade,
}
import ./market { Direction, Side }
import ./model { Deal, Tick, World }
import ./replies { morning, references }
import ./scenes { Restart, restart, with_server }

with scenarios

// A rate, a quote and a trade. The trade can only be judged equal if all three were saved.
fn send_part(part: Int) -> Reply {
  caller = if part < 2 { feed() } else { clerk() }
  by = caller.with_header("idempotency-key", "part-{part}")
  match part {
    0 => post_rates([rate("USD", "4", "08:00:00")], by)
    1 => post_quotes([quote("noor", "ask", gram_at("75", "USD"), "08:00:00", "08:30:00")], by)
    else => post_trade(trade("T-1", "buy", gram_at("300"), "08:10:00"), by)
  }
}

test "whatever fails, what was accepted is kept, and a retry doesn't record a trade twice" {
  set_time_limit(120s)
  with_server(() => {
    replies = simulate(() => tasks.map_index(3, part => send_part(part)))
    for part, reply in replies {
      if reply.end is not :status(201) { expect send_part(part).status() == 201 }
    }

    listed = supervisor().get("/trades?{morning()}")
    expect references(listed) == ["T-1"] and listed.text_at("trades.0.verdict") == "equal"
  })
}

// ## Against the model

// Compares a field of a reply with one of the model's prices, or with null.
fn expect_shown(reply: Reply, field: Str, price: model.Ratio?, places: Int = 4) {
  expect reply.json_at(field) == (price.map(known => json.quote(known.shown(places))) else "null")
}

fn expect_best(world: World, at: Int) {
  reply = clerk().get("/best?at={world.pace.moment(at)}")
  for side in Side.all {
    best = world.best_quote(side, at) else {
      expect reply.json_at("{side.name}.best") == "null"
      continue
    }

    expect_shown(reply, "{side.name}.best.aed_per_gram", world.best(side, at))
    sent = best.quote(world.pace)
    shown = ["dealer", "product", "at", "expires"].map(
      name => reply.text_at("{side.name}.best.quote.{name}")
    )
    expect shown == [sent.dealer, sent.product, "{sent.at}", "{sent.expires}"]
  }
}

// Reads twelve ticks, in intervals of a second. If they take less than that, there's just one.
fn expect_history(world: World, from: Int) {
  period = "from={world.pace.moment(from)}&to={world.pace.moment(from + 12)}"
  reply = clerk().get("/history?{period}&step=1")
  width = if world.pace == :microseconds { 12 } else { world.pace.stride() }
  expect reply.int_at("intervals.size") == 12 / width
  for index in 0..12 / width {
    ticks = List.filled_by(width, offset => from + index * width + offset)
    expect reply.text_at("intervals.{index}.from") == "{world.pace.moment(ticks[0])}"
    for side in Side.all {
      field = "intervals.{index}.{side.name}.prices"
      prices = ticks.filter_map(at => world.best(side, at))
      if prices.is_empty() {
        expect reply.json_at(field) == "null"
        continue
      }

      expect_shown(reply, "{field}.open", prices.first())
      expect_shown(reply, "{field}.close", prices.last())
      for (name, price) in [("high", model.highest(prices)), ("low", model.lowest(prices))] {
        expect_shown(reply, "{field}.{name}", price)
        reached = ticks.first_where(at => model.is_equal(world.best(side, at), price))
        expect reply.text_at("{field}.{name}_at") == reached.map(at => "{world.pace.moment(at)}")
      }
    }
  }
}

fn expect_gain(world: World, direction: Direction, deal: Deal, at: Int) {
  expect client.record("T-1", world.trade(direction, deal, at)).status() == 201
  report = supervisor().get("/trades/T-1")
  gain = world.gain(direction, deal, at)
  expect_shown(report, "aed_per_gram", world.per_gram(deal, at))
  expect_shown(report, "gain_per_gram", gain)
  expect_shown(report, "gain", gain.map(known => deal.worth_at(known)), places: 2)
}

// The model's other tests have no disk, whose keys and indexes are kept in another way.
test "the server agrees with the model, after a restart partway through the posts" (
  world: World,
  how: Restart,
  from: Tick,
  direction: Direction,
  deal: Deal,
) {
  set_time_limit(120s)
  World { pace, quotes, rates } = world
  with_server(() => {
    client.send_posts(quotes[..quotes.size / 2], rates[..rates.size / 2], pace)
    restart(how)
    client.send_posts(quotes[quotes.size / 2..], rates[rates.size / 2..], pace)
    for at in 0..=model.last_tick { expect_best(world, at) }
    expect_history(world, from)
    expect_gain(world, direction, deal, from)
  })
}
