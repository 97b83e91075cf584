// Compares a trade with the best price that the firm could have had at that moment.
import ./book { Book, Offer }
import ./fraction { Fraction, Ratio }
import ./keys { QuoteKey }
import ./lookup
import ./market { Direction, Rate, Side, Trade }
import ./state { State }

// The first three say how the firm did. `no_rate` means that the trade's own currency had no rate
// yet, and `no_quote` that there was no best price.
pub type Verdict = better | equal | worse | no_rate | no_quote

// In dirhams. It's negative if the firm did worse than the best price.
pub data Gain { per_gram: Fraction, total: Fraction }

pub data Judgment {
  book: Book,
  rate: Rate?,  // for the trade's own currency, unless that's the dirham
  per_gram: Fraction?,
  gain: Gain? = none,
  verdict: Verdict,
}

spec fn right_verdict(direction: Direction, own_price: Ratio?, best: Offer?) -> Verdict {
  price = own_price else return :no_rate
  offer = best else return :no_quote
  if price.is_below(offer.per_gram.exact()) {
    return if direction == :buy { :better } else { :worse }
  }

  if offer.per_gram.exact().is_below(price) {
    return if direction == :sell { :better } else { :worse }
  }

  :equal
}

// The firm gains by paying less than it might have, or by being paid more.
spec fn saving(direction: Direction, dealt: Ratio, available: Ratio) -> Ratio {
  if direction == :buy { available.minus(dealt) } else { dealt.minus(available) }
}

proof fn saving_scales(direction: Direction, paid: Ratio, grams: Ratio, best: Ratio) {
  claim saving(direction, paid.over(grams), best)
    .times(grams)
    .equals(saving(direction, paid, best.times(grams)))
}

pub fn judge(state: State, trade: Trade) -> Judgment {
  // A purchase is judged by the asks that stood at its own moment, and a sale by the bids.
  claim result.book.now == trade.at
  claim result.book.side == if trade.direction == :buy { Side.ask } else { Side.bid }
  claim lookup.has_only_latest(result.book, state) and lookup.has_all_latest(result.book, state)
  claim result.rate == result.book.rates.get(trade.terms.currency)
    and lookup.knows_rate(result.book, state, trade.terms.currency)

  // Nothing from after the trade is used, and no quote that had expired.
  claim if result.rate is some(rate) { rate.at <= trade.at }
  claim if result.book.best is some(best) {
    best.quote.at <= trade.at < best.quote.expires
      and if best.rate is some(rate) { rate.at <= trade.at }
  }

  // Nor is it judged by a quote that's struck.
  claim if result.book.best is some(best) {
    any key: QuoteKey {
      state.stored_quote(key) == best.quote and not state.is_struck(key)
    }
  }

  claim result.verdict == right_verdict(
    trade.direction,
    market.exact_price(trade.terms, result.rate),
    result.book.best,
  )

  // A trade that was compared has a gain, and no other does.
  claim (result.gain is none) == (result.verdict is :no_rate | :no_quote)
  claim result.per_gram.map(price => price.exact()) == market.exact_price(trade.terms, result.rate)
  claim if result.gain is some(gain) {
    result.per_gram is some(price)
      and result.book.best is some(best)
      and gain.per_gram.exact()
        .equals(saving(trade.direction, price.exact(), best.per_gram.exact()))
  }

  // The total is what the trade's pure gold was worth at the best price, against what was paid.
  claim if result.gain is some(gain) {
    market.exact_rate(trade.terms, result.rate) is some(rate)
      and result.book.best is some(best)
      and gain.total.exact().equals(
        saving(
          trade.direction,
          trade.terms.exact_dirhams(rate),
          best.per_gram.exact().times(trade.terms.exact_pure_grams()),
        )
      )
  }

  // A loss is never reported as a gain, nor a gain as a loss.
  claim if result.gain is some(gain) {
    (gain.total.top() > 0) == (result.verdict == :better)
      and (gain.total.top() < 0) == (result.verdict == :worse)
  }

  var book = lookup.book_at(state, trade.direction.side, trade.at)
  lookup.add_latest_rates(edit book, state, [trade.terms.currency])
  rate = book.rates.get(trade.terms.currency)
  per_gram = market.convert(trade.terms, rate)
    else return Judgment { book, rate, per_gram: none, verdict: :no_rate }

  best = book.best else return Judgment { book, rate, per_gram, verdict: :no_quote }
  gain = match trade.direction {
    :buy => best.per_gram.minus(per_gram)
    :sell => per_gram.minus(best.per_gram)
  }

  verdict: Verdict = match book.side.compare(per_gram, best.per_gram) {
    1 => :better
    0 => :equal
    else => :worse
  }

  total = gain.times(trade.terms.pure_grams())
  spec paid = trade.terms.exact_dirhams(market.exact_rate(trade.terms, rate) else 1)
  spec grams = trade.terms.exact_pure_grams()
  prove per_gram.exact() == paid.over(grams)
  prove total.exact()
    == saving(trade.direction, paid.over(grams), best.per_gram.exact()).times(grams)
  proof saving_scales(trade.direction, paid, grams, best.per_gram.exact())
  Judgment { book, rate, per_gram, gain: Gain { per_gram: gain, total }, verdict }
}
