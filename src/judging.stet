// Compares a trade with the best price that the firm could have had at that moment.
import ./book { Book, Offer }
import ./fraction { Fraction, Ratio }
import ./lookup
import ./market { Direction, Rate, Side, Trade }
import ./state { State }

// The first three say how the firm did. `no_rate` means that the trade's own currency had no rate
// yet, and `no_quote` that there was no best price.
pub type Verdict = better | equal | worse | no_rate | no_quote

// In dirhams. It's negative if the firm did worse than the best price.
pub data Gain { per_gram: Fraction, total: Fraction }

pub data Judgment {
  book: Book,
  rate: Rate?,  // for the trade's own currency, unless that's the dirham
  per_gram: Fraction?,
  gain: Gain? = none,
  verdict: Verdict,
}

spec fn right_verdict(direction: Direction, own_price: Ratio?, best: Offer?) -> Verdict {
  price = own_price else return :no_rate
  offer = best else return :no_quote
  if price.is_below(offer.per_gram.exact()) {
    return if direction == :buy { :better } else { :worse }
  }

  if offer.per_gram.exact().is_below(price) {
    return if direction == :sell { :better } else { :worse }
  }

  :equal
}

pub fn judge(state: State, trade: Trade) -> Judgment {
  // A purchase is judged by the asks that stood at its own moment, and a sale by the bids.
  claim result.book.now == trade.at
  claim result.book.side == if trade.direction == :buy { Side.ask } else { Side.bid }
  claim lookup.has_only_latest(result.book, state) and lookup.has_all_latest(result.book, state)
  claim result.rate == result.book.rates.get(trade.terms.currency)

  // Nothing from after the trade is used, and no quote that had expired.
  claim if result.rate is some(rate) { rate.at <= trade.at }
  claim if result.book.best is some(best) {
    best.quote.at <= trade.at < best.quote.expires
      and if best.rate is some(rate) { rate.at <= trade.at }
  }

  claim result.verdict == right_verdict(
    trade.direction,
    market.exact_price(trade.terms, result.rate),
    result.book.best,
  )

  // A loss is never reported as a gain, nor a gain as a loss.
  claim if result.gain is some(gain) {
    (gain.total.top() > 0) == (result.verdict == :better)
      and (gain.total.top() < 0) == (result.verdict == :worse)
  }

  book = lookup.book_at(state, trade.direction.side, trade.at)
  rate = book.rates.get(trade.terms.currency)
  per_gram = market.convert(trade.terms, rate)
    else return Judgment { book, rate, per_gram: none, verdict: :no_rate }

  best = book.best else return Judgment { book, rate, per_gram, verdict: :no_quote }
  gain = match trade.direction {
    :buy => best.per_gram.minus(per_gram)
    :sell => per_gram.minus(best.per_gram)
  }

  verdict: Verdict = match book.side.compare(per_gram, best.per_gram) {
    1 => :better
    0 => :equal
    else => :worse
  }

  total = gain.times(trade.terms.pure_grams())
  Judgment { book, rate, per_gram, gain: Gain { per_gram: gain, total }, verdict }
}
