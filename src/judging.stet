// Compares a trade with the best price that the firm could have had at that moment.
import ./book { Book }
import ./fraction { Fraction }
import ./lookup
import ./market { Rate, Trade }
import ./state { State }

// The first three say how the firm did. `no_rate` means that the trade's own currency had no rate
// yet, and `no_quote` that there was no best price.
pub type Verdict = better | equal | worse | no_rate | no_quote

// In dirhams. It's negative if the firm did worse than the best price.
pub data Gain { per_gram: Fraction, total: Fraction }

pub data Judgment {
  book: Book,
  rate: Rate?,  // for the trade's own currency, unless that's the dirham
  per_gram: Fraction?,
  gain: Gain? = none,
  verdict: Verdict,
}

pub fn judge(state: State, trade: Trade) -> Judgment {
  book = lookup.book_at(state, trade.direction.side, trade.at)
  rate = book.rates.get(trade.terms.currency)
  per_gram = market.convert(trade.terms, rate)
    else return Judgment { book, rate, per_gram: none, verdict: :no_rate }

  best = book.best else return Judgment { book, rate, per_gram, verdict: :no_quote }
  gain = match trade.direction {
    :buy => best.per_gram.minus(per_gram)
    :sell => per_gram.minus(best.per_gram)
  }

  verdict: Verdict = match book.side.compare(per_gram, best.per_gram) {
    1 => :better
    0 => :equal
    else => :worse
  }

  total = gain.times(trade.terms.pure_grams())
  Judgment { book, rate, per_gram, gain: Gain { per_gram: gain, total }, verdict }
}
