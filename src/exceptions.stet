// Which of a day's trades need a look, and which of those come first.
import ./fraction { Fraction, Ratio }
import ./judging { Judgment }
import ./market

// In basis points of the best price.
pub type Tolerance = Int where 0 <= it <= 10_000

// A trade couldn't be compared, or its price was so far out that it gained or lost `amount`.
pub type Concern = not_compared | out(amount: Fraction)

pub fn concern(judgment: Judgment, tolerance: Tolerance) -> Concern? {
  claim (result is some(:not_compared)) == (judgment.gain is none)
  claim if judgment.gain is some(gain) and judgment.book.price() is some(best) {
    allowed = Ratio { top: best.top * tolerance, bottom: best.bottom * 10_000 }
    (result is some(:out(_)))
      == (allowed.is_below(gain.per_gram.exact().abs())
        or any currency: Text { judgment.book.lacks_rate(currency) })
  }

  // A trade passes without a look only if it was compared with every quote that stood.
  claim if result is none {
    every _, quote in judgment.book.quotes {
      market.exact_price(quote.terms, judgment.book.rates.get(quote.terms.currency)) is not none
    }
  }

  claim if result is some(:out(amount)) {
    judgment.gain is some(gain) and amount.exact() == gain.total.exact().abs()
  }

  gain = judgment.gain else return :not_compared
  best = judgment.book.best else panic("a trade that has a gain had a best price")
  allowed = best.per_gram.times(Fraction(tolerance, 10_000))
  if gain.per_gram.abs().compare(allowed) > 0 { :out(gain.total.abs()) } else { none }
}

pub fn Concern.comes_before(self, other: Concern) -> Bool {
  match (self, other) {
    (_, :not_compared) => false
    (:not_compared, :out(_)) => true
    (:out(amount), :out(other_amount)) => amount.compare(other_amount) > 0
  }
}
