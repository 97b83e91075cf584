// Which of a day's trades need a look, and which of those come first.
import ./fraction { Fraction, Ratio }
import ./judging { Judgment }
import ./market

// In basis points of the best price.
pub type Tolerance = Int where 0 <= it <= 10_000

// A trade couldn't be compared. Or it gained or lost `amount`, and either its price was too far out
// or a quote that might have been better had no rate.
pub type Concern = not_compared | in_doubt(amount: Fraction)

pub fn concern(judgment: Judgment, tolerance: Tolerance) -> Concern? {
  claim (result is some(:not_compared)) == (judgment.gain is none)
  claim if judgment.gain is some(gain) and judgment.book.price() is some(best) {
    allowed = Ratio { top: best.top * tolerance, bottom: best.bottom * 10_000 }
    (result is some(:in_doubt(_)))
      == (allowed.is_below(gain.per_gram.exact().abs())
        or any currency: Text { judgment.book.lacks_rate(currency) })
  }

  // A trade passes without a look only if it was compared with every quote that stood.
  claim if result is none {
    every _, quote in judgment.book.quotes {
      market.exact_price(quote.terms, judgment.book.rates.get(quote.terms.currency)) is not none
    }
  }

  claim if result is some(:in_doubt(amount)) {
    judgment.gain is some(gain) and amount.exact() == gain.total.exact().abs()
  }

  gain = judgment.gain else return :not_compared
  best = judgment.book.best else panic("a trade that has a gain had a best price")
  allowed = best.per_gram.times(Fraction(tolerance, 10_000))
  is_out = gain.per_gram.abs().compare(allowed) > 0
  missing = judgment.book.missing_rates()
  prove if missing.size > 0 { judgment.book.lacks_rate(missing[0]) }
  if is_out or missing.size > 0 { :in_doubt(gain.total.abs()) } else { none }
}

pub fn Concern.comes_before(self, other: Concern) -> Bool {
  match (self, other) {
    (_, :not_compared) => false
    (:not_compared, :in_doubt(_)) => true
    (:in_doubt(amount), :in_doubt(other_amount)) => amount.compare(other_amount) > 0
  }
}
