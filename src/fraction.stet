// Exact fractions of any size. Comparing two converted prices takes more than 128 bits.
//
// Arithmetic doesn't reduce them, so use `compare` and not `==`, unless both are `reduced`.
import big { Integer }

pub type Fraction { numerator: Integer, denominator: Integer }
  claim @denominator.value() > 0

// A sign-off saves its gains, each as a numerator and a denominator.
pub Fraction is StandIn {
  fn stand_in(self) -> (Integer, Integer) { (@numerator, @denominator) }

  fn from_stand_in(take parts: (Integer, Integer)) -> Fraction? {
    if parts.1.negative or parts.1.is_zero() { return none }
    Fraction { numerator: parts.0, denominator: parts.1 }
  }
}

// A fraction as claims see it, in integers that have no limit.
pub spec data Ratio { top: Int, bottom: Int }

pub spec fn Ratio.is_below(self, other: Ratio) -> Bool { @top * other.bottom < other.top * @bottom }

pub spec fn Ratio.equals(self, other: Ratio) -> Bool { @top * other.bottom == other.top * @bottom }

pub spec fn Ratio.abs(self) -> Ratio { Ratio { top: @top.abs(), bottom: @bottom } }

pub spec fn Ratio.plus(self, other: Ratio) -> Ratio {
  Ratio { top: @top * other.bottom + other.top * @bottom, bottom: @bottom * other.bottom }
}

pub spec fn Ratio.minus(self, other: Ratio) -> Ratio {
  Ratio { top: @top * other.bottom - other.top * @bottom, bottom: @bottom * other.bottom }
}

pub spec fn Ratio.times(self, other: Ratio) -> Ratio {
  Ratio { top: @top * other.top, bottom: @bottom * other.bottom }
}

pub spec fn Ratio.over(self, divisor: Ratio) -> Ratio {
  Ratio { top: @top * divisor.bottom, bottom: @bottom * divisor.top }
}

pub spec fn Fraction.exact(self) -> Ratio {
  Ratio { top: @numerator.value(), bottom: @denominator.value() }
}

pub spec fn Fraction.top(self) -> Int { @exact().top }

pub spec fn Fraction.bottom(self) -> Int {
  claim result > 0

  @exact().bottom
}

pub fn Fraction.new(numerator: i128, denominator: i128) -> Fraction {
  require denominator > 0
  claim result.top() == numerator and result.bottom() == denominator

  Fraction { numerator: Integer.from_i128(numerator), denominator: Integer.from_i128(denominator) }
}

// Returns -1, 0 or 1, as this is less than, equal to or greater than `other`.
pub fn Fraction.compare(self, other: Fraction) -> Int {
  claim -1 <= result <= 1
  claim (result == -1) == @exact().is_below(other.exact())
  claim (result == 1) == other.exact().is_below(@exact())

  @numerator.mul(other.denominator).compare(other.numerator.mul(@denominator))
}

pub fn Fraction.abs(self) -> Fraction {
  claim result.exact() == @exact().abs()

  Fraction { numerator: @numerator.abs(), denominator: @denominator }
}

pub fn Fraction.plus(self, other: Fraction) -> Fraction {
  claim result.exact() == @exact().plus(other.exact())

  Fraction {
    numerator: @numerator.mul(other.denominator).add(other.numerator.mul(@denominator)),
    denominator: @denominator.mul(other.denominator),
  }
}

pub spec fn exact_sum(items: [Fraction]) -> Ratio {
  last = items.last() else return Ratio { top: 0, bottom: 1 }
  exact_sum(items[..items.size - 1]).plus(last.exact())
}

proof fn sum_splits(items: [Fraction], at: Int) {
  require 0 <= at <= items.size
  claim exact_sum(items) == exact_sum(items[..at]).plus(exact_sum(items[at..]))

  if at < items.size { sum_splits(items[..items.size - 1], at) }
}

// Adds the two halves, since a running total's denominator grows with every item, which would take
// time in the square of their number.
pub fn sum(items: [Fraction]) -> Fraction {
  claim terminates
  claim result.exact() == exact_sum(items)

  if items.size <= 1 { return items.first() else Fraction(0, 1) }
  proof sum_splits(items, items.size / 2)

  // allow(deep-input): each call halves the items
  sum(items[..items.size / 2]).plus(sum(items[items.size / 2..]))
}

pub fn Fraction.minus(self, other: Fraction) -> Fraction {
  claim result.top() == @top() * other.bottom() - other.top() * @bottom()
  claim result.bottom() == @bottom() * other.bottom()

  Fraction {
    numerator: @numerator.mul(other.denominator).sub(other.numerator.mul(@denominator)),
    denominator: @denominator.mul(other.denominator),
  }
}

pub fn Fraction.times(self, other: Fraction) -> Fraction {
  claim result.top() == @top() * other.top() and result.bottom() == @bottom() * other.bottom()

  Fraction {
    numerator: @numerator.mul(other.numerator),
    denominator: @denominator.mul(other.denominator),
  }
}

pub fn Fraction.over(self, divisor: Fraction) -> Fraction {
  proved require divisor.top() > 0
  claim result.top() == @top() * divisor.bottom() and result.bottom() == @bottom() * divisor.top()

  Fraction {
    numerator: @numerator.mul(divisor.denominator),
    denominator: @denominator.mul(divisor.numerator),
  }
}

// The same value in its lowest terms.
pub fn Fraction.reduced(self) -> Fraction {
  claim result.exact().equals(@exact())

  factor = @numerator.magnitude.gcd(@denominator.magnitude).to_integer()
  Fraction { numerator: quotient(@numerator, factor), denominator: quotient(@denominator, factor) }
}

fn quotient(multiple: Integer, factor: Integer) -> Integer {
  claim result.value() * factor.value() == multiple.value() and factor.value() != 0

  division = multiple.div_rem_truncated(factor) else panic("a common factor isn't zero")
  if not division.remainder.is_zero() { panic("a common factor leaves no remainder") }
  division.quotient
}

pub fn Fraction.exact_text(self) -> Text { "{@numerator}/{@denominator}" }

pub type Places = Int where 1 <= it <= 18

// The nearest whole number of `1 / scale`. A half is rounded away from zero.
fn Fraction.rounded_units(self, scale: Int) -> Integer {
  claim 2 * (result.value() * @bottom() - @top() * scale).abs() <= @bottom()
  claim if 2 * (result.value() * @bottom() - @top() * scale).abs() == @bottom() {
    (result.value() * @bottom()).abs() > (@top() * scale).abs()
  }

  @numerator.mul_int(scale).div_rounded(@denominator, :half_up)
    else panic("a denominator is never zero")
}

// The only rounding in the program. It gives text, so nothing can go on to calculate with it.
pub fn Fraction.rounded_text(self, places: Places) -> Text {
  scaled = @rounded_units(10.pow(places))
  digits = scaled.magnitude.decimal().pad_start(places + 1, '0')
  point = digits.size - places
  sign = if scaled.negative { "-" } else { "" }
  "{sign}{digits[..point]}.{digits[point..]}"
}
