// Exact fractions of any size. Comparing two converted prices takes more than 128 bits.
//
// They aren't reduced, so use `compare` and not `==`.
import big { Integer }

pub type Fraction { numerator: Integer, denominator: Integer }
  claim @denominator.value() > 0

// The numerator and the denominator, as claims see them.
pub spec fn Fraction.top(self) -> Int { @numerator.value() }

pub spec fn Fraction.bottom(self) -> Int {
  claim result > 0

  @denominator.value()
}

pub spec fn Fraction.is_below(self, other: Fraction) -> Bool {
  @top() * other.bottom() < other.top() * @bottom()
}

pub fn Fraction.new(numerator: i128, denominator: i128) -> Fraction {
  require denominator > 0
  claim result.top() == numerator and result.bottom() == denominator

  Fraction { numerator: Integer.from_i128(numerator), denominator: Integer.from_i128(denominator) }
}

// Returns -1, 0 or 1, as this is less than, equal to or greater than `other`.
pub fn Fraction.compare(self, other: Fraction) -> Int {
  claim result == if @is_below(other) { -1 } else if other.is_below(self) { 1 } else { 0 }

  @numerator.mul(other.denominator).compare(other.numerator.mul(@denominator))
}

pub fn Fraction.minus(self, other: Fraction) -> Fraction {
  claim result.top() == @top() * other.bottom() - other.top() * @bottom()
  claim result.bottom() == @bottom() * other.bottom()

  Fraction {
    numerator: @numerator.mul(other.denominator).sub(other.numerator.mul(@denominator)),
    denominator: @denominator.mul(other.denominator),
  }
}

pub fn Fraction.times(self, other: Fraction) -> Fraction {
  claim result.top() == @top() * other.top() and result.bottom() == @bottom() * other.bottom()

  Fraction {
    numerator: @numerator.mul(other.numerator),
    denominator: @denominator.mul(other.denominator),
  }
}

pub fn Fraction.over(self, divisor: Fraction) -> Fraction {
  proved require divisor.top() > 0
  claim result.top() == @top() * divisor.bottom() and result.bottom() == @bottom() * divisor.top()

  Fraction {
    numerator: @numerator.mul(divisor.denominator),
    denominator: @denominator.mul(divisor.numerator),
  }
}

pub type Places = Int where 1 <= it <= 18

// The only rounding in the program. It gives text, so nothing can go on to calculate with it.
// A half is rounded away from zero.
pub fn Fraction.rounded_text(self, places: Places) -> Text {
  scaled = @numerator.mul_int(10.pow(places)).div_rounded(@denominator, :half_up)
    else panic("a denominator is never zero")
  digits = scaled.magnitude.decimal().pad_start(places + 1, '0')
  point = digits.size - places
  sign = if scaled.negative { "-" } else { "" }
  "{sign}{digits[..point]}.{digits[point..]}"
}
