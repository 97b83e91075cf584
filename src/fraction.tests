expect Fraction(1, 3).compare(Fraction(2, 6)) == 0
expect Fraction(1, 3).compare(Fraction(333_333_333_333_333_333, 1_000_000_000_000_000_000)) == 1
expect Fraction(-1, 2).compare(Fraction(0, 1)) == -1

expect Fraction(1, 2).minus(Fraction(2, 3)).compare(Fraction(-1, 6)) == 0
expect Fraction(1, 2).times(Fraction(2, 3)).compare(Fraction(1, 3)) == 0
expect Fraction(1, 2).over(Fraction(2, 3)).compare(Fraction(3, 4)) == 0

expect Fraction(2, 3).rounded_text(4) == "0.6667"
expect Fraction(300, 1).rounded_text(4) == "300.0000"
expect Fraction(1, 8).rounded_text(2) == "0.13"
expect Fraction(-1, 8).rounded_text(2) == "-0.13"
expect Fraction(-1, 1000).rounded_text(2) == "0.00"
expect Fraction(9999, 1000).rounded_text(2) == "10.00"

type Cents = Decimal(2)

test "it's shown as the nearest Decimal is" (numerator: i32, denominator: u16) {
  nearest = Cents.from_ratio(numerator, Int(denominator) + 1, :half_up) else panic("it fits")
  expect Fraction(numerator, Int(denominator) + 1).rounded_text(2) == nearest.text()
}

type Small = Int where -12 <= it <= 12
type Divisor = Int where 1 <= it <= 12

// Every Divisor goes into this.
const common = 27_720

test "a sum is exact" (parts: List<(Small, Divisor)>) {
  total = sum(parts.map(((top, bottom)) => Fraction(top, bottom)))
  expected = parts.sum(((top, bottom)) => top * (common / bottom))
  expect total.compare(Fraction(expected, common)) == 0
}

test "equal fractions are the same once they're reduced" (top: Int, bottom: Divisor, factor: Int) {
  if factor == 0 { return }
  plain = Fraction(top, bottom)
  scale = Fraction(i128(factor).abs(), i128(factor).abs())
  expect plain.times(scale).times(scale).reduced() == plain.reduced()
  expect plain.reduced().compare(plain) == 0
}

expect Fraction(-6, 4).reduced() == Fraction(-3, 2)
expect Fraction(0, 7).reduced() == Fraction(0, 1)
