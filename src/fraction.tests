expect Fraction(1, 3).compare(Fraction(2, 6)) == 0
expect Fraction(1, 3).compare(Fraction(333_333_333_333_333_333, 1_000_000_000_000_000_000)) == 1
expect Fraction(-1, 2).compare(Fraction(0, 1)) == -1

expect Fraction(1, 2).minus(Fraction(2, 3)).compare(Fraction(-1, 6)) == 0
expect Fraction(1, 2).times(Fraction(2, 3)).compare(Fraction(1, 3)) == 0
expect Fraction(1, 2).over(Fraction(2, 3)).compare(Fraction(3, 4)) == 0

expect Fraction(2, 3).rounded_text(4) == "0.6667"
expect Fraction(300, 1).rounded_text(4) == "300.0000"
expect Fraction(1, 8).rounded_text(2) == "0.13"
expect Fraction(-1, 8).rounded_text(2) == "-0.13"
expect Fraction(-1, 1000).rounded_text(2) == "0.00"
expect Fraction(9999, 1000).rounded_text(2) == "10.00"

type Cents = Decimal(2)

test "it's shown as the nearest Decimal is" (numerator: i32, denominator: u16) {
  nearest = Cents.from_ratio(numerator, Int(denominator) + 1, :half_up) else panic("it fits")
  expect Fraction(numerator, Int(denominator) + 1).rounded_text(2) == nearest.text()
}
