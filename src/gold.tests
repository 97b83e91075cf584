fn per_gram(
  price: Amount,
  weight: Amount,
  unit: Unit,
  purity: Purity,
  rate: ExchangeRate = 1,
) -> Fraction {
  Terms { price, currency: "XXX", weight, unit, purity }.per_gram(rate)
}

fn is_300(price: Fraction) -> Bool { price.compare(Fraction(300, 1)) == 0 }

test "the same price is equal in every unit, purity and currency" {
  expect is_300(per_gram(300, 1, :gram, :fineness(1000)))
  expect is_300(per_gram(275, 1, :gram, :karat(22)))
  expect is_300(per_gram(298_500, 1, :kilogram, :fineness(995)))
  expect is_300(per_gram(9331.04304, 1, :troy_ounce, :karat(24)))
  expect is_300(per_gram(34_991.4114, 10, :tola, :karat(24)))
  expect is_300(per_gram(37.5, 0.5, :gram, :karat(24), rate: 4))
}

expect per_gram(2650, 1, :troy_ounce, :fineness(999.9), rate: 3.6725).rounded_text(4) == "312.9264"

test "the extremes don't overflow" {
  most = SixPlaces.units(Int.max_value())
  highest_rate = money.TwelvePlaces.units(Int.max_value())
  dearest = per_gram(most, 0.000001, :gram, :karat(1), highest_rate)
  cheapest = per_gram(0.000001, most, :kilogram, :karat(24), 0.000000000001)
  expect cheapest.compare(dearest) == -1 and cheapest.compare(Fraction(0, 1)) == 1
}
