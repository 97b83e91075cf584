// Converts a price in any currency, weight and purity to dirhams per gram of pure gold.
import json { Json }
import ./fraction { Fraction, Ratio }
import ./money { Currency, ExchangeRate }

pub type SixPlaces = Decimal(6)
pub type Amount = SixPlaces where it > 0

// These are exact. A tola is 180 grains, which is 3/8 of a troy ounce.
pub table Unit | nanograms: Int {
  gram         | 1_000_000_000
  kilogram     | 1_000_000_000_000
  troy_ounce   | 31_103_476_800
  tola         | 11_663_803_800
}

// Parts per thousand. The lower bound catches 995 that's written as 0.995 or as 99.5.
pub type ThreePlaces = Decimal(3)
pub type Fineness = ThreePlaces where 100 < it <= 1000

pub type Karat = Int where 1 <= it <= 24
pub type Purity = fineness(Fineness) | karat(Karat)

// What a quote offers, or what a trade agreed: `price` is for the whole `weight`.
pub data Terms { price: Amount, currency: Currency, weight: Amount, unit: Unit, purity: Purity }
pub Terms is Json

const million = 1_000_000
const billion = 1_000_000_000
const trillion = 1_000_000_000_000

// Of every `whole()` parts of the metal, `gold()` are gold.
spec fn Purity.gold(self) -> Int {
  match self {
    :fineness(fineness) => fineness.units
    :karat(karat) => karat
  }
}

spec fn Purity.whole(self) -> Int {
  if self is :karat(_) { 24 } else { 1_000_000 }
}

fn Purity.share(self) -> Fraction {
  claim result.top() == @gold() and result.bottom() == @whole()

  match self {
    :fineness(fineness) => Fraction(fineness.units, million)
    :karat(karat) => Fraction(karat, 24)
  }
}

pub spec fn Terms.exact_pure_grams(self) -> Ratio {
  Ratio {
    top: @weight.units * @unit.nanograms * @purity.gold(),
    bottom: 1_000_000_000_000_000 * @purity.whole(),
  }
}

// The whole price, when a unit of the currency is worth `rate`.
pub spec fn Terms.exact_dirhams(self, rate: ExchangeRate) -> Ratio {
  Ratio { top: @price.units * rate.units, bottom: 1_000_000_000_000_000_000 }
}

pub fn Terms.pure_grams(self) -> Fraction {
  claim result.top() > 0
  claim result.exact() == @exact_pure_grams()

  Fraction(i128(@weight.units) * @unit.nanograms, million * billion).times(@purity.share())
}

// Price × rate ÷ (weight × grams in the unit × purity), with nothing rounded.
pub spec fn Terms.exact_per_gram(self, rate: ExchangeRate) -> Ratio {
  claim result.bottom > 0

  Ratio {
    top: @price.units * rate.units * 1_000_000_000_000_000 * @purity.whole(),
    bottom: 1_000_000_000_000_000_000 * @weight.units * @unit.nanograms * @purity.gold(),
  }
}

// Dirhams per gram of pure gold, when a unit of the currency is worth `rate`.
pub fn Terms.per_gram(self, rate: ExchangeRate) -> Fraction {
  // Gold is never free, however small the price or large the weight.
  claim result.top() > 0
  claim result.exact() == @exact_per_gram(rate)

  dirhams = Fraction(i128(@price.units) * rate.units, million * trillion)
  dirhams.over(@pure_grams())
}
