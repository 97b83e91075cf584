// Currencies and exchange rates. Prices are compared in dirhams.

pub type Currency = Text
  where it.size == 3 and it.bytes.all(letter => letter is 'A'..='Z'),
    "must be three capital letters"

pub const dirham = "AED"

pub type TwelvePlaces = Decimal(12)

// How many dirhams one unit of a currency is worth.
pub type ExchangeRate = TwelvePlaces where it > 0
