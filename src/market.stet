// Quotes and exchange rates, apart from how they're stored or sent.
import ./gold { Terms }
import ./money { ExchangeRate }

// A dealer buys at its bid, and sells at its ask.
pub type Side = bid | ask

const code_characters = ascii_set("abcdefghijklmnopqrstuvwxyz0123456789-_.")

// A dealer or a product has one spelling, or its new quote might not replace its old one.
pub type Code = Text
  where 1 <= it.size <= 64 and it.bytes.all(byte => code_characters.has(byte)),
    "must be 1 to 64 lower-case letters, digits, dashes, underscores or dots"

// A quote is in force from `at` until just before `expires`, unless it's replaced first.
pub data Quote { dealer: Text, product: Text, terms: Terms, at: Moment, expires: Moment }

pub data Rate { currency: Text, aed_per_unit: ExchangeRate, at: Moment }
