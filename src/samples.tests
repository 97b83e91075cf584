// Short ways to write quotes, rates and trades, for the tests that need no server. Times are in
// seconds.
import ./gold { Amount, Terms }
import ./market { Direction, Quote, Rate, Receipt, Side, Trade }
import ./money { Currency, ExchangeRate }
import ./state { State }

pub fn second(count: Int) -> Moment { Moment.epoch() + count * 1s }

pub fn receipt() -> Receipt { Receipt { sender: "wire", at: second(0) } }

pub fn pure_gram(price: Amount, currency: Currency = "AED") -> Terms {
  Terms { price, currency, weight: 1, unit: :gram, purity: :karat(24) }
}

pub fn quote(
  dealer: Str,
  price: Amount,
  at: Int,
  expires: Int,
  currency: Currency = "AED",
) -> Quote {
  Quote {
    dealer,
    product: "gold",
    terms: pure_gram(price, currency),
    at: second(at),
    expires: second(expires),
    receipt: receipt(),
  }
}

pub fn rate(currency: Str, aed_per_unit: ExchangeRate, at: Int) -> Rate {
  Rate { currency, aed_per_unit, at: second(at), receipt: receipt() }
}

pub fn trade(direction: Direction, price: Amount, at: Int, currency: Currency = "AED") -> Trade {
  Trade { direction, terms: pure_gram(price, currency), at: second(at), receipt: receipt() }
}

pub fn add_struck(edit state: State, side: Side, bad: Quote) {
  state.add_quote(side, bad)
  key = (side.name, bad.dealer, bad.product, bad.at, state.last_number)
  state.add_strike(key, "slipped decimal point", receipt())
}
