// How prices appear in replies. A price that was worked out is rounded here, and sent as text.
import format { Flat }
import json { Json }
import ./book { Book, Offer }
import ./fraction { Fraction }
import ./gold { Terms }
import ./history { Candle, Ohlc }
import ./market { Quote, Rate, Receipt }

pub fn per_gram(price: Fraction) -> Text { price.rounded_text(4) }
pub fn dirhams(amount: Fraction) -> Text { amount.rounded_text(2) }

pub data QuoteView {
  dealer: Text,
  product: Text,
  terms: Flat<Terms>,
  at: Moment,
  expires: Moment,
  receipt: Receipt,
}

pub fn QuoteView.of(quote: Quote) -> QuoteView {
  Quote { dealer, product, terms, at, expires, receipt } = quote
  QuoteView { dealer, product, terms: Flat(terms), at, expires, receipt }
}

data OfferView { aed_per_gram: Text, quote: QuoteView, rate: Rate? }
OfferView is Json { writes_null = true }

fn OfferView.of(offer: Offer) -> OfferView {
  OfferView {
    aed_per_gram: per_gram(offer.per_gram),
    quote: QuoteView.of(offer.quote),
    rate: offer.rate,
  }
}

pub data BookView { best: OfferView?, missing_rates: List<Text> }
pub BookView is Json { writes_null = true }

pub fn BookView.of(book: Book) -> BookView {
  BookView {
    best: book.best.map(offer => OfferView.of(offer)),
    missing_rates: book.missing_rates(),
  }
}

data OhlcView { open: Text, high: Text, low: Text, close: Text, high_at: Moment, low_at: Moment }

fn OhlcView.of(prices: Ohlc) -> OhlcView {
  OhlcView {
    open: per_gram(prices.open),
    high: per_gram(prices.high),
    low: per_gram(prices.low),
    close: per_gram(prices.close),
    high_at: prices.high_at,
    low_at: prices.low_at,
  }
}

pub data CandleView { prices: OhlcView?, missing_rates: List<Text> }
pub CandleView is Json { writes_null = true }

pub fn CandleView.of(candle: Candle) -> CandleView {
  CandleView {
    prices: candle.prices.map(prices => OhlcView.of(prices)),
    missing_rates: candle.missing_rates.keys().sorted(),
  }
}
