// How prices appear in replies. A price that was worked out is rounded here, and sent as text.
import format { Flat }
import json { Json }
import ./book { Book, Offer }
import ./fraction { Fraction }
import ./gold { Terms }
import ./market { Rate, Receipt }

pub fn per_gram(price: Fraction) -> Text { price.rounded_text(4) }

data QuoteView {
  dealer: Text,
  product: Text,
  terms: Flat<Terms>,
  at: Moment,
  expires: Moment,
  receipt: Receipt,
}

data OfferView { aed_per_gram: Text, quote: QuoteView, rate: Rate? }
OfferView is Json { writes_null = true }

fn OfferView.of(offer: Offer) -> OfferView {
  market.Quote { dealer, product, terms, at, expires, receipt } = offer.quote
  OfferView {
    aed_per_gram: per_gram(offer.per_gram),
    quote: QuoteView { dealer, product, terms: Flat(terms), at, expires, receipt },
    rate: offer.rate,
  }
}

pub data BookView { best: OfferView?, missing_rates: List<Text> }
pub BookView is Json { writes_null = true }

pub fn BookView.of(book: Book) -> BookView {
  BookView {
    best: book.best().map(offer => OfferView.of(offer)),
    missing_rates: book.missing_rates(),
  }
}
