// The routes that feeds post to. A batch is saved whole or not at all.
import format { Flat }
import json { Json }
import server/http { Created, Reply, Request, Response }
import server/verbs { Verbs }
import ./access { Feed }
import ./gold { Terms }
import ./market { Code, Quote, Rate, Side }
import ./money { Currency, ExchangeRate }
import ./state { database, receipt }
import ./times { SentTime }

pub fn add_routes(edit router: http.Router<Text>) {
  router.with(http.Options { max_body: 1 << 20 }, group => {
    group.write("POST /quotes", post_quotes)
    group.write("POST /rates", post_rates)
  })
}

const max_batch = 1000

data Saved is Json { saved: Int }

data NewQuote is Json {
  dealer: Code,
  product: Code = "gold",
  side: Side,
  terms: Flat<Terms>,
  at: SentTime,
  expires: SentTime,
}

type QuoteBatch = List<NewQuote> where it.size <= max_batch
data NewQuotes is Json { quotes: QuoteBatch }

fn post_quotes(feed: Feed, request: Request, new: NewQuotes) -> Response {
  database.write(request, feed.caller, (state, tx) => {
    spec before = state
    for index, sent in new.quotes {
      invariant state.extends(before)

      at = times.not_in_future("quotes[{index}].at", sent.at, tx.now)

      // One that expires at once is allowed, since that's how a dealer withdraws its last.
      expires = sent.expires.moment()
      if expires < at {
        fail times.invalid("quotes[{index}].expires", "can't be before at")
      }

      quote = Quote {
        dealer: sent.dealer,
        product: sent.product,
        terms: sent.terms.value,
        at,
        expires,
        receipt: receipt(tx),
      }

      state.add_quote(sent.side, quote)
    }

    Created(Saved { saved: new.quotes.size }).respond()
  })
}

type ForeignCurrency = Currency where it != money.dirham, "can't be AED, whose rate is always 1"

data NewRate is Json { currency: ForeignCurrency, aed_per_unit: ExchangeRate, at: SentTime }
type RateBatch = List<NewRate> where it.size <= max_batch
data NewRates is Json { rates: RateBatch }

fn post_rates(feed: Feed, request: Request, new: NewRates) -> Response {
  database.write(request, feed.caller, (state, tx) => {
    spec before = state
    for index, rate in new.rates {
      invariant state.extends(before)

      at = times.not_in_future("rates[{index}].at", rate.at, tx.now)
      state.add_rate(Rate {
        currency: rate.currency,
        aed_per_unit: rate.aed_per_unit,
        at,
        receipt: receipt(tx),
      })
    }

    Created(Saved { saved: new.rates.size }).respond()
  })
}
