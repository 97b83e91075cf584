// The routes that feeds post to. A batch is saved whole or not at all.
import format { Flat }
import json { Json }
import server/http { Created, Reply, Request, Response }
import server/verbs { Verbs }
import ./access { Feed }
import ./gold { Terms }
import ./keys { QuoteKey, RateKey }
import ./market { Code, Quote, Rate, Receipt, Side }
import ./money { Currency, ExchangeRate }
import ./refusals
import ./state { QuoteRow, RateRow, State, database, receipt }
import ./times { SentTime }

pub fn add_routes(edit router: http.Router<Text>) {
  router.with(http.Options { max_body: 1 << 20 }, group => {
    group.write("POST /quotes", post_quotes)
    group.write("POST /rates", post_rates)
  })
}

const max_batch = 1000

data Saved is Json { saved: Int }

data NewQuote is Json {
  dealer: Code,
  product: Code = "gold",
  side: Side,
  terms: Flat<Terms>,
  at: SentTime,
  expires: SentTime,
}

type QuoteBatch = List<NewQuote> where it.size <= max_batch
data NewQuotes is Json { quotes: QuoteBatch }

fn post_quotes(feed: Feed, request: Request, new: NewQuotes) -> Response {
  database.write(request, feed.caller, (state, tx) => {
    save_quotes(edit state, new.quotes, receipt(tx))
    Created(Saved { saved: new.quotes.size }).respond()
  })
}

spec fn NewQuote.is_stored(self, state: State, number: Int, received: Receipt) -> Bool {
  key: QuoteKey = (@side.name, @dealer, @product, @at.moment, number)
  state.quotes.row(key)
    == QuoteRow { terms: @terms.value, expires: @expires.moment, receipt: received }
}

fn save_quotes(edit state: State, quotes: [NewQuote], received: Receipt) {
  claim state.extends(old state) and if (old state).is_valid() { state.is_valid() }

  // A batch is refused only for its times. Otherwise each quote is stored as it was sent, in order.
  claim succeeds == every sent in quotes {
    sent.at.moment <= received.at + 5m and sent.at.moment <= sent.expires.moment
  }

  claim if succeeds {
    state.last_number == old state.last_number + quotes.size and every index, sent in quotes {
      sent.is_stored(state, old state.last_number + index + 1, received)
    }
  }

  spec before = state
  for index, sent in quotes {
    invariant state.last_number == before.last_number + index

    at = times.not_in_future("quotes[{index}].at", sent.at, received.at)

    // One that expires at once is allowed, since that's how a dealer withdraws its last.
    expires = sent.expires.moment
    if expires < at {
      fail refusals.bad_field("quotes[{index}].expires", "can't be before at")
    }

    quote = Quote {
      dealer: sent.dealer,
      product: sent.product,
      terms: sent.terms.value,
      at,
      expires,
      receipt: received,
    }

    state.add_quote(sent.side, quote)
  }
}

type ForeignCurrency = Currency where it != money.dirham, "can't be AED, whose rate is always 1"

data NewRate is Json { currency: ForeignCurrency, aed_per_unit: ExchangeRate, at: SentTime }
type RateBatch = List<NewRate> where it.size <= max_batch
data NewRates is Json { rates: RateBatch }

fn post_rates(feed: Feed, request: Request, new: NewRates) -> Response {
  database.write(request, feed.caller, (state, tx) => {
    save_rates(edit state, new.rates, receipt(tx))
    Created(Saved { saved: new.rates.size }).respond()
  })
}

spec fn NewRate.is_stored(self, state: State, number: Int, received: Receipt) -> Bool {
  key: RateKey = (@currency, @at.moment, number)
  state.rates.row(key) == RateRow { aed_per_unit: @aed_per_unit, receipt: received }
}

fn save_rates(edit state: State, rates: [NewRate], received: Receipt) {
  claim state.extends(old state) and if (old state).is_valid() { state.is_valid() }
  claim succeeds == every sent in rates { sent.at.moment <= received.at + 5m }
  claim if succeeds {
    state.last_number == old state.last_number + rates.size and every index, sent in rates {
      sent.is_stored(state, old state.last_number + index + 1, received)
    }
  }

  spec before = state
  for index, sent in rates {
    invariant state.last_number == before.last_number + index

    at = times.not_in_future("rates[{index}].at", sent.at, received.at)
    state.add_rate(Rate {
      currency: sent.currency,
      aed_per_unit: sent.aed_per_unit,
      at,
      receipt: received,
    })
  }
}
