// The routes that feeds post to. A batch is saved whole or not at all.
import json { Json }
import server/http { Created, Reply, Request, Response }
import server/verbs { Verbs }
import ./access { Feed }
import ./money { Currency, ExchangeRate }
import ./state { database, receipt, RateRow }
import ./times { SentTime }

pub fn add_routes(edit router: http.Router<Text>) {
  router.with(http.Options { max_body: 1 << 20 }, group => {
    group.write("POST /rates", post_rates)
  })
}

const max_batch = 1000

data Saved is Json { saved: Int }

type ForeignCurrency = Currency where it != money.dirham, "can't be AED, whose rate is always 1"

data NewRate is Json { currency: ForeignCurrency, aed_per_unit: ExchangeRate, at: SentTime }
type RateBatch = List<NewRate> where it.size <= max_batch
data NewRates is Json { rates: RateBatch }

fn post_rates(feed: Feed, request: Request, new: NewRates) -> Response {
  database.write(request, feed.caller, (state, tx) => {
    for index, rate in new.rates {
      at = times.not_in_future("rates[{index}].at", rate.at, tx.now)
      row = RateRow { aed_per_unit: rate.aed_per_unit, receipt: receipt(tx) }
      state.add_rate(rate.currency, at, row)
    }

    Created(Saved { saved: new.rates.size }).respond()
  })
}
