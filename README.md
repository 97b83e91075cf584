# Gold Quote History

An HTTP service for a gold trader's back office. Feeds post dealers' expiring quotes, in any currency, weight and purity. The service converts them to dirhams (AED) per gram of pure gold, gives the best price on each side at any moment or over any interval, and shows how each of the firm's trades compared. [NOTES.md](NOTES.md) has its rules, and the choices that the spec left open.

## Running it

    stet build
    export FEED=$(openssl rand -hex 16) CLERK=$(openssl rand -hex 16) SUPERVISOR=$(openssl rand -hex 16)
    FEED_TOKENS=wire:$FEED CLERK_TOKENS=amal:$CLERK SUPERVISOR_TOKENS=sara:$SUPERVISOR tmp/main &

Each list is `name:token` pairs with commas between them. The server listens on `HOST` and `PORT` (127.0.0.1 and 8080), and keeps its data in the folder `DATA` (data). Once it prints `ready`:

    curl 127.0.0.1:8080/rates -H "Authorization: Bearer $FEED" --json '{"rates": [
      {"currency": "USD", "aed_per_unit": 3.6725, "at": "2027-01-05T08:00:00+04:00"}]}'

    curl 127.0.0.1:8080/quotes -H "Authorization: Bearer $FEED" --json '{"quotes": [
      {"dealer": "noor", "side": "ask", "price": 2650, "currency": "USD",
       "weight": 1, "unit": "troy_ounce", "purity": {"fineness": 999.9},
       "at": "2027-01-05T10:00:00+04:00", "expires": "2027-01-05T10:30:00+04:00"}]}'

    curl 127.0.0.1:8080/trades -H "Authorization: Bearer $CLERK" --json '
      {"reference": "T-1", "direction": "buy", "price": 28700, "currency": "AED",
       "weight": 100, "unit": "gram", "purity": {"karat": 22}, "at": "2027-01-05T10:15:00+04:00"}'

    curl '127.0.0.1:8080/best?at=2027-01-05T06:15:00Z' -H "Authorization: Bearer $CLERK"
    curl '127.0.0.1:8080/history?from=2027-01-05T06:00:00Z&to=2027-01-05T07:00:00Z&step=1800' -H "Authorization: Bearer $CLERK"
    curl 127.0.0.1:8080/trades/T-1 -H "Authorization: Bearer $SUPERVISOR"

The last says that the trade was `worse`: the firm paid 313.0909 a gram when the best ask was 312.9264, so its `gain` is -15.08.

## The API

| Route | Who | What it does |
|-|-|-|
| `POST /quotes`, `POST /rates` | feed | Saves up to 1,000, all or none |
| `POST /trades` | clerk | Records a `buy` or a `sell` by the firm. A reference that's in use gets 409 |
| `GET /best?at=` | clerk, supervisor | The best bid and ask, each with its quote and rate. `at` defaults to now |
| `GET /history?from=&to=&step=` | clerk, supervisor | Open, high, low and close on each side, for the whole period, or for up to 10,000 intervals of `step` seconds |
| `GET /trades/:reference` | supervisor | How one trade compared |
| `GET /trades?from=&to=&verdict=&limit=&cursor=` | supervisor | The same for a period's trades, in time order, 100 to a page or up to 1,000. Pass a page's `next` as `cursor` |
| `GET /healthz` | anyone | 200 while the server is up |

- **Quotes.** A dealer buys at its `bid` and sells at its `ask`. A quote stands from `at` until just before `expires`, or until the dealer's next on that side with the same `product`, which defaults to `gold`. To withdraw one, send another that expires at its own `at`.
- **Prices.** `price` is for the whole `weight`, in a quote or a trade. `unit` is `gram`, `kilogram`, `troy_ounce` or `tola`, and `purity` is a `fineness` in parts per thousand or a whole `karat`. A number may be sent in quotes.
- **Times** are RFC 3339 with any offset, and replies use UTC. In a URL, write `+` as `%2B`. A period includes `from` but not `to`.
- **Verdicts.** A purchase is compared with the best ask, and a sale with the best bid, and is `better`, `equal` or `worse`. It's `no_rate` if its own currency had no rate yet, and `no_quote` if there was no best price. `gain` is in dirhams, and is negative for a loss.
- **`missing_rates`** lists the currencies of quotes that stood, but were left out for want of a rate.
- **Retries.** Send an `Idempotency-Key` header with a POST, and a repeat within a day gets the first reply and saves nothing.
- **Errors** look like `{"error": …, "message": …, "field": "quotes[0].price"}`.

A history reads every quote in its period. With two quotes a second, a day took 0.6 s and 30 days took 26 s, in under 200 MB of memory. A request is stopped after ten minutes, so read more than about 100 million quotes in parts.

## What's proved and what's tested

Proved, taking the store's word for what its tables do:
- Converting a price to dirhams per pure gram, and comparing two prices, is exact.
- The best price at a moment comes from a stored quote on that side that has neither expired nor been replaced, at its currency's latest rate. No other such quote is better. This takes for granted that the store's search for "up to this moment" finds just those rows, and that a row is read back as the right quote or rate, both of which are only tested.
- A trade's verdict follows from its exact price and that best price at its own moment, and its gain has the verdict's sign.
- An interval's open and close are between its low and its high.
- No route alters or removes a quote, a rate or a trade.

Checked on every call:
- A quote or a rate that's timestamped after the moment can't enter a best price or a verdict. The request would fail instead.
- Only a feed saves a quote or a rate, and only a clerk a trade.

Only tested:
- That a history has the right prices, along with `missing_rates` and the size of a gain. Tests compare these with a slow model or with worked examples, and test/run.py checks the built server against Python's fractions.
- The grams in each unit, rounding for display, reading requests and writing replies, and who may read what.
- That what was accepted survives crashes and power failures, and that a reference is recorded once.

## The code

| In src/ | |
|-|-|
| fraction, money, gold | Exact arithmetic, and the conversion to pure grams |
| market, book | Quotes, rates and trades, and the best offer among some quotes |
| state, lookup | The stored rows and their rules, and what stood at a moment |
| history, judging | Open, high, low and close, and a trade's verdict |
| main, access, feeds, prices, trades, times, views | The server, its callers and its routes |
