# Gold Quote History

This is an HTTP service with which a gold trader's back office checks whether each day's deals were fairly priced. It has three kinds of caller:

- **Feeds** post exchange rates and dealers' expiring quotes, in any currency, weight and purity. The service converts each quote to dirhams (AED) per gram of pure gold.
- **Clerks** record the firm's trades, and read the best price at any moment or over any period.
- **Supervisors** see how each trade compared with the best price at its time. They check each day, strike out any bad quote and sign the day off.

[NOTES.md](NOTES.md) has the rules that must always hold, and the smaller ones that this page leaves out.

## Checking a day's trades

Build the server, make a token for each role, and start it. The last line waits until it's up.

    stet build
    export FEED=$(openssl rand -hex 16) CLERK=$(openssl rand -hex 16) SUPERVISOR=$(openssl rand -hex 16)
    FEED_TOKENS=wire:$FEED CLERK_TOKENS=amal:$CLERK SUPERVISOR_TOKENS=sara:$SUPERVISOR tmp/main &
    curl -s --retry 5 --retry-connrefused 127.0.0.1:8080/healthz

A feed posts the dollar's rate, and a dealer's offer to sell an ounce:

    curl 127.0.0.1:8080/rates -H "Authorization: Bearer $FEED" --json '{"rates": [
      {"currency": "USD", "aed_per_unit": 3.6725, "at": "2027-01-05T08:00:00+04:00"}]}'

    curl 127.0.0.1:8080/quotes -H "Authorization: Bearer $FEED" --json '{"quotes": [
      {"dealer": "noor", "side": "ask", "price": 2650, "currency": "USD",
       "weight": 1, "unit": "troy_ounce", "purity": {"fineness": 999.9},
       "at": "2027-01-05T10:00:00+04:00", "expires": "2027-01-05T10:30:00+04:00"}]}'

Each answers `{"saved":1}`. A clerk records that the firm bought 100 grams of 22 karat gold, and reads that morning's prices:

    curl 127.0.0.1:8080/trades -H "Authorization: Bearer $CLERK" --json '
      {"reference": "T-1", "direction": "buy", "price": 28700, "currency": "AED",
       "weight": 100, "unit": "gram", "purity": {"karat": 22}, "at": "2027-01-05T10:15:00+04:00"}'

    curl '127.0.0.1:8080/best?at=2027-01-05T06:15:00Z' -H "Authorization: Bearer $CLERK"
    curl '127.0.0.1:8080/history?from=2027-01-05T06:00:00Z&to=2027-01-05T07:00:00Z&step=1800' -H "Authorization: Bearer $CLERK"

The best ask is noor's, with an `aed_per_gram` of 312.9264, and there's no bid. The history's first half hour opens and closes at that price, and its second has no prices, since the quote had expired. A supervisor then looks at the trade, and checks its day:

    curl 127.0.0.1:8080/trades/T-1 -H "Authorization: Bearer $SUPERVISOR"
    curl 127.0.0.1:8080/days/2027-01-05 -H "Authorization: Bearer $SUPERVISOR"

The trade's `verdict` is `worse`. The firm paid 313.0909 for each gram of pure gold, so its `gain` is -15.08. That's close enough to the best price that the day has no `exceptions`. The day is `open`, and its `version` stands for the results that the supervisor has just read. The same results always have the same version, so this signs the day off:

    curl 127.0.0.1:8080/days/2027-01-05/signoffs -H "Authorization: Bearer $SUPERVISOR" --json '
      {"version": "cf23153cb52045635a9b1bacea40bfbb53fa0dbe049c65f90bbc6ac64a4990d0",
       "note": "T-1 was urgent"}'

It answers 201 with the counts and the gain that were signed, and the day is now `signed`. If noor's ask turns out to be a mistake, the supervisor strikes it out, and checks the day again:

    curl 127.0.0.1:8080/strikes -H "Authorization: Bearer $SUPERVISOR" --json '
      {"dealer": "noor", "side": "ask", "at": "2027-01-05T10:00:00+04:00", "reason": "stale price"}'
    curl 127.0.0.1:8080/days/2027-01-05 -H "Authorization: Bearer $SUPERVISOR"

The day is now `changed`. Its `changes` show that T-1 was `worse` and is now `no_quote`, which makes it an exception.

## Settings and data

`FEED_TOKENS`, `CLERK_TOKENS` and `SUPERVISOR_TOKENS` each hold `name:token` pairs, with commas between them. The server listens on `HOST` and `PORT`, which default to 127.0.0.1 and 8080, and prints `ready` once it does. It keeps its data in the folder `DATA`, which defaults to data.

Data from before there were sign-offs opens with every day `open`, and data from before strikes opens with none. If an earlier build didn't note each product's last quote, the first start does that. If it can't save them, as on a full disk, it gives the same answers more slowly, and the next start tries again. Back such data up first, since the build that wrote it refuses it afterwards.

## The API

| Route | Who | What it does |
|-|-|-|
| `POST /quotes`, `POST /rates` | feed | Saves up to 1,000, all or none |
| `POST /trades` | clerk | Records a `buy` or a `sell` by the firm. A reference that's in use gets 409 |
| `POST /trades/:reference/void` | clerk | Voids a trade, for a `reason` of 1 to 500 characters that isn't blank. One that's already void gets 409 |
| `GET /best?at=` | clerk, supervisor | The best bid and ask, each with its quote and rate. `at` defaults to now |
| `GET /history?from=&to=&step=` | clerk, supervisor | Open, high, low and close on each side, for the whole period, or for up to 10,000 intervals of `step` seconds |
| `GET /trades/:reference` | supervisor | How one trade compared |
| `GET /trades?from=&to=&verdict=&limit=&cursor=` | supervisor | The same for a period's trades, in time order, 100 to a page or up to 1,000. Pass a page's `next` as `cursor` |
| `GET /days/:date?tolerance=` | supervisor | The check of that date in Dubai (UTC+4) |
| `POST /days/:date/signoffs` | supervisor | Signs off the check's `version`, with an optional `note` of up to 500 characters. It gets 409 if the day hasn't ended, or its results aren't that version's |
| `GET /days?from=&to=` | supervisor | The `date`, `status`, `counts` and `gain` of each of 1 to 92 days |
| `POST /strikes` | supervisor | Strikes out the last quote to arrive with that `dealer`, `side`, `product` and `at`, for a `reason` like a void's. It gets 404 if there's none, and 409 if that one is already struck |
| `GET /healthz` | anyone | 200 while the server is up |

- **Quotes.** A dealer buys at its `bid` and sells at its `ask`. A quote stands from `at` until just before `expires`, or until the dealer's next on that side with the same `product`, which defaults to `gold`. So a dealer who quotes several things at once, such as kilobars and ten-tola bars, needs a `product` for each. To withdraw a quote, send another that expires at its own `at`.
- **Prices.** `price` is for the whole `weight`, in a quote or a trade. `unit` is `gram`, `kilogram`, `troy_ounce` or `tola`, and `purity` is a `fineness` in parts per thousand or a whole `karat`. A number may be sent in quotes.
- **Times** are RFC 3339 with any offset, and replies use UTC. In a URL, write `+` as `%2B`. A period includes `from` but not `to`.
- **Verdicts.** A purchase is compared with the best ask, and a sale with the best bid, and is `better`, `equal` or `worse`. It's `no_rate` if its own currency had no rate yet, and `no_quote` if there was no best price. `gain` is in dirhams, and is negative for a loss.
- **Voids.** A void trade keeps its reference, and is listed and judged as before. So a mistyped trade is voided, and then entered again under a new reference. A report's `void` is null, or has the `reason` and a `receipt`, whose `sender` and `at` say who and when.
- **Strikes.** A strike has its `side`, the `quote`, the `reason` and a `receipt`, and can't be undone. The quote is left out of every best price, history, verdict and day, past or present, and out of `missing_rates`. The quote that it replaced doesn't come back, so a strike can flatter a trade, which is then compared with the other dealers alone. A quote that's posted afterwards counts, even with the same `at`, and that's how a feed restores the earlier price. If such a correction arrives before the strike, it's the correction that is struck, and the feed has to post it again. A check's `strikes` are those whose quote's `at` is in that day, in the order that they were struck, even if they change a later day's results.
- **A check** has the reports of the day's void trades in `voided`. For the rest, it has the `counts` of each verdict, the `gain`, which is added exactly and rounded once, and the `exceptions`. Those are the `no_rate` and `no_quote` trades, and then any whose report has `missing_rates`, or whose price is out either way by more than `tolerance` basis points of the best, with the largest gain or loss first. Otherwise trades go by time and reference. `tolerance` is 0 to 10,000, and defaults to 10. It's only on the price per gram, so a large trade can lose a lot without being an exception.
- **Sign-offs.** A day's results are which trades it has, which are void, and the verdict and exact gain of the others. `version` stands for them. Its `exceptions` and `strikes` aren't part of them, and can change while the day stays `signed`. `signoffs` has each one's `receipt`, `note`, `counts` and `gain`, oldest first. `status` is `open` until the first, and then `signed` or `changed`, as the results are the latest one's or not. `changes` has the `reference` of each trade that differs, with what it `was` (null if it's new) and is `now`: `void` (true or false), `verdict` and `gain`. Signing locks nothing.
- **`missing_rates`** lists the currencies of quotes that stood, but were left out for want of a rate.
- **Retries.** Send an `Idempotency-Key` header with a POST, and a repeat within a day gets the first reply and saves nothing. Another request with the same key gets 409 `key_reused`.
- **Queries.** A route that takes one refuses a name that it doesn't have, with 400 and that name as the `field`. A `cursor` that's cut short or altered gets 400 too, and an empty one means the first page. Damage is found by a short checksum, so a cursor that happens to match it, or was made to, isn't noticed. Nor is the `next` of another period or `verdict`: the list just goes on from that page's last trade.
- **Errors** look like `{"error": …, "message": …, "field": "quotes[0].price"}`.

## Limits and times

The times here depend on the machine, so take them as a guide.

**Best prices and verdicts.** Each reads one quote for every dealer and product that was in use at its moment. A product is in use from its first quote until its last one expires, is withdrawn or is struck. Rates are read only for the currencies of the trade and of the quotes that stood.

**Histories.** A history reads every quote and rate in its period. Any number of quotes may stand at once, but it's built for hundreds on a side, and slows with the square of their number.

| The quotes and rates | A history took |
|-|-|
| Two quotes a second | 0.6 s for a day, and 26 s for 30 days, in under 200 MB of memory |
| 200 quotes on a side, and a rate every second, whichever quotes are in that currency | About 0.4 s for a day, and 15 to 20 s for 30 days |
| 300 quotes on each side at the same best price, each replaced every five minutes | 11 s for a day |
| 500 or 8,000 quotes that stand at once | At worst, 0.05 s or 10 s |

**Days.** A check, a sign-off and a list each judge every trade of their days.

| The quotes and trades | It took |
|-|-|
| 20 dealers, and 500 trades a day | 0.1 s for a day, and 7 s for a list of 92 |
| 20 dealers, and 50,000 trades in a day | Up to 12 s for that day |
| 200 standing asks, and 500 trades a day | 23 s for a list of 30 days |

Just after a day of 50,000 trades is signed, checks can be far slower for a while, and one took five minutes. A check with 120,000 exceptions got 500 `over_cpu`.

**A sign-off can hold up the feeds.** Posts don't usually wait while a day is being signed. But the day is judged again, and every post waits for that, if one of these arrives meanwhile:

- A quote, a rate or a strike for any time before the day's end, or a trade in that day.
- A void of a trade of any day. With 5,000 trades and 200 standing asks, a post then waited 5 s.

The wait lasts a minute at most. If judging the day takes longer, the sign-off gets 422 `over_cpu`, and the posts are saved.

**Long reads can be refused.** A request is stopped after ten minutes. Long reads at once can get 429: eight slow checks at once all got 200, but one of sixteen didn't. A read of over ten seconds can also get 503 if the store compacts its files meanwhile, which is likeliest after a feed has caught up. The ten seconds are for each side of a history, and for each day of a list. In each case, try again, or read a long period in parts.

**Memory and disk.** Strikes are kept in memory. 50,000 with the longest reasons took about 140 MB, and a check that listed them all took 1.4 s. The first start on an earlier build's data took 1.5 s for 100,000 products. On a full disk, a post gets 507 and saves nothing, and reads go on. If the data folder is replaced while the server runs, posts get 503, though `/healthz` still gives 200.

## What's proved and what's tested

The proofs start once a request has been read, and stop before its reply is put together. They take the store's word for what its tables do.

These are proved:
- **Prices.** Converting a price to dirhams per pure gram, and comparing two prices, is exact. Rounding gives the nearest value, with a half going away from zero.
- **The best price** at a moment comes from a stored quote on that side that's timestamped no later, and hasn't expired or been replaced or struck. It's at its currency's latest rate up to that moment. No other such quote is better, or wins a tie with it by time, dealer and product. `missing_rates` has just the currencies of those that have no rate.
- **A trade's verdict** follows from its exact price and that best price at its own moment. A trade has a gain just when it's `better`, `equal` or `worse`. The gain per gram is the exact difference, and the total is the difference between what was paid and what the trade's pure gold was worth at the best price.
- **A history** agrees with that best price at every microsecond up to the present. An interval's open, high, low and close are its first, highest, lowest and last, `high_at` and `low_at` are when those were first reached, and `missing_rates` has just the currencies that were missing at some time in it. This relies on the period's quotes and rates being read from disk once each and in order, which is only tested, as is both sides' being from the same stored rows.
- **Saving.** A quote, a rate or a trade is stored as it was sent. The program itself refuses a well-formed one only for its times, or for a reference that's taken. A quote replaces any that arrived earlier with the same dealer, side, product and timestamp, and a rate any with the same currency and timestamp.
- **A void** is stored as it was sent, and the program itself refuses one only if the trade is unknown or already void.
- **A strike** is stored as it was sent, against the last quote to arrive that matches it, and no other. The program itself refuses one only for a time in the future, or if none matches or that one is already struck. It never applies to a quote that's posted afterwards. A day's list has just the struck quotes whose `at` is in it, in the order that they were struck.
- **Days.** Each moment is in just one day, which is its date in UTC+4. A day's counts add up to the number of trades in its results that aren't void. Adding gains is exact. A compared trade needs a look just when its price differs from the best by more than the tolerance, or a quote on its side was left out for want of a rate.
- **A sign-off** is saved only once its day has ended, and holds results that have the version that was sent. It's then the day's latest. A day that has one is `signed` just when its results are the latest sign-off's, and `changes` has just those of its trades that differ.
- **Stored rows.** No route alters or removes a quote, a rate, a trade, a void, a sign-off or a strike.

The proofs about days and sign-offs take a day's results as given. Gathering them from the stored trades and voids is only tested, and so is refusing a version that's out of date.

The proofs also rely on the stored data being consistent: every currency and every dealer's product is listed for as long as it's in use, every strike has its quote, no quote expires before its timestamp, and rows are numbered as they arrive. It's proved that a new store starts that way, and that every route and the update of older data keep it so, but nothing checks the files at startup.

These are checked on every call:
- Only a feed saves a quote or a rate, only a clerk a trade or a void, and only a supervisor a sign-off or a strike.
- Putting a gain in its lowest terms doesn't change its value.

These are only tested:
- **The time indexes** and the code that reads them are compared with a sorted list, since the prover can't see into an index on disk.
- **Requests and replies** are tested by comparing the whole server with a slow model, at whole seconds and a microsecond on either side. That covers which value goes in which field, a rounded number's digits, and which trades are on a page. test/history_and_trades.py also checks the built server against Python's fractions.
- **A day's results** are compared with a slow model through posts, voids, strikes, sign-offs and restarts, and test/days.py checks a busy day against Python's fractions. That covers which trades a day has, which are void, and that each is given its own verdict and gain. It also covers which count a trade goes in, which gains are added, which trades `exceptions` and `voided` list, the order of those and of `changes`, and the totals that a sign-off keeps.
- **Two versions** are the same just when their dates and results are. A version is a SHA-256 hash, and relies on equal gains having the same lowest terms, as `status` and `changes` do.
- **A sign-off** is accepted with the day's present version and refused with any other, even if a post or a strike changes the day just before it's saved.
- **A query** is refused if it has an unknown name or a damaged cursor.
- **A lookup** reads no product that's finished and no rate that it doesn't need. test/speed.py times several hard inputs against plain ones, and slow/compaction.py reads a month's history while the store compacts.
- **Each unit** has the right number of grams, and a reference's capitals make no difference.
- **Each route** is closed to the wrong roles, a feed learns nothing of another's posts, and a clerk isn't told a verdict. A clerk who knows a trade can still work one out from `/best`.
- **A time** is read as the instant that was written, or else refused. The proofs about what came before a trade rely on that.
- **A batch** is saved whole or not at all. What was accepted, and its order of arrival, survives restarts, crashes and power failures.

To check a change, run `stet prove --thorough` and then `stet test --thorough --scripts`. Those leave out slow/compaction.py, which says how to run it.

## The code

| In src/ | What's there |
|-|-|
| fraction, money, gold | Exact arithmetic, and the conversion to pure grams |
| market, leaders, book | Quotes, rates and trades, the best quote in each currency, and the best offer among them |
| keys, spans | The stored rows' keys, and when each series was in use |
| state and its parts | The tables, the terms that claims use for them (state_meaning), the rules on every change (state_rules), the upkeep of spans (state_spans), and bringing an earlier build's data up to date (state_upgrade) |
| lookup | What stood at a moment |
| walks, replay, history | Reading rows in time order, moving a book through them, and open, high, low and close |
| judging | A trade's verdict and gain |
| dubai, results, exceptions, signoffs | A day's bounds, its results and totals, the trades that need a look, and what was signed and has changed |
| main, access | The server and its callers |
| feeds, prices, trades, days, strikes | The routes |
| queries, times, refusals, views | What the routes share to read a request and answer it |

A module's tests are in the .tests file of the same name, and the upgrade's are in upgrade.tests. These files help them:

| File | What's there |
|-|-|
| scenes.tests, client.tests, replies.tests | Running the server on a simulated machine, sending it requests, and reading its replies |
| samples.tests, sample_days.tests | Sample values for tests with no server, and sample days for those with one |
| model.tests, day_model.tests | The slow models of the market and of a day's check |
| test/harness.py | The client with which the scripts start and call the built server |
