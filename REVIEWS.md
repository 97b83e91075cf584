# Reviews

## 2027-01-07, at 5ac1438
I found no wrong price or verdict, no lost data and no way past the roles. There are two bugs, both of speed.

### Bugs
1. **A month's history takes minutes when an exchange rate moves every second.**
   - Input: 20 dealers with 10 products each, so 200 quotes stand on each side. All are for a troy ounce of 999.9 at about 2,650 USD, except one on each side that's in EUR. Each is quoted again every hour, and lasts two. USD has one rate, and EUR a new one every second, from 4.00 to 4.01. After 30 days of that, a clerk asks for `GET /history` of the 30 days, with `step=86400`.
   - Right: an answer in about half a minute. NOTES.md says that a history is built for hundreds of quotes on a side, and each of these rates moves just one. With the same rates stored and that one quote in USD, it took 34 s.
   - Seen: 281 s, and 9 s for a single day. At that pace a quarter would pass the limit of ten minutes.
2. **Voiding another day's trade during a sign-off holds up the feeds.** This one is minor.
   - Input: 200 asks stand all through 2026-11-02, which has 5,000 trades. Half a second into its sign-off, a clerk voids a trade of 2026-11-12. Meanwhile a feed keeps posting quotes for the 12th.
   - Right: the feed doesn't wait. README.md says that posts wait only if one arrives that could bear on the day, and none of these can. Without the void, the slowest post took 0.02 s.
   - Seen: a post waited 10.8 s, and the sign-off took 25 s in place of 9. Nothing was lost.

### For the owner to decide
I saw each of these. The first four follow from the ticket or NOTES.md, but could mislead a supervisor.
- **A strike can flatter a trade.** Noor asks 300 and then, by mistake, 30, while another dealer asks 305. Once the 30 is struck, a buy of 100 grams at 304 is `better` by 100.00. Against noor's 300 it would be `worse` by 400.00. This is the open question in NOTES.md.
- **A struck quote counts again if a feed resends it** without its first `Idempotency-Key`, as in a replay. That day's gain went from 100.00 back to -27400.00, while `strikes` still listed the quote.
- **A strike can hit the feed's correction,** if that has the same `at` and arrives first. The good ask of 300 was struck with 201, which can't be undone. The feed has to post it again.
- **A bad exchange rate can't be struck.** USD at 0.36725 turned a loss of 285.50 into one of 27388.55. Only a feed can mend that, by posting a rate with the same `at`.
- **A mistyped query is answered without warning.** `/best?time=…` gives the present prices, `tolerence=` is ignored, and a bad `cursor` gives the first page again. A mistyped name in a body gets 400.
- **Hundreds of standing quotes are slower than README.md's times suggest.** With 200 on a side and 500 trades a day, a list of 30 days took 35 s. With 300 on a side, each quoted again every five minutes, a day's history took 9 s if their prices were equal, and 0.6 s if they weren't.
- **A check with 120,000 exceptions gets 500 `over_cpu`.** One of a day with 50,000 trades works.

### What I tried
- 9,000 random steps against a separate model in Python's fractions: quotes, rates, trades, voids, strikes, sign-offs and kills, with many ties, and times a microsecond either side of midnights and expiries. Best prices, histories, checks, versions and pages all agreed.
- Odd times, dates, numbers, purities and reasons, the years 0 and 9999, the largest and smallest amounts, 10,000 intervals, and 100,000 standing quotes.
- Strangers and the wrong roles, reused keys, 16 callers striking one quote, and strikes racing sign-offs.
- Eight kills during 4,700 strikes, a second server on the same data, data behind a link, and data from the first finished build. With each file cut short, altered or removed, the server had every strike or refused to start.
- Long histories while a feed caught up on 3.8 million quotes. I didn't get the 503 that README.md warns of.

## 2027-01-07, at 5f98373
A second review of the same code, looking where the first didn't. I found no wrong price or verdict, no lost data and no way past the roles. There are three more bugs, all of speed. I didn't try the two above again, and the code hasn't changed since.

### Bugs
1. **Quotes that were withdrawn months ago make a week's list take minutes.**
   - Input: for 90 days, 20 dealers between them offer a bar every 432 s, which is 200 a day. Each bar is an ask in AED with its own `product`, as NOTES.md tells them to. It's good until canceled, so it expires in a year, and it's withdrawn after an hour, as README.md describes. So at most nine stand at once. Each of the last seven days has 500 buys. A supervisor checks the last day, and lists the seven.
   - Right: under a second for each, since a bar that has been withdrawn can't bear on a later trade. With the same bars first quoted to expire in two hours, the check took 0.06 s and the list 0.44 s, and the day had the same gain and version.
   - Seen: the check took 45 s, its sign-off 24 s and the list 199 s. After a restart the check took 29 s. README.md does say that a product is read "until its last expiry", but a user would take that to be the withdrawal's. Nothing that a feed or a supervisor can post shortens it.
2. **Rates for currencies that nobody deals in make checks about seven times slower.**
   - Input: 20 dealers each quote both sides in USD every hour, for two hours, and there are 500 trades a day in AED, for 92 days. Then a feed posts a whole table of 160 other currencies, once for each day. No quote or trade uses any of them.
   - Right: README.md's times for 20 dealers, which are 7 s for 92 such days, and up to 12 s for a day of 50,000 trades. It doesn't say that the number of currencies matters. Before those rates, the 92 days took 5.8 s.
   - Seen: 43 s, with the same answer. With that table posted for every hour, they took 48 s, and a day of 50,000 trades took 53 s to check and 64 s to sign.
3. **Just after a busy day is signed off, checks are over ten times slower.** This one is minor, since it takes a very busy day and passes by itself.
   - Input: the same 20 dealers, with one USD rate and no other, and a day of 50,000 trades. While the feeds are quiet, a supervisor signs the day off, and checks it at once with `tolerance=100`.
   - Right: about 5.5 s, as it took before the sign-off. README.md says up to 12 s.
   - Seen: 76 s, in each of two runs. Another day's check went from 0.07 s to 0.8 s. That was so 30 s later, but not 90 s later or after a restart. With a feed posting every second, the busy day's check took 10 s. With bug 2's rates, signing the day a second time straight away ran for the full ten minutes, and got 503.

### For the owner to decide
I saw each of these. They follow from README.md or NOTES.md, but could hurt a user.
- **A day can look clean when a better quote was left out for want of a rate.** Noor asks 305, and souk 60 GBP, which has no rate. A buy of 100 grams at 305 is `equal`, and the day's check has no exception and doesn't mention GBP, so it gets signed. Only the trade's own report has `missing_rates`. With GBP at 5, the buy is `worse` by 500.00.
- **A check doesn't show that a rate is stale.** A trade that was judged at a EUR rate from a year before was `equal`, and wasn't an exception. So if the rates feed stops, the daily check won't say so.
- **A large loss needn't be an exception,** since the tolerance is only on the price per gram. A buy of 100 kg at 300.29 against an ask of 300 lost 29,000.00. That's in the day's `gain`, but nothing in the check names the trade.
- **A slow day's sign-off can hold up the feeds for a minute, and then fail.** On bug 2's day of 50,000 trades, I sent two sign-offs, and then a late rate that changed no result. Each got 422 `over_cpu`, after 122 s and 182 s. A feed's posts waited up to 61 s, and all were saved.

### What I tried
- Numbers with exponents or in quotes, repeated and escaped field names, a byte order mark, two documents in one body, times in other forms, huge values of `step`, repeated query names, odd references and idempotency keys, HEAD and other methods from each role, and odd lists of tokens.
- Running out of room, by capping the size of the server's files, which isn't quite a full disk. Posts got 507 and saved nothing, reads went on, and posts worked again once the cap was lifted. After a kill, all that had been accepted was there.
- Replacing the data folder while it was in use. Posts then got 503, so none was lost, though `/healthz` still gave 200. A SIGTERM among eight writers lost none of 6,038 trades.
- Up to 31 long reads at once, and callers who hang up. Some got 429, which README.md doesn't mention, but posts and `/best` weren't held up, and abandoned reads stopped.
- 200 sign-offs of one day of 5,000 trades, which were all listed in order.
- I didn't try anything that needs the clock moved, such as an idempotency key running out after a day.
