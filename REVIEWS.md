# Reviews

## 2027-01-07, at 5ac1438
I found no wrong price or verdict, no lost data and no way past the roles. There are two bugs, both of speed.

### Bugs
1. **A month's history takes minutes when an exchange rate moves every second.**
   - Input: 20 dealers with 10 products each, so 200 quotes stand on each side. All are for a troy ounce of 999.9 at about 2,650 USD, except one on each side that's in EUR. Each is quoted again every hour, and lasts two. USD has one rate, and EUR a new one every second, from 4.00 to 4.01. After 30 days of that, a clerk asks for `GET /history` of the 30 days, with `step=86400`.
   - Right: an answer in about half a minute. NOTES.md says that a history is built for hundreds of quotes on a side, and each of these rates moves just one. With the same rates stored and that one quote in USD, it took 34 s.
   - Seen: 281 s, and 9 s for a single day. At that pace a quarter would pass the limit of ten minutes.
2. **Voiding another day's trade during a sign-off holds up the feeds.** This one is minor.
   - Input: 200 asks stand all through 2026-11-02, which has 5,000 trades. Half a second into its sign-off, a clerk voids a trade of 2026-11-12. Meanwhile a feed keeps posting quotes for the 12th.
   - Right: the feed doesn't wait. README.md says that posts wait only if one arrives that could bear on the day, and none of these can. Without the void, the slowest post took 0.02 s.
   - Seen: a post waited 10.8 s, and the sign-off took 25 s in place of 9. Nothing was lost.

### For the owner to decide
I saw each of these. The first four follow from the ticket or NOTES.md, but could mislead a supervisor.
- **A strike can flatter a trade.** Noor asks 300 and then, by mistake, 30, while another dealer asks 305. Once the 30 is struck, a buy of 100 grams at 304 is `better` by 100.00. Against noor's 300 it would be `worse` by 400.00. This is the open question in NOTES.md.
- **A struck quote counts again if a feed resends it** without its first `Idempotency-Key`, as in a replay. That day's gain went from 100.00 back to -27400.00, while `strikes` still listed the quote.
- **A strike can hit the feed's correction,** if that has the same `at` and arrives first. The good ask of 300 was struck with 201, which can't be undone. The feed has to post it again.
- **A bad exchange rate can't be struck.** USD at 0.36725 turned a loss of 285.50 into one of 27388.55. Only a feed can mend that, by posting a rate with the same `at`.
- **A mistyped query is answered without warning.** `/best?time=…` gives the present prices, `tolerence=` is ignored, and a bad `cursor` gives the first page again. A mistyped name in a body gets 400.
- **Hundreds of standing quotes are slower than README.md's times suggest.** With 200 on a side and 500 trades a day, a list of 30 days took 35 s. With 300 on a side, each quoted again every five minutes, a day's history took 9 s if their prices were equal, and 0.6 s if they weren't.
- **A check with 120,000 exceptions gets 500 `over_cpu`.** One of a day with 50,000 trades works.

### What I tried
- 9,000 random steps against a separate model in Python's fractions: quotes, rates, trades, voids, strikes, sign-offs and kills, with many ties, and times a microsecond either side of midnights and expiries. Best prices, histories, checks, versions and pages all agreed.
- Odd times, dates, numbers, purities and reasons, the years 0 and 9999, the largest and smallest amounts, 10,000 intervals, and 100,000 standing quotes.
- Strangers and the wrong roles, reused keys, 16 callers striking one quote, and strikes racing sign-offs.
- Eight kills during 4,700 strikes, a second server on the same data, data behind a link, and data from the first finished build. With each file cut short, altered or removed, the server had every strike or refused to start.
- Long histories while a feed caught up on 3.8 million quotes. I didn't get the 503 that README.md warns of.
