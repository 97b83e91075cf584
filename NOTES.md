# Notes

## Open questions
None.

## Rules that must always hold
1. An expired or replaced quote never sets the best price.
2. No quote that stands, isn't struck and has an exchange rate is better than the best price.
3. Prices are compared exactly. They're rounded only to be shown.
4. A trade is never judged against a quote or an exchange rate that's timestamped after it.
5. A quote, a rate, a trade, a void, a sign-off or a strike that was accepted is never lost or
   altered.
6. No two trades have the same reference.
7. Only feeds post quotes and rates, only clerks record or void trades, and only supervisors see
   how trades compared, sign a day off or strike a quote.
8. A day is `signed` only while its results are exactly those that its latest signer read.
   Otherwise every trade that differs is in `changes`.
9. Every trade is in exactly one day, where it's either counted once or listed as void.
10. A struck quote never sets a best price or decides a verdict.
11. A trade that's judged while a quote on its side is left out for want of a rate is always an
    exception, unless it's void.

## Other rules
- A quote replaces the same dealer's last on that side with the same `product`. So a dealer who
  quotes several things at once, such as kilobars and ten-tola bars, needs a label on each.
- A quote is converted at the latest rate at the moment that's asked about, so a new rate can move
  the best price. Rates don't expire.
- A quote that arrives late counts from its own timestamp, so it can change the history, a verdict
  or a day that was signed.
- A quote's weight doesn't limit the trades that it's compared with.
- A quote that's sent again is a new quote, unless it has the same `Idempotency-Key` within a day.
  So if another with the same timestamp had replaced it, it stands again.
- Any feed may post for any dealer or currency, and so replace or withdraw another feed's quotes.
- Any number of quotes may stand at once, but a history is built for hundreds on a side.
- Clerks aren't told a verdict, but may read the prices from which one can be worked out.
- Any quote can be struck, even one that has expired, was replaced or is in a signed day. Of several
  with the same dealer, side, product and `at`, only the last can be, and it has replaced the rest.
- A strike is listed only in the day of its quote's `at`, even if it changes a later day's results.
- A mistyped trade is voided, and entered again under a new reference. Any clerk may void any trade.
- Of two quotes or rates with the same timestamp, the one that arrived later replaces the other.
- A replaced quote doesn't come back when its replacement expires, has no rate or is struck, so
  striking a withdrawal changes nothing. To restore the earlier price, a feed posts it again with
  the struck quote's `at`.
- A quote or a rate with exactly a trade's timestamp counts for that trade.
- Of equal prices, the best is the one quoted first, and then the first by dealer and product.
- An interval opens with its first best price, which may be from a quote made before it, and closes
  with its last. One that never had a best price has null prices.
- A history stops at the present, even if its period doesn't.
- A price per gram is shown to four places and a gain to two, with a half rounded away from zero.
  So a trade can be `worse` with a gain of 0.00.
- An `at` that's over five minutes in the future is refused, as is any time that's finer than a
  microsecond or in a leap second.
- A price or a weight has up to 6 places, a fineness 3 and a rate 12. More are refused, not rounded.
- A fineness has to be over 100, which catches 995 written as 0.995 or 99.5. A karat is exactly 1/24.
- A currency is any three capital letters. AED can't be given a rate.
- A dealer or a product is up to 64 lower-case letters, digits, dashes, underscores or dots.
- A reference is up to 64 letters, digits, dashes or underscores, and is stored in capitals.
- A reason or a note is kept as it was sent, and its length is counted in Unicode characters.
- A day's exceptions aren't part of its results. So a late rate or a strike can change them while
  the day stays `signed`.
- A day that hasn't ended, or hasn't begun, can be checked like any other.
- One day's version can't sign another day, even if both are empty.
- Supervisors save nothing but sign-offs and strikes, and feeds read nothing. The server won't start
  if two roles share a name or a token.
