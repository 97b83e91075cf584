# Notes

## Open questions
None.

## Rules that must always hold
1. A quote never sets a best price or decides a verdict once it has expired or been replaced, and a
   struck quote never does at all.
2. No quote that stands, isn't struck and has an exchange rate is better than the best price.
3. Prices are compared exactly. They're rounded only to be shown.
4. A trade is never judged against a quote or an exchange rate that's timestamped after it.
5. A quote, a rate, a trade, a void, a sign-off or a strike that was accepted is never lost or
   altered.
6. No two trades have the same reference.
7. Only feeds post quotes and rates, only clerks record or void trades, and only supervisors see
   how trades compared, sign a day off or strike a quote.
8. A day is `signed` only while its results are exactly those that its latest signer read.
   Otherwise every trade that differs is in `changes`.
9. Every trade is in exactly one day, where it's either counted once or listed as void.
10. A trade that's judged while a quote on its side is left out for want of a rate is always an
    exception, unless it's void.

## Other rules
These are the ones that neither SPEC.md nor README.md gives.

Quotes and rates:
- A quote or a rate that arrives late counts from its own timestamp, so it can change the history, a
  verdict or a day that was signed.
- A quote that's sent again without its first `Idempotency-Key` is a new quote. So it stands again,
  even if the first was struck, or was replaced by another with the same timestamp.
- A replaced quote doesn't come back when its replacement expires or has no rate.
- Rates don't expire, and a day's check doesn't point out one that's stale.
- A rate can't be struck. A feed mends a bad one by posting another with the same `at`.
- Any feed may post for any dealer or currency, and so replace or withdraw another feed's quotes.

Prices:
- Of equal prices, the best is the one quoted first, and then the first by dealer and product.
- An interval may open with a quote that was made before it. One that never had a best price has
  null prices.
- A price per gram is shown to four places and a gain to two, so a trade can be `worse` with a gain
  of 0.00.

Trades, strikes and days:
- A quote's weight doesn't limit the trades that it's compared with.
- Any clerk may void any trade.
- Any quote can be struck, even one that has expired, was replaced or is in a signed day. Striking a
  withdrawal changes no price.
- A day that hasn't ended, or hasn't begun, can be checked like any other.

What's accepted:
- An `at` that's over five minutes in the future is refused, as is any time that's finer than a
  microsecond or in a leap second.
- A price or a weight has up to 6 places, a fineness 3 and a rate 12. More are refused, not rounded.
- A fineness has to be over 100, which catches 995 written as 0.995 or 99.5. A karat is exactly 1/24.
- A currency is any three capital letters. AED can't be given a rate.
- A dealer or a product is up to 64 lower-case letters, digits, dashes, underscores or dots.
- A reference is up to 64 letters, digits, dashes or underscores, and is stored in capitals.
- A reason or a note is kept as it was sent, and its length is counted in Unicode characters.
- The server won't start if two roles share a name or a token.
