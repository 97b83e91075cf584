# Notes

## Open questions
The spec is silent on these. Each has the answer that the program gives today.

- **What replaces a quote?** The same dealer's next quote on the same side. A dealer who quotes
  several things at once, such as kilobars and ten-tola bars, needs a `product` label on each, and
  a quote then replaces only the one with its own label.
- **Which exchange rate converts a quote?** The latest at the moment that's asked about, and not the
  one from when the quote was made. So a new rate can move the best price. Rates don't expire.
- **Does a quote count if it arrives late?** Yes, from its own timestamp. So the history and a
  trade's verdict can change when a feed catches up.
- **Does a quote's weight limit the trades that it's compared with?** No. It only says what the
  price is for, so a quote for a gram can set the price that a trade of ten kilos is judged by.
- **Can a mistyped trade be corrected?** No. It can be entered again under another reference, and
  both are then listed.
- **Is a quote that's sent again a new quote?** Yes, unless it has the same `Idempotency-Key` within
  a day. So if another with the same timestamp had replaced it, it stands again. Ignoring exact
  repeats would instead miss a dealer who goes back to a price within one timestamp.
- **May one feed replace or withdraw what another posted?** Yes. Any feed may post for any dealer or
  currency. The alternative is to list each feed's own.
- **Must a verdict be a secret from clerks?** They aren't told one, but can work it out from `/best`,
  or from `/history` for one microsecond. Hiding it would mean limiting which prices they can read.
- **How many quotes can stand at once?** There's no limit, but a history is built for hundreds on a
  side and not thousands. README.md has the times.

## Rules that must always hold
1. An expired or replaced quote never sets the best price.
2. No quote that stands, and that has an exchange rate, is better than the best price.
3. Prices are compared exactly. They're rounded only to be shown.
4. A trade is never judged against a quote or an exchange rate that's timestamped after it.
5. A quote, a rate or a trade that was accepted is never lost or altered.
6. No two trades have the same reference.
7. Only feeds post quotes and rates, only clerks record trades, and only supervisors see how trades
   compared.

## Other rules
- Of two quotes or rates with the same timestamp, the one that arrived later replaces the other.
- A replaced quote doesn't come back when its replacement expires or has no rate.
- A quote or a rate with exactly a trade's timestamp counts for that trade.
- Of equal prices, the best is the one quoted first, and then the first by dealer and product.
- An interval opens with its first best price, which may be from a quote made before it, and closes
  with its last. One that never had a best price has null prices.
- A history stops at the present, even if its period doesn't.
- A price per gram is shown to four places and a gain to two, with a half rounded away from zero.
  So a trade can be `worse` with a gain of 0.00.
- An `at` that's over five minutes in the future is refused, as is any time that's finer than a
  microsecond or in a leap second.
- A price or a weight has up to 6 places, a fineness 3 and a rate 12. More are refused, not rounded.
- A fineness has to be over 100, which catches 995 written as 0.995 or 99.5. A karat is exactly 1/24.
- A currency is any three capital letters. AED can't be given a rate.
- A dealer or a product is up to 64 lower-case letters, digits, dashes, underscores or dots.
- A reference is up to 64 letters, digits, dashes or underscores, and is stored in capitals.
- Supervisors save nothing, and feeds read nothing. The server won't start if two roles share a name
  or a token.
