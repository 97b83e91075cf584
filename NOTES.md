# Notes

## Open questions
The spec is silent on these. Each has the answer that the program gives today.

- **What replaces a quote?** The same dealer's next quote on the same side. A dealer who quotes
  several things at once, such as kilobars and ten-tola bars, needs a `product` label on each, and
  a quote then replaces only the one with its own label.
- **Which exchange rate converts a quote?** The latest at the moment that's asked about, and not the
  one from when the quote was made. So a new rate can move the best price. Rates don't expire.
- **Does a quote count if it arrives late?** Yes, from its own timestamp. So the history and a
  trade's verdict can change when a feed catches up.
- **Does a quote's weight limit the trades that it's compared with?** No. It only says what the
  price is for, so a quote for a gram can set the price that a trade of ten kilos is judged by.
- **Can a mistyped trade be corrected?** No. It can be entered again under another reference, and
  both are then listed.

## Rules that must always hold
1. An expired or replaced quote never sets the best price.
2. No quote that stands, and that has an exchange rate, is better than the best price.
3. Prices are compared exactly. They're rounded only to be shown.
4. A trade is never judged against a quote or an exchange rate that's timestamped after it.
5. A quote, a rate or a trade that was accepted is never lost or altered.
6. No trade is recorded twice.
7. Only feeds post quotes and rates, only clerks record trades, and only supervisors see how trades
   compared.
