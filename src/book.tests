import ./samples { quote, rate, second }
import ./gold

fn book_of(side: Side, quotes: [Quote]) -> Book {
  var book = Book(side, second(10))
  for sample in quotes { book.add_quote(sample) }
  book
}

// The best offer's dealer and price.
fn Book.best_text(self) -> Text {
  best = @best else return "nobody"
  "{best.quote.dealer} {best.per_gram.rounded_text(1)}"
}

test "the highest bid and the lowest ask are best" {
  quotes = [quote("a", 301, 0, 20), quote("b", 302, 0, 20), quote("c", 300, 0, 20)]
  expect book_of(:bid, quotes).best_text() == "b 302.0"
  expect book_of(:ask, quotes).best_text() == "c 300.0"
  expect book_of(:ask, []).best_text() == "nobody"
}

test "a quote is gone at the instant that it expires" {
  var book = book_of(:ask, [quote("a", 300, 0, 20), quote("b", 301, 0, 30)])
  book.advance(second(20) - 1us)
  expect book.best_text() == "a 300.0"
  book.advance(second(20))
  expect book.best_text() == "b 301.0"
}

test "a replaced quote doesn't come back when the new one expires" {
  var book = book_of(:ask, [quote("a", 300, 0, 99), quote("a", 305, 5, 20)])
  expect book.best_text() == "a 305.0"
  book.advance(second(20))
  expect book.best_text() == "nobody"
}

test "a quote is replaced by one that has expired or has no rate, but not by another product" {
  first = quote("a", 300, 0, 99)
  expect book_of(:ask, [first, quote("a", 305, 5, 5)]).best_text() == "nobody"
  expect book_of(:ask, [first, quote("a", 80, 5, 99, "USD")]).best_text() == "nobody"
  expect book_of(:ask, [first, Quote { ..quote("a", 305, 5, 99), product: "bar" }]).best_text()
    == "a 300.0"
}

test "a foreign quote waits for a rate, and then follows it" {
  var book = book_of(:ask, [quote("a", 300, 0, 99), quote("b", 80, 0, 99, "USD")])
  expect book.best_text() == "a 300.0" and book.missing_rates() == ["USD"]
  book.add_rate(rate("USD", 3.5, 10))
  expect book.best_text() == "b 280.0" and book.missing_rates() == []
  book.add_rate(rate("USD", 4, 10))
  expect book.best_text() == "a 300.0"
}

test "a currency's next best quote takes over, whether or not it has a rate yet" {
  quotes = [
    quote("a", 300, 0, 99),
    quote("b", 70, 0, 20, "USD"),
    quote("c", 72, 0, 99, "USD"),
    quote("d", 74, 0, 30, "USD"),
  ]

  var book = book_of(:ask, quotes)
  book.advance(second(20))
  expect book.best_text() == "a 300.0" and book.missing_rates() == ["USD"]
  book.add_rate(rate("USD", 5, 20))
  book.withdraw(("c", "gold"))
  expect book.best_text() == "a 300.0"
  book.add_rate(rate("USD", 4, 20))
  expect book.best_text() == "d 296.0"
  book.advance(second(30))
  expect book.best_text() == "a 300.0"
}

test "prices that are shown alike are still told apart" {
  near = Quote {
    ..quote("b", 900.000001, 0, 99),
    terms: gold.Terms { ..samples.pure_gram(900.000001), weight: 3 },
  }

  quotes = [quote("a", 300, 0, 99), near]
  expect book_of(:bid, quotes).best_text() == "b 300.0"
    and book_of(:ask, quotes).best_text() == "a 300.0"
}

test "a tie goes to the earlier quote, and then by name" {
  quotes = [quote("a", 300, 2, 99), quote("c", 300, 1, 99), quote("b", 300, 1, 99)]
  expect book_of(each(Side.all), each(quotes, quotes.reversed())).best_text() == "b 300.0"
}

test "a tie between one dealer's quotes goes by product" {
  quotes = ["tola", "bar", "kilo"].map(product => Quote { ..quote("a", 300, 1, 99), product })
  rival = Quote { ..quote("b", 300, 1, 99), product: "1g" }
  all = quotes + [rival]
  best = book_of(each(Side.all), each(all, all.reversed())).best else panic("they all stand")
  expect best.quote.slot() == ("a", "bar")
}
