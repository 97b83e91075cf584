// A slow and obvious version of a day's check, built on the model of the market. With the pace
// `edges`, tick 7 is midnight in Dubai.
import ./market { Direction, Side }
import ./model { Deal, Few, Money, QuotePost, Ratio, Tick, World }

pub type Day = first | second

pub fn Day.date(self) -> Str {
  if self == :first { "2027-01-15" } else { "2027-01-16" }
}

pub data TradePost { letter: Few, direction: Direction, deal: Deal, at: Tick }
pub data Recorded { reference: Text, post: TradePost, is_void: Bool = false }

// A void trade's verdict is "void". Every gain in the model is a whole number of 72nds.
pub data Line { reference: Text, verdict: Text, gain: Int? = none }

pub fn dirhams(gain: Int) -> Text { Ratio { top: gain, bottom: 72 }.shown(2) }

// `struck` is in the order that they were struck.
pub data Ledger { world: World, trades: List<Recorded> = [], struck: List<QuotePost> = [] }

// Strikes the last to arrive of the quotes that match. Returns false if that's already struck.
pub fn Ledger.strike(edit self, named: QuotePost) -> Bool {
  index = @world.quotes.find_last_where(quote => {
    (quote.side, quote.dealer, quote.is_bar, quote.at)
      == (named.side, named.dealer, named.is_bar, named.at)
  }) else panic("the quote was posted")

  if @world.quotes[index].is_struck() { return false }
  @world.quotes[index].fate = model.struck_fate
  @struck.push(@world.quotes[index])
  true
}

pub fn Ledger.strikes_of(self, day: Day) -> List<QuotePost> {
  @struck.filter(quote => (quote.at < 7) == (day == :first))
}

fn Ledger.trades_of(self, day: Day) -> List<Recorded> {
  @trades
    .filter(trade => (trade.post.at < 7) == (day == :first))
    .sorted_by(trade => (trade.post.at, trade.reference[..]))
}

fn Ledger.line(self, trade: Recorded) -> Line {
  (reference, post) = (trade.reference, trade.post)
  if trade.is_void { return Line { reference, verdict: "void" } }
  if @world.per_gram(post.deal, post.at) is none { return Line { reference, verdict: "no_rate" } }
  per_gram = @world.gain(post.direction, post.deal, post.at)
    else return Line { reference, verdict: "no_quote" }

  total = post.deal.worth_at(per_gram)
  expect 72 % total.bottom == 0
  verdict = ["worse", "equal", "better"][total.top.sign() + 1]
  Line { reference, verdict, gain: total.top * 72 / total.bottom }
}

pub fn Ledger.results(self, day: Day) -> List<Line> { @trades_of(day).map(trade => @line(trade)) }

// It was compared, but its price is beyond the tolerance or a quote on its side had no rate.
fn Ledger.is_in_doubt(self, post: TradePost, tolerance: Int) -> Bool {
  side: Side = if post.direction == :buy { :ask } else { :bid }
  price = @world.per_gram(post.deal, post.at) else return false
  best = @world.best(side, post.at) else return false
  if Money.all.any(currency => @world.lacks_rate(side, post.at, currency)) { return true }
  gap = price.minus(best)
  gap.top.abs() * best.bottom * 10_000 > tolerance * best.top * gap.bottom
}

pub fn Ledger.exceptions(self, day: Day, tolerance: Int) -> List<Text> {
  not_compared = @results(day).filter(line => line.verdict.starts_with("no_"))
  in_doubt = @trades_of(day)
    .filter(trade => not trade.is_void and @is_in_doubt(trade.post, tolerance))
    .map(trade => @line(trade))
    .sorted_by(line => -(line.gain else panic("it was compared")).abs())
  (not_compared + in_doubt).map(line => line.reference)
}

// The numbers that are better, equal, worse, no_rate and no_quote.
pub fn counts(results: [Line]) -> List<Int> {
  verdicts = ["better", "equal", "worse", "no_rate", "no_quote"]
  verdicts.map(verdict => results.count(line => line.verdict == verdict))
}

pub fn gain(results: [Line]) -> Text { dirhams(results.filter_map(line => line.gain).sum()) }

fn describe(found: Line?) -> Text {
  line = found else return "null"
  if line.verdict == "void" { return "void" }
  "{line.verdict} {line.gain.map(exact => dirhams(exact)) else "null"}"
}

// The status, and then each change. `signed` has the results of each sign-off, oldest first.
pub fn standing(signed: [List<Line>], present: [Line]) -> List<Text> {
  latest = signed.last() else return ["open"]
  var found: List<Text> = [if latest == present { "signed" } else { "changed" }]
  for now in present {
    if latest.has(now) { continue }
    was = latest.first_where(line => line.reference == now.reference)
    found.push("{now.reference}: {describe(was)} to {describe(now)}")
  }

  found
}
