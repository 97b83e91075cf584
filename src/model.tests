// A slow and obvious version of the rules, for tests to compare with. It searches every row for
// each tick, has its own arithmetic, and calls none of the program's functions. Its world is
// small, so that rows often share a timestamp, a series or a price.
import ./fraction
import ./gold { SixPlaces, Terms }
import ./market { Direction, Quote, Rate, Side, Trade }
import ./money { TwelvePlaces }
import ./samples { second }
import ./state

pub const last_tick = 11
pub type Tick = Int where 0 <= it <= last_tick
pub type Few = Int where 1 <= it <= 4

pub type Money = aed | usd | eur
pub type Name = a | ab | b

// A kilogram's or a half-pure gram's price is scaled, so that they still compete.
pub type Lot = gram | kilogram | three_grams | half_pure

pub data Deal { price: Few, money: Money, lot: Lot }

pub data QuotePost {
  side: Side,
  dealer: Name,
  is_bar: Bool,
  deal: Deal,
  at: Tick,
  lasts: Tick,
  fate: Few,
}

// Only one fate in four is to be struck, so that most quotes still compete.
pub const struck_fate = 2

pub fn QuotePost.is_struck(self) -> Bool { @fate == struck_fate }

pub data RatePost { is_euro: Bool, halves: Few, at: Tick }

// How far apart the ticks are. With `edges`, they're whole seconds and a microsecond on either
// side.
pub type Pace = seconds | microseconds | edges

// Both lists are in the order that they arrived.
pub data World { pace: Pace, quotes: List<QuotePost>, rates: List<RatePost> }

pub data Ratio { top: Int, bottom: Int }

pub fn Ratio.minus(self, other: Ratio) -> Ratio {
  Ratio { top: @top * other.bottom - other.top * @bottom, bottom: @bottom * other.bottom }
}

pub fn is_equal(one: Ratio?, other: Ratio?) -> Bool {
  one is some(a) and other is some(b) and a.minus(b).top == 0
}

pub fn Ratio.shown(self, places: Int) -> Text {
  scale = 10.pow(places)
  units = (2 * @top.abs() * scale + @bottom) / (2 * @bottom)
  sign = if @top < 0 and units > 0 { "-" } else { "" }
  "{sign}{units / scale}.{(units % scale).zero_pad(places)}"
}

// What the deal's pure gold is worth at a price per gram.
pub fn Deal.worth_at(self, price: Ratio) -> Ratio {
  match @lot {
    :gram => price
    :kilogram => Ratio { top: price.top * 995, bottom: price.bottom }
    :three_grams => Ratio { top: price.top * 3, bottom: price.bottom }
    :half_pure => Ratio { top: price.top, bottom: price.bottom * 2 }
  }
}

pub fn World.per_gram(self, deal: Deal, at: Int) -> Ratio? {
  var halves: Int = 2
  if deal.money != :aed {
    known = @rates.filter(rate => rate.is_euro == (deal.money == :eur) and rate.at <= at)
    halves = (try known.sorted_by(rate => rate.at).last()).halves
  }

  match deal.lot {
    :gram | :kilogram => Ratio { top: deal.price * halves, bottom: 2 }
    :three_grams => Ratio { top: deal.price * halves, bottom: 6 }
    :half_pure => Ratio { top: deal.price * halves, bottom: 1 }
  }
}

pub fn World.standing(self, side: Side, at: Int) -> List<QuotePost> {
  var found = List<QuotePost>()
  for index, quote in @quotes {
    var stands = quote.side == side and quote.at <= at < quote.at + quote.lasts
    for other_index, other in @quotes {
      is_later = other.at > quote.at or (other.at == quote.at and other_index > index)
      is_rival =
        other.side == side and other.dealer == quote.dealer and other.is_bar == quote.is_bar
      if is_rival and is_later and other.at <= at { stands = false }
    }

    if stands and not quote.is_struck() { found.push(quote) }
  }

  found
}

pub fn World.best(self, side: Side, at: Int) -> Ratio? {
  prices = @standing(side, at).filter_map(quote => @per_gram(quote.deal, at))
  if side == :bid { highest(prices) } else { lowest(prices) }
}

// The quote that sets the best price.
pub fn World.best_quote(self, side: Side, at: Int) -> QuotePost? {
  best = @best(side, at)
  tied = @standing(side, at).filter(quote => is_equal(@per_gram(quote.deal, at), best))
  tied.min_by(quote => (quote.at, Int(quote.dealer), not quote.is_bar))
}

// What a trade gained on each gram.
pub fn World.gain(self, direction: Direction, deal: Deal, at: Int) -> Ratio? {
  price = try @per_gram(deal, at)
  match direction {
    :buy => (try @best(:ask, at)).minus(price)
    :sell => price.minus(try @best(:bid, at))
  }
}

pub fn World.lacks_rate(self, side: Side, at: Int, currency: Money) -> Bool {
  @standing(side, at)
    .any(quote => quote.deal.money == currency and @per_gram(quote.deal, at) is none)
}

pub fn highest(prices: [Ratio]) -> Ratio? {
  prices.first_where(price => prices.all(other => price.minus(other).top >= 0))
}

pub fn lowest(prices: [Ratio]) -> Ratio? {
  prices.first_where(price => prices.all(other => price.minus(other).top <= 0))
}

// ## The same rows, as the program takes them

// The microseconds straddle the start of 1970, where a moment changes its sign. The edges
// straddle a midnight in Dubai.
pub fn Pace.moment(self, tick: Int) -> Moment {
  match self {
    :seconds => second(tick)
    :microseconds => second(0) + (tick - 5) * 1us
    :edges => second(1_800_043_198 + tick / 3) + (tick % 3 - 1) * 1us
  }
}

// The fewest ticks that always take the same time.
pub fn Pace.stride(self) -> Int {
  if self == :edges { 3 } else { 1 }
}

pub fn Money.code(self) -> Text { @name.upper_ascii() }

pub fn Deal.terms(self) -> Terms {
  gram = samples.pure_gram(SixPlaces(@price), @money.code())
  match @lot {
    :gram => gram
    :kilogram => Terms {
      ..gram,
      price: SixPlaces(@price * 995),
      unit: :kilogram,
      purity: :fineness(995),
    }
    :three_grams => Terms { ..gram, weight: 3 }
    :half_pure => Terms { ..gram, purity: :karat(12) }
  }
}

pub fn QuotePost.quote(self, pace: Pace) -> Quote {
  Quote {
    dealer: @dealer.name,
    product: if @is_bar { "bar" } else { "gold" },
    terms: @deal.terms(),
    at: pace.moment(@at),
    expires: pace.moment(@at + @lasts),
    receipt: samples.receipt(),
  }
}

pub fn RatePost.rate(self, pace: Pace) -> Rate {
  Rate {
    currency: if @is_euro { "EUR" } else { "USD" },
    aed_per_unit: TwelvePlaces.units(@halves * 500_000_000_000),
    at: pace.moment(@at),
    receipt: samples.receipt(),
  }
}

pub fn World.trade(self, direction: Direction, deal: Deal, at: Int) -> Trade {
  Trade { direction, terms: deal.terms(), at: @pace.moment(at), receipt: samples.receipt() }
}

pub fn World.saved(self) -> state.State {
  var saved = state.State()
  for post in @quotes {
    quote = post.quote(@pace)
    if post.is_struck() {
      samples.add_struck(edit saved, post.side, quote)
    } else {
      saved.add_quote(post.side, quote)
    }
  }

  for post in @rates { saved.add_rate(post.rate(@pace)) }
  saved
}

pub fn is_same(price: fraction.Fraction?, expected: Ratio?) -> Bool {
  ratio = expected else return price is none
  price?.compare(fraction.Fraction(ratio.top, ratio.bottom)) == 0
}
