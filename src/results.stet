// A day's results: which trades it has, which are void, and how each of the others compared.
import codec
import json { Json }
import sha256
import time { Date }
import ./dubai
import ./fraction { Fraction }
import ./judging { Judgment, Verdict }
import ./market { Trade, Void }
import ./state { State }
import ./views

// The gain is in its lowest terms, so `==` tells whether two outcomes are the same.
pub type Outcome = void | counted(verdict: Verdict, gain: Fraction?)

fn Outcome.of(void: Void?, judgment: Judgment) -> Outcome {
  claim (result is :void) == (void is not none)
  claim if result is :counted(verdict, kept) {
    verdict == judgment.verdict
      and if judgment.gain is some(gain) {
        kept is some(total) and total.exact().equals(gain.total.exact())
      } else {
        kept is none
      }
  }

  if void is not none { return :void }
  :counted(judgment.verdict, judgment.gain.map(gain => gain.total.reduced()))
}

pub fn Outcome.verdict(self) -> Verdict? {
  if self is :counted(verdict, _) { verdict } else { none }
}

pub fn Outcome.gain(self) -> Fraction? {
  if self is :counted(_, gain) { gain } else { none }
}

// By reference, in the order of the trades' times and then their references.
pub data Results { outcomes: Map<Text, Outcome> = Map() }

// Shows `visit` each trade in that order. A judgment holds a whole book, so they aren't kept.
pub fn Results.visiting(
  state: State,
  date: Date,
  visit: fn(Str, Trade, Void?, Judgment),
) -> Results {
  var results = Results {}
  for row in state.trades.all_by(it => it.time).from(dubai.start(date)).before(dubai.end(date)) {
    (reference, trade) = (row.key(), row.value())
    (void, judgment) = (state.voids.get(reference), judging.judge(state, trade))
    results.outcomes[reference] = Outcome.of(void, judgment)
    visit(reference, trade, void, judgment)
  }

  results
}

pub fn Results.of(state: State, date: Date) -> Results {
  Results.visiting(state, date, (_, _, _, _) => {})
}

// A hash of the date and the results alone, so it comes back if they do.
pub fn Results.version(self, date: Date) -> Text {
  var hash = sha256.Sha256.new()
  hash.add("{date}\n")
  for reference, outcome in @outcomes {
    verdict = outcome.verdict()?.name else "void"
    gain = outcome.gain().map(exact => exact.exact_text()) else "none"
    hash.add("{reference} {verdict} {gain}\n")
  }

  codec.hex(hash.digest())
}

pub data Counts { better: Int, equal: Int, worse: Int, no_rate: Int, no_quote: Int }
pub data Totals { counts: Counts, gain: Text }
pub Totals is Json

pub fn Results.totals(self) -> Totals {
  // Each trade is counted once, unless it's void.
  claim result.counts.better
      + result.counts.equal
      + result.counts.worse
      + result.counts.no_rate
      + result.counts.no_quote
      + @outcomes.values().count(outcome => outcome is :void)
    == @outcomes.size

  outcomes = @outcomes.values()
  Totals {
    counts: Counts {
      better: count(outcomes, :better),
      equal: count(outcomes, :equal),
      worse: count(outcomes, :worse),
      no_rate: count(outcomes, :no_rate),
      no_quote: count(outcomes, :no_quote),
    },
    gain: views.dirhams(fraction.sum(outcomes.filter_map(outcome => outcome.gain()))),
  }
}

fn count(outcomes: [Outcome], verdict: Verdict) -> Int {
  outcomes.count(outcome => outcome.verdict() == verdict)
}
