// When a series was in use. Rows are never removed, so a lookup has to be able to pass over the
// series that had ended or not yet begun, without visiting them.
import ./keys { Place }

// The time between the first Moment and the last. `forever` is only about 30 years.
const all_time = (1 << 60) * 1us

// From the timestamp of a series' first quote, until just before its last quote ends. That has
// replaced all of the others, however long they were to last.
//
// A span is exact if it knows its `last` quote, as every new one does. Earlier builds saved two
// kinds that don't. Those are loose, and can only widen until state_upgrade.stet makes them exact:
// - The first builds saved no times at all, so their spans have these defaults, and cover all time.
// - The next saved `from` and `until`, but `until` was the latest expiry of any of the quotes.
pub data Span {
  from: Moment = Moment.epoch() - all_time,
  until: Moment = Moment.epoch() + all_time,
  last: Place? = none,
} where if last is some((at, _)) { at <= until } else { true }

pub fn Span.is_exact(self) -> Bool { @last is not none }

pub fn Span.has(self, moment: Moment) -> Bool { @from <= moment < @until }

// The quote can't stand outside the span, since it has ended or been replaced by the span's end.
pub fn Span.covers(self, quote: Place, ends: Moment) -> Bool {
  (at, _) = quote
  @from <= at and match @last {
    some(last) => quote < last or (quote == last and ends <= @until)
    none => ends <= @until
  }
}

// It begins no later than `earlier`, and has lost track of no quote that that knew of.
pub fn Span.follows(self, earlier: Span) -> Bool {
  @from <= earlier.from and match (earlier.last, @last) {
    (some(was), some(last)) => was <= last
    (some(_), none) => false
    (none, some(_)) => true
    (none, none) => earlier.until <= @until
  }
}

pub fn Span.of(quote: Place, ends: Moment) -> Span {
  (at, _) = quote
  Span { from: at, until: ends, last: quote }
}

pub fn Span.with_quote(self, quote: Place, ends: Moment) -> Span {
  (at, _) = quote
  from = min(@from, at)
  last = @last else return Span { ..self, from, until: max(@until, ends) }
  if quote < last { Span { ..self, from } } else { Span { from, until: ends, last: quote } }
}

// Spans are indexed by their length, and then by their end. One that has a moment in it ends within
// its length after that, so a lookup reads just one stretch of the index for each of these.
pub table Length | longest: Duration {
  second         | 1s
  minute         | 1m
  hour           | 1h
  day            | 24h
  month          | 744h
  longer         | all_time
}

pub fn Span.length(self) -> Length {
  claim @until <= @from + result.longest

  Length.all.first_where(length => @until <= @from + length.longest) else :longer
}
