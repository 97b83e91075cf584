// When a series was in use. Rows are never removed, so a lookup has to be able to pass over the
// series that had ended or not yet begun, without visiting them.

// The time between the first Moment and the last. `forever` is only about 30 years.
const all_time = (1 << 60) * 1us

// From the timestamp of a series' first quote, until just before the last of their expiries. One
// that was listed before spans were kept has these defaults, which cover all time.
pub data Span {
  from: Moment = Moment.epoch() - all_time,
  until: Moment = Moment.epoch() + all_time,
}

pub fn Span.has(self, moment: Moment) -> Bool { @from <= moment < @until }

pub fn Span.covers(self, other: Span) -> Bool { @from <= other.from and other.until <= @until }

pub fn Span.joined(self, other: Span) -> Span {
  Span { from: min(@from, other.from), until: max(@until, other.until) }
}

// Spans are indexed by their length, and then by their end. One that has a moment in it ends within
// its length after that, so a lookup reads just one stretch of the index for each of these.
pub table Length | longest: Duration {
  second         | 1s
  minute         | 1m
  hour           | 1h
  day            | 24h
  month          | 744h
  longer         | all_time
}

pub fn Span.length(self) -> Length {
  claim @until <= @from + result.longest

  Length.all.first_where(length => @until <= @from + length.longest) else :longer
}
