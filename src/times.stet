// The times that callers send.
import error
import time

// Digits past the microsecond are refused. If they were dropped, a quote from just after a trade
// could seem to be from the same instant.
pub type SentTime = time.Timestamp
  where it.to_parts().1 % 1000 == 0, "can't be finer than a microsecond"

// How far a caller's clock may be ahead of ours.
const clock_tolerance = 5m

// Refuses a time in the future, which is usually Dubai time that was marked as UTC.
pub fn not_in_future(field: Str, sent: SentTime, now: Moment) -> Moment {
  moment = sent.moment()
  if moment > now + clock_tolerance { fail invalid(field, "can't be in the future") }
  moment
}

// A query's period, which runs until just before `to`.
pub fn period(from: SentTime, to: SentTime) -> (Moment, Moment) {
  if to.moment() <= from.moment() { fail invalid("to", "must be after from") }
  (from.moment(), to.moment())
}

pub fn invalid(field: Str, reason: error.Sentence) -> error.Error {
  error.with_field(error.bad_request(reason), field)
}
