// The times that callers send.
import time
import ./refusals

// An RFC 3339 time that's exactly a Moment. One that would have to be moved is refused, or a quote
// from just after a trade could seem to be from the same instant, or from before it.
pub type SentTime { pub readonly moment: Moment }

pub SentTime is Shown {
  fn text(self) -> Text { time.format(@moment) }
}

pub SentTime is FromText {
  misfit = "must be like 2026-01-02T03:04:05Z, in whole microseconds and not in a leap second"

  fn read(text: Str) -> SentTime? {
    moment = try time.parse(text)

    // That takes a leap second for the next second, and drops a fraction's digits after the sixth.
    seconds = text.bytes["YYYY-MM-DDThh:mm:".size..]
    if seconds.starts_with("60") { return none }
    if seconds.cut('.').1 is some(fraction) {
      places = fraction.skip(0, digits)
      if places > 6 and fraction.skip(6, "0") < places { return none }
    }

    SentTime { moment }
  }
}

const digits = ascii_set("0123456789")

// How far a caller's clock may be ahead of ours.
const clock_tolerance = 5m

// Refuses a time in the future, which is usually Dubai time that was marked as UTC.
pub fn not_in_future(field: Str, sent: SentTime, now: Moment) -> Moment {
  if sent.moment > now + clock_tolerance {
    fail refusals.bad_field(field, "can't be in the future")
  }

  sent.moment
}

// A query's period, which runs until just before `to`.
pub fn period(from: SentTime, to: SentTime) -> (Moment, Moment) {
  if to.moment <= from.moment { fail refusals.bad_field("to", "must be after from") }
  (from.moment, to.moment)
}
