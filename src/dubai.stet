// The firm's days, which run from midnight in Dubai until just before the next.
import time { Date }

const ahead_of_utc = 4h  // all year

pub fn start(date: Date) -> Moment { date.start_of_day() - ahead_of_utc }
pub fn end(date: Date) -> Moment { start(date) + 24h }

// So each moment is in exactly one day, which is its date on a clock that's four hours ahead.
pub proof fn each_moment_has_one_day(date: Date, moment: Moment) {
  claim (start(date) <= moment < end(date))
    == ((moment.micros() + 4 * 3_600_000_000).floor_div(86_400_000_000) == date.day_number())
}
