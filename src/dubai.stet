// The firm's days, which run from midnight in Dubai until just before the next.
import time { Date }

const ahead_of_utc = 4h  // all year

pub fn start(date: Date) -> Moment { date.start_of_day() - ahead_of_utc }
pub fn end(date: Date) -> Moment { start(date) + 24h }
