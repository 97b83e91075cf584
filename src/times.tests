import json

type Second = Int where 58 <= it <= 60
type Hours = Int where 0 <= it <= 23
type Zeros = Int where 0 <= it <= 12
type Digit = Int where 0 <= it <= 9

// It's drawn from the last minute of 2016, which had a leap second.
test "a time is read as just the instant that was written, or is refused if no Moment is that" (
  second: Second,
  offset: Hours,
  zeros: Zeros,
  digits: List<Digit>,
  padding: Zeros,
) {
  fraction = "0".repeat(zeros) + digits.map(digit => "{digit}").join("") + "0".repeat(padding)
  minute = if offset == 0 { "2016-12-31T23:59" } else { "2017-01-01T{(offset - 1).zero_pad(2)}:59" }
  point = if fraction.is_empty() { "" } else { "." }
  zone = if offset == 0 { "Z" } else { "+{offset.zero_pad(2)}:00" }
  found = json.try_decode<SentTime>(json.quote("{minute}:{second}{point}{fraction}{zone}"))

  significant = "1{fraction}".trim_chars("0")[1..]
  if second == 60 or significant.size > 6 {
    expect found is none
    return
  }

  micros = significant.pad_end(6, '0').to_int() else panic("they're digits")
  expect found.map(sent => sent.moment)
    == Moment.from_seconds(1_483_228_740 + second) + micros * 1us
}
