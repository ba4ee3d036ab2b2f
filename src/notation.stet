// How instants, counts and lengths of time are written in requests and replies.
import time
import ./units { Instant, Length, Mark }

pub fn format_instant(instant: Int) -> Text { time.format(Moment.from_ms(instant)) }

pub fn format_length(length: Int) -> Text {
  require length >= 0

  seconds = length / 1000
  hours = (seconds / 3600).zero_pad(2)
  minutes = (seconds / 60 % 60).zero_pad(2)
  "{hours}:{minutes}:{(seconds % 60).zero_pad(2)}.{(length % 1000).zero_pad(3)}"
}

pub fn format_count(count: Int) -> Text {
  if count < 0 { "T-{format_length(-count)}" } else { "T+{format_length(count)}" }
}

// Reads an RFC 3339 time. One that's finer than a millisecond is refused, since rounding it could
// open a window early.
pub fn parse_instant(text: Str) -> Instant? {
  timestamp = time.Timestamp.parse(text) catch _ { return none }
  (_, nanoseconds) = timestamp.to_parts()
  if nanoseconds % 1_000_000 != 0 { return none }
  Instant.of(timestamp.moment().ms())
}

// Reads HH:MM:SS or HH:MM:SS.mmm. The hours may have up to four digits.
pub fn parse_length(text: Str) -> Length? {
  (whole, fraction) = text.cut('.')
  [hours, minutes, seconds] = whole.split(':').list()[..] else return none
  if not 2 <= hours.size <= 4 { return none }
  Length.of(
    (try hours.parse_digits(10)) * 3_600_000
      + (try parse_field(minutes, 2, 59)) * 60_000
      + (try parse_field(seconds, 2, 59)) * 1000
      + (try parse_field(fraction else "000", 3, 999))
  )
}

fn parse_field(text: Str, digits: Size, highest: Size) -> Int? {
  number = try text.parse_digits(10)
  if text.size == digits and number <= highest { number } else { none }
}

pub fn parse_mark(text: Str) -> Mark? { -(try parse_length(try text.strip_prefix("T-"))) }
