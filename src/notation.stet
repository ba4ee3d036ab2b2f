// How instants, counts and lengths of time are written in requests and replies.
import time

pub fn format_instant(instant: Int) -> Text { time.format(Moment.from_ms(instant)) }

pub fn format_length(length: Int) -> Text {
  require length >= 0

  seconds = length / 1000
  hours = (seconds / 3600).zero_pad(2)
  minutes = (seconds / 60 % 60).zero_pad(2)
  "{hours}:{minutes}:{(seconds % 60).zero_pad(2)}.{(length % 1000).zero_pad(3)}"
}

pub fn format_count(count: Int) -> Text {
  if count < 0 { "T-{format_length(-count)}" } else { "T+{format_length(count)}" }
}
