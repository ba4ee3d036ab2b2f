import ./units

test format_count {
  -1                => "T-00:00:00.001"
  0                 => "T+00:00:00.000"
  -3_723_004        => "T-01:02:03.004"
  -units.max_length => "T-9999:59:59.999"
}

expect format_instant(units.last_instant) == "8999-12-31T23:59:59.999Z"

test "what's written reads back the same" (instant: Instant, length: Length, mark: Mark) {
  expect parse_instant(format_instant(instant)) == instant
  expect parse_length(format_length(length)) == length
  expect parse_mark(format_count(mark)) == mark
}

test parse_mark {
  "T-01:02:03"    => -3_723_000
  "T-00:00:00"    => none
  "T+00:00:01"    => none
  "T-00:60:00"    => none
  "T-00:00:60"    => none
  "T-00:10"       => none
  "T-0:10:00"     => none
  "T-00:00:01.5"  => none
  "T-00:00:01."   => none
  "T--1:00:00"    => none
  "T-10000:00:00" => none
}

test parse_instant {
  "1970-01-01T01:00:01+01:00"      => 1000
  "1970-01-01T00:00:01.002000Z"    => 1002
  "1970-01-01T00:00:01.000000001Z" => none
  "1969-12-31T23:59:59Z"           => none
  "9000-01-01T00:00:00Z"           => none
  "1970-01-01T00:00:01"            => none
}
