import ./units

test format_count {
  -1                => "T-00:00:00.001"
  0                 => "T+00:00:00.000"
  -3_723_004        => "T-01:02:03.004"
  -units.max_length => "T-9999:59:59.999"
}

expect format_instant(units.last_instant) == "8999-12-31T23:59:59.999Z"
