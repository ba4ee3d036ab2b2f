test "a change never shares a millisecond with an earlier reading" {
  steady = Clock.monotonic()
  var clock = RangeClock.new(100, steady, 0)
  expect clock.read(steady + 5ms) == 105
  expect clock.read_new(steady + 5ms) == 106
  expect clock.read(steady + 5ms) == 106
  expect clock.read_new(steady + 9ms) == 109
}

test "a machine's clock that's behind an earlier run is passed over" {
  steady = Clock.monotonic()
  var clock = RangeClock.new(100, steady, 700)
  expect clock.read_new(steady) == 701
  expect clock.read(steady + 5ms) == 705
}

test "the clock neither gains nor loses in a year" {
  steady = Clock.monotonic()
  var clock = RangeClock.new(100, steady, 0)
  for hours in 1..=8760 {
    expect clock.read(steady + 1h * hours) == 100 + hours * 3_600_000
  }
}

expect not is_off(1000, Moment.from_ms(each(750, 1250)))
expect is_off(1000, Moment.from_ms(each(749, 1251)))
