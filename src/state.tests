test "an instant gets the latest row that isn't after it" {
  var state = State {}
  state.history.insert(10, Countdown.new(-1))
  state.history.insert(20, Countdown.new(-2))
  expect state.countdown_at(9) is none
  expect state.countdown_at(each(10, 19)) == Countdown.new(-1)
  expect state.countdown_at(20) == Countdown.new(-2)
}
