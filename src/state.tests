import ./countdown { Countdown }
import ./units { Mark }

fn held_at(count: Mark) -> Launch { Launch { countdown: Countdown.new(count) } }

test "an instant gets the latest row that isn't after it" {
  var state = State {}
  state.history.insert(10, held_at(-1))
  state.history.insert(20, held_at(-2))
  expect state.launch_at(9) is none
  expect state.launch_at(each(10, 19)) == held_at(-1)
  expect state.launch_at(20) == held_at(-2)
}
