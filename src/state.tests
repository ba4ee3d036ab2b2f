fn held_at(count: Mark) -> Launch { Launch { countdown: Countdown.new(count) } }

test "an instant gets the latest row that isn't after it" {
  var state = State {}
  state.launches.insert(10, held_at(-1))
  state.launches.insert(20, held_at(-2))
  expect state.launch_at(9) is none
  expect state.launch_at(each(10, 19)) == held_at(-1)
  expect state.launch_at(20) == held_at(-2)
}

test "a position applies to the launch before it, until the next row of the history" {
  var state = State {}
  state.launches.insert(10, held_at(-1))
  state.positions.insert(12, held_at(-2).countdown.last_position())
  state.positions.insert(14, held_at(-3).countdown.last_position())
  state.launches.insert(20, held_at(-4))
  for (instant, count) in [(11, -1), (12, -2), (13, -2), (14, -3), (19, -3), (20, -4), (21, -4)] {
    expect state.launch_at(instant) == held_at(count)
  }
}

test "only a milestone can come before the start, and there's only one start" {
  var state = State {}
  expect state.carry_out(each(:hold, :aim(none), :aim(0), :resume_for_aim), 1) fails :not_started
  state.carry_out(:milestone("fueling", -500), 2)
  state.carry_out(:start(-100), 3)
  expect state.carry_out(:start(-50), 4) fails :already_started
  expect state.launch_at(4) == held_at(-100)
}

test "a return to a milestone leaves earlier instants as they were" {
  var state = State {}
  state.carry_out(:start(-100), 1)
  state.carry_out(:milestone("fueling", -90), 2)
  expect state.carry_out(:recycle("fueling"), 3) fails :not_earlier
  state.carry_out(:resume(none), 10)
  expect state.carry_out(:recycle("fuelling"), 49) fails :no_such_milestone
  state.carry_out(:recycle("fueling"), 50)

  for (instant, count) in [(10, -100), (49, -61), (50, -90), (999, -90)] {
    expect state.launch_at(instant)?.sample(instant).reading.count == count
  }
}

test "every order but a recycle keeps the aim" {
  var state = State {}
  state.carry_out(:start(-100), 1)
  state.carry_out(:aim(500), 2)
  commands: List<Command> = [
    :milestone("top", -100),
    :windows([]),
    :plan(Hold { at: -50, length: 5 }),
    :cancel(-50),
    :resume_for_aim,
    :resume(none),
    :hold,
  ]
  for index, command in commands { state.carry_out(command, 3 + index) }
  state.carry_out(:recycle("top"), 10)
  for now in 2..10 {
    expect state.launch_at(now)?.sample(now).reading.aim?.at == 500
  }

  for now in [1, 10] { expect state.launch_at(now) == held_at(-100) }
}
