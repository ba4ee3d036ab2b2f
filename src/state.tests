fn held_at(count: Mark) -> Launch { Launch { countdown: Countdown.new(count) } }

test "an instant gets the latest row that isn't after it" {
  var state = State {}
  state.launches.insert(10, held_at(-1))
  state.launches.insert(20, held_at(-2))
  expect state.launch_at(9) is none
  expect state.launch_at(each(10, 19)) == held_at(-1)
  expect state.launch_at(20) == held_at(-2)
}

test "a position applies to the launch before it, until the next row of the history" {
  var state = State {}
  state.launches.insert(10, held_at(-1))
  state.positions.insert(12, held_at(-2).countdown.last_position())
  state.positions.insert(14, held_at(-3).countdown.last_position())
  state.launches.insert(20, held_at(-4))
  for (instant, count) in [(11, -1), (12, -2), (13, -2), (14, -3), (19, -3), (20, -4), (21, -4)] {
    expect state.launch_at(instant) == held_at(count)
  }
}

test "only a milestone can come before the start, and there's only one start" {
  var state = State {}
  expect state.carry_out(each(:hold, :aim(none), :aim(0), :resume_for_aim), 1) fails :not_started
  state.carry_out(:milestone("fueling", -500), 2)
  state.carry_out(:start(-100), 3)
  expect state.carry_out(:start(-50), 4) fails :already_started
  expect state.launch_at(4) == held_at(-100)
}

test "a return to a milestone leaves earlier instants as they were" {
  var state = State {}
  state.carry_out(:start(-100), 1)
  state.carry_out(:milestone("fueling", -90), 2)
  expect state.carry_out(:recycle("fueling"), 3) fails :not_earlier
  state.carry_out(:resume(none), 10)
  expect state.carry_out(:recycle("fuelling"), 49) fails :no_such_milestone
  state.carry_out(:recycle("fueling"), 50)

  for (instant, count) in [(10, -100), (49, -61), (50, -90), (999, -90)] {
    expect state.launch_at(instant)?.sample(instant).reading.count == count
  }
}

test "every order but a recycle keeps the aim" {
  var state = State {}
  state.carry_out(:start(-100), 1)
  state.carry_out(:aim(500), 2)
  commands: List<Command> = [
    :milestone("top", -100),
    :windows([]),
    :plan(Hold { at: -50, length: 5 }),
    :cancel(-50),
    :resume_for_aim,
    :resume(none),
    :hold,
  ]
  for index, command in commands { state.carry_out(command, 3 + index) }
  state.carry_out(:recycle("top"), 10)
  for now in 2..10 {
    expect state.launch_at(now)?.sample(now).reading.aim?.at == 500
  }

  for now in [1, 10] { expect state.launch_at(now) == held_at(-100) }
}

// Returns the rule that this edit breaks, after a start at the instant 10, and a hold at `held`.
fn broken_rule(held: Instant? = none, make_edit: fn(edit State)) -> Text? {
  var before = State {}
  before.reserve(20)
  _ = before.receive(Order { number: 1, issued: 10, command: :start(-100) }, 10)
  if held is some(at) {
    _ = before.receive(Order { number: 2, issued: at, command: :hold }, at)
  }

  var after = copy before, tx = saved_state.fake_tx("", Moment.epoch())
  make_edit(edit after)
  saved_state.run_rules(before, after, edit tx)
  tx.broken_rule.map(name => "{name}")
}

test "the store refuses a change that rewrites what was saved" {
  expect broken_rule(state => state.launches.put(11, held_at(-100))) is none
  expect broken_rule(state => state.launches.put(9, held_at(-100)))
    == "a new row of the history comes after the others"
  expect broken_rule(state => state.launches.put(10, held_at(-101)))
    == "a row of the history is never changed or removed"
  expect broken_rule(state => state.launches.remove(10))
    == "a row of the history is never changed or removed"
  expect broken_rule(state => state.records.remove(1)) == "an order's outcome is final"
  expect broken_rule(state => { state.reserved_through = 19 })
    == "a reservation is never taken back"
}

test "the store refuses a row that the next run's clock could start before" {
  expect broken_rule(state => state.launches.put(20, held_at(-100))) is none
  expect broken_rule(state => state.launches.put(21, held_at(-100)))
    == "a new row of the history is within the reservation"
}

test "the store refuses a jump in the count, unless it's back into a hold" {
  expect broken_rule(state => state.launches.put(11, held_at(-101))) is none

  var running = held_at(-101)
  running.countdown.resume(11, 11)
  expect broken_rule(state => state.launches.put(11, each(held_at(-99), running)))
    == "the count never jumps, except back into a hold"
}

test "the store holds a position to the same rules as the rest of the history" {
  still = held_at(-100).countdown.last_position()
  expect broken_rule(state => state.positions.put(each(11, 20), still)) is none
  expect broken_rule(state => state.positions.put(each(9, 10), still))
    == "a new row of the history comes after the others"
  expect broken_rule(state => state.positions.put(21, still))
    == "a new row of the history is within the reservation"
  expect broken_rule(state => state.positions.put(11, held_at(-99).countdown.last_position()))
    == "the count never jumps, except back into a hold"
}

test "the store refuses a change that rewrites a position, or comes before one" {
  expect broken_rule(held: 12, state => state.positions.remove(12))
    == "a row of the history is never changed or removed"
  expect broken_rule(
    held: 12,
    state => state.positions.put(11, held_at(-100).countdown.last_position()),
  ) == "a new row of the history comes after the others"
  expect broken_rule(held: 12, state => state.launches.put(each(11, 12), held_at(-100)))
    == "a new row of the history comes after the others"
}
