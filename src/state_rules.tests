// Returns the rule that this edit breaks, after a start at the instant 10, and a hold at `held`.
fn broken_rule(held: Instant? = none, make_edit: fn(edit State)) -> Text? {
  var before = State {}
  before.reserve(20)
  _ = before.receive(Order { number: 1, issued: 10, command: :start(-100) }, 10)
  if held is some(at) {
    _ = before.receive(Order { number: 2, issued: at, command: :hold }, at)
  }

  var after = copy before, tx = saved_state.fake_tx("", Moment.epoch())
  make_edit(edit after)
  saved_state.run_rules(before, after, edit tx)
  tx.broken_rule.map(name => "{name}")
}

test "the store refuses a change that rewrites what was saved" {
  expect broken_rule(state => state.launches.put(11, held_at(-100))) is none
  expect broken_rule(state => state.launches.put(9, held_at(-100)))
    == "a new row of the history comes after the others"
  expect broken_rule(state => state.launches.put(10, held_at(-101)))
    == "a row of the history is never changed or removed"
  expect broken_rule(state => state.launches.remove(10))
    == "a row of the history is never changed or removed"
  expect broken_rule(state => state.records.remove(1)) == "an order's outcome is final"
  expect broken_rule(state => { state.reserved_through = 19 })
    == "a reservation is never taken back"
}

test "the store refuses a row that the next run's clock could start before" {
  expect broken_rule(state => state.launches.put(20, held_at(-100))) is none
  expect broken_rule(state => state.launches.put(21, held_at(-100)))
    == "a new row of the history is within the reservation"
}

test "the store refuses a jump in the count, unless it's back into a hold" {
  expect broken_rule(state => state.launches.put(11, held_at(-101))) is none

  var running = held_at(-101)
  running.countdown.resume(11, 11)
  expect broken_rule(state => state.launches.put(11, each(held_at(-99), running)))
    == "the count never jumps, except back into a hold"
}

test "the store holds a position to the same rules as the rest of the history" {
  still = held_at(-100).countdown.last_position()
  expect broken_rule(state => state.positions.put(each(11, 20), still)) is none
  expect broken_rule(state => state.positions.put(each(9, 10), still))
    == "a new row of the history comes after the others"
  expect broken_rule(state => state.positions.put(21, still))
    == "a new row of the history is within the reservation"
  expect broken_rule(state => state.positions.put(11, held_at(-99).countdown.last_position()))
    == "the count never jumps, except back into a hold"
}

test "the store refuses a change that rewrites a position, or comes before one" {
  expect broken_rule(held: 12, state => state.positions.remove(12))
    == "a row of the history is never changed or removed"
  expect broken_rule(
    held: 12,
    state => state.positions.put(11, held_at(-100).countdown.last_position()),
  ) == "a new row of the history comes after the others"
  expect broken_rule(held: 12, state => state.launches.put(each(11, 12), held_at(-100)))
    == "a new row of the history comes after the others"
}
