// Why the history gives the right launch for each instant.
part of state

spec fn State.has_no_launch(self, from: Int, through: Int) -> Bool {
  every instant: Instant {
    if from <= instant <= through { @launches.row(instant) is none }
  }
}

spec fn State.has_no_position(self, from: Int, through: Int) -> Bool {
  every instant: Instant {
    if from <= instant <= through { @positions.row(instant) is none }
  }
}

proof fn latest_row_is_in_force(state: State, instant: Instant) {
  claim if state.has_no_launch(0, instant) { state.in_force(instant) is none }

  // Positions leave the plan alone, so the latest one makes the others irrelevant.
  claim every from: Instant {
    if from <= instant
        and state.launches.row(from) is some(launch)
        and state.has_no_launch(from + 1, instant) {
      state.in_force(instant) is some(current)
        and current == launch.with_position(current.countdown.last_position())
    }
  }

  claim every from: Instant {
    if from <= instant
        and state.launches.row(from) is some(launch)
        and state.has_no_launch(from + 1, instant) {
      (if state.has_no_position(from + 1, instant) { state.in_force(instant) == launch })
        and every later: Instant {
          if from < later <= instant
              and state.positions.row(later) is some(position)
              and state.has_no_position(later + 1, instant) {
            state.in_force(instant) == launch.with_position(position)
          }
        }
    }
  }

  if instant > 0 { latest_row_is_in_force(state, instant - 1) }
}

proof fn obeyed_order_follows_on(command: Command, now: Instant, before: State, after: State) {
  require before.reason_to_refuse(command, now) is none and is_obeyed(command, now, before, after)

  claim if before.in_force(now) is some(was) {
    after.in_force(now) is some(next)
      and follows_on(was.countdown.read(now), next.countdown.read(now))
  }

  // Nothing is in force before a start.
  if command is :start(_) { latest_row_is_in_force(before, now) }
}
