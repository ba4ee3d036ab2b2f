// Why the history gives the right launch for each instant.
part of state

spec fn State.has_no_row(self, from: Int, through: Int) -> Bool {
  every instant: Instant {
    if from <= instant <= through { @history.row(instant) is none }
  }
}

spec fn State.has_no_move(self, from: Int, through: Int) -> Bool {
  every instant: Instant {
    if from <= instant <= through { @moves.row(instant) is none }
  }
}

proof fn latest_row_is_in_force(state: State, instant: Instant) {
  claim if state.has_no_row(0, instant) { state.in_force(instant) is none }

  // Moves leave the plan alone, so the latest one makes the others irrelevant.
  claim every from: Instant {
    if from <= instant
        and state.history.row(from) is some(launch)
        and state.has_no_row(from + 1, instant) {
      state.in_force(instant) is some(moved)
        and moved == launch.with_origin(moved.countdown.origin())
    }
  }

  claim every from: Instant {
    if from <= instant
        and state.history.row(from) is some(launch)
        and state.has_no_row(from + 1, instant) {
      (if state.has_no_move(from + 1, instant) { state.in_force(instant) == launch })
        and every moved: Instant {
          if from < moved <= instant
              and state.moves.row(moved) is some(origin)
              and state.has_no_move(moved + 1, instant) {
            state.in_force(instant) == launch.with_origin(origin)
          }
        }
    }
  }

  if instant > 0 { latest_row_is_in_force(state, instant - 1) }
}

proof fn obeyed_order_follows_on(command: Command, now: Instant, before: State, after: State) {
  require before.reason_to_refuse(command, now) is none and is_obeyed(command, now, before, after)

  claim if before.in_force(now) is some(was) {
    after.in_force(now) is some(next)
      and follows_on(was.countdown.read(now), next.countdown.read(now))
  }

  // Nothing is in force before a start.
  if command is :start(_) { latest_row_is_in_force(before, now) }
}
