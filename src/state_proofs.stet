// Why the history gives the right launch for each instant.
part of state

spec fn State.has_no_row(self, from: Int, through: Int) -> Bool {
  every instant: Instant {
    if from <= instant <= through { @history.row(instant) is none }
  }
}

proof fn latest_row_is_in_force(state: State, instant: Instant) {
  claim if state.has_no_row(0, instant) { state.in_force(instant) is none }
  claim every from: Instant {
    if from <= instant
        and state.history.row(from) is some(launch)
        and state.has_no_row(from + 1, instant) {
      state.in_force(instant) == launch
    }
  }

  if instant > 0 { latest_row_is_in_force(state, instant - 1) }
}
