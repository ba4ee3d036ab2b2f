// When a run may begin, and why the past stays as it was told through any orders and restarts.
part of timekeeper

// Whether a run may begin at this time. A folder that has reserved nothing has told no time.
spec fn is_credible(time: Int, reserved: Instant, confirmed: Instant?) -> Bool {
  reserved == 0
    or time <= reserved + 1_800_000
    or (confirmed is some(other) and other - 300_000 <= time <= other + 300_000)
}

// What can happen to the clock and the saved state. The machine's clocks may read anything.
pub type Event =
  | read(steady: MonotonicTime)
  | reserve(through: Instant)
  | order(order: Order, steady: MonotonicTime)
  | restart(machine_time: Instant, steady: MonotonicTime)

// Plays the events out with the real clock and state. The server never calls this.
pub fn past_keeps_its_sample(
  edit state: State,
  edit clock: RangeClock,
  past: Instant,
  events: [Event],
) -> Bool {
  // This is what it takes for an instant to be told.
  require past <= clock.latest and past <= state.reserved_through
  claim result

  told = state.launch_at(past)?.sample(past)
  for event in events {
    // Each order comes after the clock's latest instant, and each restart after the reservation.
    invariant past <= clock.latest and past <= state.reserved_through

    // So no order reaches back to the instant.
    invariant state.in_force(past) == (old state).in_force(past)

    match event {
      :read(steady) => _ = clock.read(steady)
      :reserve(through) => state.reserve(through)
      :order(order, steady) => _ = state.receive(order, clock.read_new(steady))
      :restart(machine_time, steady) =>
        clock = RangeClock.new(machine_time, steady, state.reserved_through)
    }
  }

  state.launch_at(past)?.sample(past) == told
}
