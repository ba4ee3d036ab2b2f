// Keeps the past from changing. An instant is *settled* once the disk holds every change up to it,
// and a reservation that keeps any later run's changes after it. Only settled instants are told.
//
// All of this relies on requests being handled one at a time.
part timekeeper_proofs

import tasks
import server/config
import server/rules
import server/saved_state
import ./notation { format_instant }
import ./orders { Order }
import ./range_clock { RangeClock }
import ./state { database, State }
import ./units { Instant }

// A reservation should have this long left once it's on disk, so that one save serves all the
// requests that waited for it. A longer one would save less often, but make a restart wait longer.
const usable_ms = 1000

// A restart waits out the last reservation, so a long stall of the disk mustn't lead to a long one.
const max_reservation_ms = 5000

// A longer gap at startup may be a fast clock and not a stop, and the time could never be put back.
const max_unconfirmed_gap_ms = 30 * 60_000

// How far the time that the operator confirms may be from the machine's.
const max_confirmation_error_ms = 5 * 60_000

type ReservationMs = Int where usable_ms <= it <= max_reservation_ms

pub shared port Time = Timekeeper {
  read,
  read_new,
  is_settled,
  set_settled,
  reservation_ms,
  allow_for_save,
}

pub type Timekeeper {
  clock: RangeClock,
  settled_through: Instant? = none,
  next_reservation: ReservationMs = usable_ms,
}
  claim every method {
    @clock.latest >= old @clock.latest and @clock.keeps_setting(old @clock)
  }

fn Timekeeper.read(edit self, steady: MonotonicTime) -> Instant {
  claim result == @clock.latest
    and result == max(old @clock.latest, (old @clock).steady_time(steady))

  @clock.read(steady)
}

fn Timekeeper.read_new(edit self, steady: MonotonicTime) -> Instant {
  claim result == @clock.latest
    and result == max(old @clock.latest + 1, (old @clock).steady_time(steady))

  @clock.read_new(steady)
}

fn Timekeeper.is_settled(self, instant: Instant) -> Bool {
  claim if result { instant <= (@settled_through else -1) }

  @settled_through is some(through) and instant <= through
}

fn Timekeeper.set_settled(edit self, through: Instant?) {
  claim @settled_through == through

  @settled_through = through
}

fn Timekeeper.reservation_ms(self) -> ReservationMs { @next_reservation }

// Supposes that the next save will take as long as this one did.
fn Timekeeper.allow_for_save(edit self, took: Duration) {
  @next_reservation = usable_ms + took.ms().clamp(0, max_reservation_ms - usable_ms)
}

// `confirmed` is the present time by another clock, if the operator gave it.
pub fn start(confirmed: Instant? = none) -> Timekeeper {
  claim if succeeds {
    any saved_state.Database<State>.state(_) returned saved {
      result.clock.latest >= saved.reserved_through
    }
  }

  claim if succeeds { result.settled_through is none }

  // The time never leaps by over 30 minutes, except to within five of the one that was confirmed.
  claim if succeeds {
    any saved_state.Database<State>.state(_) returned saved {
      last Clock.monotonic returned steady
        and is_credible(result.clock.steady_time(steady), saved.reserved_through, confirmed)
    }
  }

  // No other start is refused.
  claim if fails {
    any saved_state.Database<State>.state(_) returned saved {
      last machine_time returned machine
        and not is_credible(machine, saved.reserved_through, confirmed)
    }
  }

  claim never uses saved_state.Database.change

  saved = database.state()
  (reserved, has_told_no_time) = (saved.reserved_through, saved.has_told_no_time())

  // After a quick restart, wait out the last reservation, or the clock would be set ahead.
  _ = tasks.sleep(Duration.from_ms((reserved - machine_time()).clamp(0, max_reservation_ms)))

  // The machine's clock may be reset at any moment, so one reading is both tested and used.
  machine = machine_time()
  steady = Clock.monotonic()
  is_long_gap = not has_told_no_time and machine - reserved > max_unconfirmed_gap_ms
  is_confirmed = confirmed is some(time) and (time - machine).abs() <= max_confirmation_error_ms
  if is_long_gap and not is_confirmed { fail config.exit_error(5, explain_gap(machine, reserved)) }
  Timekeeper { clock: RangeClock.new(machine, steady, reserved) }
}

fn explain_gap(machine: Instant, reserved: Instant) -> LogLine {
  var line: LogLine =
    "this machine's clock reads {format_instant(machine)}, which is over 30 minutes"
  line.add(" after the latest time that was told, about {format_instant(reserved)}.")
  line.add(" Correct the clock, or pass --confirm-time with the present time from another clock,")
  line.add(" which has to be within 5 minutes of this one.")
  line
}

fn machine_time() -> Instant {
  Instant.of(Clock.now().ms()) else panic("the machine's clock is outside the years 1970 to 8999")
}

// Returns the present instant once it's settled. Fails if the disk does.
pub fn now() -> Instant {
  claim if succeeds {
    last Time.read returned result
      and (Time.is_settled(result) returned true or save(result, _) returned _)
  }

  instant = Time.read(Clock.monotonic())
  if not Time.is_settled(instant) {
    save(instant, (_, _) => {})
  }

  instant
}

// Whether the machine's clock has been reset, so that it no longer agrees with the server's.
pub fn is_off() -> Bool {
  range_clock.is_off(Time.read(Clock.monotonic()), Clock.now())
}

// Saves a change, which is given an instant that nobody has been told about.
pub fn change<T: Copy + Owned>(apply: pure fn(edit State, Instant) -> T uses nothing) -> T {
  claim before save(instant, _) { last Time.read_new returned instant }
  claim if succeeds {
    any save<T>(_, _) returned saved { identical(saved, result) }
  }

  // Each change takes a millisecond of its own, so a burst would otherwise push the clock ahead.
  _ = tasks.sleep(1ms)
  save(Time.read_new(Clock.monotonic()), apply)
}

fn save<T: Copy + Owned>(
  instant: Instant,
  apply: pure fn(edit State, Instant) -> T uses nothing,
) -> T {
  claim before saved_state.Database.change {
    last Time.set_settled(through) returned _ and through is none
  }

  claim before Time.set_settled(through) {
    through is none
      or (last Time.reservation_ms returned length
        and through == instant + length
        and saved_state.Database.change returned _)
  }

  claim if succeeds {
    any saved_state.Database<State>.change<T>(_, _, _) returned saved { identical(saved, result) }
  }

  // A save that fails may still reach the disk. So nothing is settled until a later one succeeds,
  // which decides whether this one counts.
  Time.set_settled(none)
  reservation = Time.reservation_ms()
  began = Clock.monotonic()
  outcome = database.change(rules.no_caller(), (state, tx) => {
    claim state.reserved_through >= instant + reservation
    claim state.reserved_through > old state.reserved_through

    tx.allow_when_full()

    // An earlier reservation may go further, but a save that wrote nothing would decide nothing.
    state.reserve(max(instant + reservation, state.reserved_through + 1))
    apply(edit state, instant)
  })

  Time.allow_for_save(Clock.monotonic() - began)
  Time.set_settled(instant + reservation)
  outcome
}
