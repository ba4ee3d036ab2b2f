// The server's time. It's set from the machine's clock at startup, and runs on the steady clock
// from then on, so resetting the machine's clock can't make the count jump.
import ./units { Instant }

// The clock is reported as off once it's further than this from the machine's.
const max_skew_ms = 250

pub type RangeClock {
  set_to: Instant,
  set_at: MonotonicTime,
  pub readonly latest: Instant,  // No later instant has been given out.
}

// `latest` is the last instant that an earlier run may have given out.
pub fn RangeClock.new(machine_time: Instant, steady: MonotonicTime, latest: Instant) -> RangeClock {
  claim result.latest == latest and result.steady_time(steady) == max(machine_time, latest)

  RangeClock { set_to: max(machine_time, latest), set_at: steady, latest }
}

pub fn RangeClock.read(edit self, steady: MonotonicTime) -> Instant {
  claim result >= old @latest and @latest == result
  claim result == max(old @latest, (old self).steady_time(steady)) and @keeps_setting(old self)

  @latest = max(@latest, @set_to + (steady - @set_at).ms())
  @latest
}

// Returns an instant that nobody has been told about, at which a change can take effect.
pub fn RangeClock.read_new(edit self, steady: MonotonicTime) -> Instant {
  claim result > old @latest and @latest == result
  claim result == max(old @latest + 1, (old self).steady_time(steady)) and @keeps_setting(old self)

  @latest += 1
  @read(steady)
}

// The time that the clock was set to, plus all that has passed since.
pub spec fn RangeClock.steady_time(self, steady: MonotonicTime) -> Int {
  @set_to + (steady - @set_at).ms()
}

pub spec fn RangeClock.keeps_setting(self, was: RangeClock) -> Bool {
  @set_to == was.set_to and @set_at == was.set_at
}

pub fn is_off(now: Instant, machine_time: Moment) -> Bool {
  (now - machine_time.ms()).abs() > max_skew_ms
}
