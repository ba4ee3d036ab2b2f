import ./countdown { Hold, Limits }
import ./windows { Window }

type Few = Int where 1 <= it <= 12
type Give = Int where 0 <= it <= 6
type Soon = Int where 0 <= it <= 60

data DrawnHold { before_liftoff: Few, shortest: Few, shrink: Give, stretch: Give }
type DrawnHolds = List<DrawnHold> where it.size <= 4

// Each is the gap before a window, and how long it's open.
type DrawnWindows = List<(Few, Give)> where it.size <= 6

// The count runs from T-13 ms at the instant 0.
fn launch_of(holds: DrawnHolds, spans: DrawnWindows, aim: Soon?) -> Launch {
  var countdown = Countdown.new(-13), drawn = List<Window>(), closes = 12
  for hold in holds {
    length = hold.shortest + hold.shrink
    limits = Limits { shortest: hold.shortest, longest: length + hold.stretch }
    countdown.plan_hold(0, Hold { at: -hold.before_liftoff, length, limits })
  }

  for (gap, span) in spans {
    drawn.push(Window { opens: closes + gap, closes: closes + gap + span })
    closes += gap + span
  }

  countdown.set_aim(0, aim)
  countdown.resume(0, 0)
  Launch { countdown, windows: drawn }
}

// Holds the count from `now` for this long, and returns the instant at which it then reads zero.
fn flown_liftoff(take countdown: Countdown, now: Instant, length: Int) -> Int {
  countdown.hold(now)
  countdown.resume(now, now + length)
  long_after = 1000
  long_after - countdown.read(long_after).count
}

test "the margins are those that are found by flying every length of hold" (
  holds: DrawnHolds,
  spans: DrawnWindows,
  aim: Soon?,
) {
  launch = launch_of(holds, spans, aim)
  for now in 0..launch.sample(0).reading.liftoff {
    liftoffs = List.filled_by(130, length => flown_liftoff(launch.countdown, now, length))
    last_to_meet = liftoffs.find_last_where(at => launch.windows.any(each => is_inside(at, each)))
    outlook = launch.sample(now).outlook
    expect outlook.can_meet == (last_to_meet is not none)
    expect outlook.margin?.hold_last == last_to_meet
    if outlook.margin is some(margin) {
      expect liftoffs.find_where(at => is_inside(at, margin.window)) == margin.hold_min
      expect liftoffs.find_last_where(at => is_inside(at, margin.window)) == margin.hold_max
    }
  }
}

fn is_inside(instant: Int, window: Window) -> Bool { window.opens <= instant <= window.closes }
