// All that decides what a display is told.
import ./countdown { Countdown, Reading }
import ./units { Instant }
import ./windows { Outlook, Windows }

pub data Launch { countdown: Countdown, windows: Windows = [] }

pub data Sample { time: Instant, reading: Reading, outlook: Outlook }

pub fn Launch.sample(self, time: Instant) -> Sample {
  claim result.time == time and result.reading == @countdown.read(time)

  // A projected liftoff outside an open window is always flagged, and no other is.
  claim result.outlook.is_in_window == windows.is_open(@windows, result.reading.liftoff)

  reading = @countdown.read(time)
  Sample { time, reading, outlook: windows.assess(@windows, reading) }
}

// A hold that's ended within the margin that a sample gave leads to a liftoff in a window. The
// sample is from `now`, and the order to resume at `end` may come at any instant of that hold.
pub fn margin_can_be_trusted(launch: Launch, now: Instant, ordered: Instant, end: Instant) -> Bool {
  require now <= ordered <= end
  claim succeeds and result

  told = launch.sample(now)
  if told.reading.is_running { return true }
  if told.reading.next_change is some(change) and change.at <= ordered { return true }
  margin = told.outlook.margin else return true
  if not margin.hold_min <= end - now <= margin.hold_max { return true }

  proof countdown.count_is_still_in_a_hold(launch.countdown, now, ordered)
  proof countdown.next_change_is_right(launch.countdown, now, ordered)
  var resumed = copy launch
  resumed.countdown.resume(ordered, end)
  resumed.sample(ordered).outlook.is_in_window
}
