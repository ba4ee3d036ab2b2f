// All that decides what a display is told.
import ./countdown { Countdown, Reading }
import ./units { Instant }
import ./windows { Outlook, Windows }

pub data Launch { countdown: Countdown, windows: Windows = [] }

pub data Sample { time: Instant, reading: Reading, outlook: Outlook }

pub fn Launch.sample(self, time: Instant) -> Sample {
  claim result.time == time and result.reading == @countdown.read(time)

  // A projected liftoff outside an open window is always flagged, and no other is.
  claim result.outlook.is_in_window == windows.is_open(@windows, result.reading.liftoff)

  reading = @countdown.read(time)
  Sample { time, reading, outlook: windows.assess(@windows, reading) }
}

// A hold that's ended within the margin that a sample gave leads to a liftoff in a window.
pub fn margin_can_be_trusted(launch: Launch, now: Instant, end: Instant) -> Bool {
  claim succeeds and result

  told = launch.sample(now)
  margin = told.outlook.margin else return true
  if told.reading.is_running or not margin.hold_min <= end - now <= margin.hold_max { return true }

  var resumed = copy launch
  resumed.countdown.resume(now, end)
  resumed.sample(now).outlook.is_in_window
}
