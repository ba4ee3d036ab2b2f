// All that decides what a display is told.
part launch_proofs

import ./countdown { Countdown, Position, Reading, Schedule }
import ./units { Instant }
import ./windows { Margin, Outlook, Windows }

pub data Launch { countdown: Countdown, windows: Windows = [] }

pub data Sample { time: Instant, reading: Reading, outlook: Outlook }

pub data FlaggedSchedule { schedule: Schedule, is_in_window: Bool }

pub fn Launch.with_origin(self, origin: Position) -> Launch {
  Launch { ..self, countdown: @countdown.with_origin(origin) }
}

pub fn Launch.sample(self, time: Instant) -> Sample {
  claim result.time == time and result.reading == @countdown.read(time)

  // A projected liftoff outside an open window is always flagged, and no other is.
  claim result.outlook.is_in_window == windows.is_open(@windows, result.reading.liftoff)

  reading = @countdown.read(time)
  Sample { time, reading, outlook: windows.assess(@windows, reading) }
}

pub fn Launch.schedule(self, time: Instant) -> FlaggedSchedule {
  claim result.schedule == @countdown.schedule(time)
  claim result.is_in_window == windows.is_open(@windows, result.schedule.liftoff)

  FlaggedSchedule {
    schedule: @countdown.schedule(time),
    is_in_window: @sample(time).outlook.is_in_window,
  }
}
