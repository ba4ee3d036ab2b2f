// All that decides what a display is told.
part launch_proofs

import ./countdown { Countdown, Position, Reading, ScheduledHold }
import ./units { Instant }
import ./windows { Margin, Outlook, Windows }

pub data Launch { countdown: Countdown, windows: Windows = [] }

pub data Sample { time: Instant, reading: Reading, outlook: Outlook }

pub data Schedule { time: Instant, holds: List<ScheduledHold>, liftoff: Int, is_in_window: Bool }

pub fn Launch.with_position(self, position: Position) -> Launch {
  Launch { ..self, countdown: @countdown.with_position(position) }
}

pub fn Launch.sample(self, time: Instant) -> Sample {
  claim result.time == time and result.reading == @countdown.read(time)

  // A projected liftoff outside an open window is always flagged, and no other is.
  claim result.outlook.is_in_window == windows.is_open(@windows, result.reading.liftoff)

  reading = @countdown.read(time)
  Sample { time, reading, outlook: windows.assess(@windows, reading) }
}

pub fn Launch.schedule(self, time: Instant) -> Schedule {
  claim result.time == time and result.holds == @countdown.holds_ahead(time)
  claim result.liftoff == @countdown.read(time).liftoff
  claim result.is_in_window == windows.is_open(@windows, result.liftoff)

  liftoff = @countdown.read(time).liftoff
  Schedule {
    time,
    holds: @countdown.holds_ahead(time),
    liftoff,
    is_in_window: windows.any_contains(@windows, liftoff),
  }
}
