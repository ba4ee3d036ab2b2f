// All that decides what a display is told.
import ./countdown { Countdown, Reading }
import ./units { Instant }
import ./windows { Outlook, Windows }

pub data Launch { countdown: Countdown, windows: Windows = [] }

pub data Sample { time: Instant, reading: Reading, outlook: Outlook }

pub fn Launch.sample(self, time: Instant) -> Sample {
  reading = @countdown.read(time)
  Sample { time, reading, outlook: windows.assess(@windows, reading) }
}
