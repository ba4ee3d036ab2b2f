import ./countdown { Countdown, Hold }
import ./launch { Launch }
import ./windows { Window }

test "a sample has every field, in order" {
  var countdown = Countdown.new(-60_000)
  countdown.plan_hold(0, Hold { at: -10_000, length: 5000 })
  countdown.resume(0, 2000)
  windows: List<Window> = [
    Window { opens: 70_000, closes: 80_000 },
    Window { opens: 90_000, closes: 95_000 },
  ]
  expect format_sample(Launch { countdown, windows }.sample(1000)).words().list() == [
    "time=1970-01-01T00:00:01.000Z",
    "count=T-00:01:00.000",
    "state=holding",
    "next=resume@1970-01-01T00:00:02.000Z",
    "liftoff=1970-01-01T00:01:07.000Z",
    "in_window=no",
    "can_meet=yes",
    "window=1970-01-01T00:01:10.000Z/1970-01-01T00:01:20.000Z",
    "hold_min=00:00:04.000",
    "hold_max=00:00:14.000",
    "hold_last=00:00:29.000",
  ]
}
