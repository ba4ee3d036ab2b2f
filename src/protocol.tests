import ./countdown { Aim, Change, ChangeKind, Countdown, Hold, Reading }
import ./launch { Launch }
import ./notation
import ./units { Instant, Length, Mark }
import ./windows { Outlook, Window }

test "a sample has every field, in order" {
  var countdown = Countdown.new(-60_000)
  countdown.plan_hold(0, Hold { at: -10_000, length: 5000 })
  countdown.resume(0, 2000)
  windows: List<Window> = [
    Window { opens: 70_000, closes: 80_000 },
    Window { opens: 90_000, closes: 95_000 },
  ]
  expect format_sample(Launch { countdown, windows }.sample(1000)).words().list() == [
    "time=1970-01-01T00:00:01.000Z",
    "count=T-00:01:00.000",
    "state=holding",
    "next=resume@1970-01-01T00:00:02.000Z",
    "liftoff=1970-01-01T00:01:07.000Z",
    "in_window=no",
    "can_meet=yes",
    "window=1970-01-01T00:01:10.000Z/1970-01-01T00:01:20.000Z",
    "hold_min=00:00:04.000",
    "hold_max=00:00:14.000",
    "hold_last=00:00:29.000",
  ]
}

test "a sample after a liftoff that missed its window has every field too" {
  var countdown = Countdown.new(-1000)
  countdown.resume(0, 0)
  expect format_sample(Launch { countdown }.sample(1000)).words().list() == [
    "time=1970-01-01T00:00:01.000Z",
    "count=T+00:00:00.000",
    "state=running",
    "next=none",
    "liftoff=1970-01-01T00:00:01.000Z",
    "in_window=no",
    "can_meet=no",
    "window=none",
    "hold_min=none",
    "hold_max=none",
    "hold_last=none",
  ]
}

test "with an aim, a sample ends with that and the slack" {
  var countdown = Countdown.new(-1000)
  countdown.set_aim(0, 3000)
  (now, slack) = each((500, "00:00:01.500"), (2000, "00:00:00.000"), (2001, "none"))
  expect format_sample(Launch { countdown }.sample(now))
    .ends_with(" hold_last=none aim=1970-01-01T00:00:03.000Z slack={slack}")
}

// No one sample has every field this long.
test "the longest reply fits in the shortest request" {
  last = units.last_instant
  sample = Sample {
    time: last,
    reading: Reading {
      count: last,
      is_running: true,
      next_change: Change { kind: :liftoff, at: last },
      liftoff: last,
      earliest_liftoff: last,
      aim: Aim { at: last, slack: last },
    },
    outlook: Outlook {
      is_in_window: true,
      can_meet: true,
      margin: Margin {
        window: Window { opens: last, closes: last },
        hold_min: last,
        hold_max: last,
        hold_last: last,
      },
    },
  }

  reply = ok_reply("t".repeat(32), with_clock(format_sample(sample), is_off: true))
  expect reply.size <= min_request_size
}

fn longest_schedule_reply(holds: Size) -> Text {
  last = units.last_instant + (countdown.max_holds + 1) * units.max_length
  hold = ScheduledHold { at: -units.max_length, begins: last, ends: last }
  fields = format_schedule(Schedule {
    time: units.last_instant,
    holds: List.filled(holds, hold),
    liftoff: last,
    is_in_window: true,
  })

  ok_reply("t".repeat(32), with_clock(fields, is_off: true))
}

test "a schedule fits in as many bytes as README.md says" {
  for holds in 0..=countdown.max_holds {
    expect longest_schedule_reply(holds).size <= 135 + 75 * holds
  }

  expect longest_schedule_reply(5).size <= min_request_size
  expect longest_schedule_reply(countdown.max_holds).size <= max_request_size
}

// ## A display's reading of a sample

fn read_flag(text: Str, yes: Str, no: Str) -> Bool? {
  if text == yes { true } else if text == no { false } else { none }
}

fn read_length(text: Str) -> Int? {
  if text == "00:00:00.000" { 0 } else { try notation.parse_length(text) }
}

fn read_count(text: Str) -> Int? {
  if text.strip_prefix("T+") is some(length) {
    read_length(length)
  } else {
    try notation.parse_mark(text)
  }
}

fn read_change(text: Str) -> Change? {
  (kind, at) = text.cut('@')
  Change { kind: try ChangeKind.from_name(kind), at: try notation.parse_instant(try at) }
}

fn read_margin(fields: Map<Text, Text>) -> Margin? {
  (opens, closes) = fields["window"].cut('/')
  Margin {
    window: Window {
      opens: try notation.parse_instant(opens),
      closes: try notation.parse_instant(try closes),
    },
    hold_min: try read_length(fields["hold_min"]),
    hold_max: try read_length(fields["hold_max"]),
    hold_last: try read_length(fields["hold_last"]),
  }
}

fn read_aim(fields: Map<Text, Text>) -> Aim? {
  Aim { at: try notation.parse_instant(try fields.get("aim")), slack: read_length(fields["slack"]) }
}

// A reply has no earliest liftoff, so this gives 0 for it.
fn read_sample(text: Str) -> Sample? {
  var fields = Map<Text, Text>()
  for word in text.words() {
    (name, value) = word.cut('=')
    fields[name] = try value
  }

  Sample {
    time: try notation.parse_instant(fields["time"]),
    reading: Reading {
      count: try read_count(fields["count"]),
      is_running: try read_flag(fields["state"], "running", "holding"),
      next_change: read_change(fields["next"]),
      liftoff: try notation.parse_instant(fields["liftoff"]),
      earliest_liftoff: 0,
      aim: read_aim(fields),
    },
    outlook: Outlook {
      is_in_window: try read_flag(fields["in_window"], "yes", "no"),
      can_meet: try read_flag(fields["can_meet"], "yes", "no"),
      margin: read_margin(fields),
    },
  }
}

test "a display reads back just the sample that was written" (
  time: Instant,
  liftoff: Instant,
  mark: Mark,
  next: (ChangeKind, Instant)?,
  margins: (Window, Length, Length, Length)?,
  aim: (Instant, Length?)?,
) {
  sample = Sample {
    time,
    reading: Reading {
      count: each(mark, 0, -mark),
      is_running: each(false, true),
      next_change: next.map(((kind, at)) => Change { kind, at }),
      liftoff,
      earliest_liftoff: 0,
      aim: aim.map(((at, slack)) => Aim { at, slack: slack.map(length => Int(length)) }),
    },
    outlook: Outlook {
      is_in_window: each(false, true),
      can_meet: each(false, true),
      margin: margins.map(((window, hold_min, hold_max, hold_last)) => Margin {
        window,
        hold_min,
        hold_max,
        hold_last,
      }),
    },
  }

  expect read_sample(format_sample(sample)) == sample
}
