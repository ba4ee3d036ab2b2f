// T-100 ms at the instant 1000, with holds of 30 ms at T-60 and of 5 ms at T-1.
fn with_two_holds() -> Countdown {
  holds: List<Hold> = [Hold { at: -60, length: 30 }, Hold { at: -1, length: 5 }]
  Countdown { count: -100, resumes: 1000, holds }
}

fn summary(now: Instant) -> Text {
  reading = with_two_holds().read(now)
  next = reading.next_change.map(change => "{change.kind.name} at {change.at}") else "nothing"
  "{reading.count} {if reading.is_running { "running" } else { "holding" }}, {next}"
}

test summary {
  999  => "-100 holding, resume at 1000"
  1000 => "-100 running, hold at 1040"
  1039 => "-61 running, hold at 1040"
  1040 => "-60 holding, resume at 1070"
  1069 => "-60 holding, resume at 1070"
  1070 => "-60 running, hold at 1129"
  1129 => "-1 holding, resume at 1134"
  1134 => "-1 running, liftoff at 1135"
  1135 => "0 running, nothing"
  2135 => "1000 running, nothing"
}

test "liftoff allows for the planned holds, and stays put as they go by" {
  for now in 990..1200 { expect with_two_holds().read(now).liftoff == 1135 }
}

test "cutting a planned hold short would bring liftoff forward by what's left of it" {
  expect with_two_holds().read(1050).earliest_liftoff == 1115
}

test "in a hold with no set end, the count stands and liftoff slips" (now: Instant) {
  expect Countdown.new(-100).read(now) == Reading {
    count: -100,
    is_running: false,
    next_change: none,
    liftoff: now + 100,
    earliest_liftoff: now + 100,
  }
}
