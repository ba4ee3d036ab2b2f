import ./countdown { Aim }

// The second window is a single instant.
const three_windows: Windows = [
  Window { opens: 100, closes: 200 },
  Window { opens: 300, closes: 300 },
  Window { opens: 400, closes: 500 },
]

fn holding(earliest_liftoff: Int, liftoff: Int) -> Reading {
  Reading { count: -10, is_running: false, next_change: none, liftoff, earliest_liftoff }
}

fn summary(earliest_liftoff: Int, liftoff: Int) -> Text {
  outlook = assess(three_windows, holding(earliest_liftoff, liftoff))
  expect outlook.can_meet == (outlook.margin is not none)
  flag = if outlook.is_in_window { "inside" } else { "outside" }
  margin = outlook.margin else return "{flag}, missed"
  "{flag}, {margin.hold_min} to {margin.hold_max} for {margin.window.opens}, {margin.hold_last} at most"
}

test summary {
  99, 99   => "outside, 1 to 101 for 100, 401 at most"
  100, 100 => "inside, 0 to 100 for 100, 400 at most"
  200, 200 => "inside, 0 to 0 for 100, 300 at most"
  90, 150  => "inside, 10 to 110 for 100, 410 at most"
  201, 201 => "outside, 99 to 99 for 300, 299 at most"
  150, 300 => "inside, 150 to 150 for 300, 350 at most"
  150, 301 => "outside, 250 to 350 for 400, 350 at most"
  150, 600 => "outside, 250 to 350 for 400, 350 at most"
  500, 600 => "outside, 0 to 0 for 400, 0 at most"
  501, 501 => "outside, missed"
}

// Liftoff is at 150 if the hold ends now, and on the aim once the hold has made up the difference.
fn aimed_summary(at: Instant, slack: Int?) -> Text {
  reading = Reading { ..holding(150, 150), aim: Aim { at, slack } }
  margin = assess(three_windows, reading).margin else return "missed"
  "{margin.hold_min} to {margin.hold_max}, {margin.hold_last} at most"
}

test aimed_summary {
  149, none => "0 to 50, 350 at most"
  150, 0    => "0 to 50, 350 at most"
  150, 30   => "0 to 80, 380 at most"
  200, 80   => "0 to 80, 380 at most"
  201, 81   => "0 to 50, 380 at most"
  500, 380  => "0 to 50, 380 at most"
  501, 381  => "0 to 50, 350 at most"
}

test "with no windows, every liftoff is flagged" (liftoff: Instant) {
  expect assess([], holding(liftoff, liftoff))
    == Outlook { is_in_window: false, can_meet: false, margin: none }
}

test "after liftoff, a later window is no help" {
  expect assess(three_windows, Reading { ..holding(250, 250), count: 0 })
    == Outlook { is_in_window: false, can_meet: false, margin: none }
  expect assess(three_windows, Reading { ..holding(300, 300), count: 0 })
    == Outlook { is_in_window: true, can_meet: true, margin: none }
}
