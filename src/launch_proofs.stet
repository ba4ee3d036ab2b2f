// What happens to a director who acts on a sample's margins or slack. Each function plays that out
// with the real orders, and is proved to return true for all arguments. The server never calls
// them.
part of launch

// The sample is from `now`, in a hold. The order to resume at `end` may come at any instant of it.
pub fn margin_can_be_trusted(launch: Launch, now: Instant, ordered: Instant, end: Instant) -> Bool {
  require now <= ordered <= end
  claim succeeds and result

  told = launch.sample(now)
  if told.reading.count >= 0 or told.reading.is_running { return true }
  if changes_by(told.reading, ordered) { return true }

  proof countdown.next_change_is_right(launch.countdown, now, ordered)
  proof countdown.liftoff_after_a_hold_is_right(launch.countdown, now, ordered, end - ordered)
  var directed = copy launch
  directed.countdown.resume(ordered, end)
  is_as_promised(directed.sample(ordered), told, end - now)
}

// The sample is from `now`, and a hold is called at `held`, which may be any instant before the
// next change. If the count was running, the margins are measured from then.
pub fn margin_can_be_trusted_for_a_new_hold(
  launch: Launch,
  now: Instant,
  held: Instant,
  ordered: Instant,
  end: Instant,
) -> Bool {
  require now <= held <= ordered <= end
  claim succeeds and result

  told = launch.sample(now)
  if told.reading.count >= 0 or changes_by(told.reading, held) { return true }

  proof countdown.count_is_still_in_a_hold(launch.countdown, now, held)
  proof countdown.next_change_is_right(launch.countdown, now, held)
  proof countdown.liftoff_after_a_hold_is_right(launch.countdown, now, held, end - held)
  var directed = copy launch
  directed.countdown.hold(held)
  proof countdown.liftoff_after_a_hold_is_right(directed.countdown, held, ordered, end - ordered)
  directed.countdown.resume(ordered, end)
  since = if told.reading.is_running { held } else { now }
  is_as_promised(directed.sample(ordered), told, end - since)
}

fn changes_by(reading: Reading, instant: Instant) -> Bool {
  reading.next_change is some(change) and change.at <= instant
}

// Whether a hold of this length has led where the sample said that it would.
fn is_as_promised(outcome: Sample, told: Sample, length: Int) -> Bool {
  fits_margin(outcome, told.outlook.margin, length) and fits_slack(outcome, told.reading, length)
}

fn fits_slack(outcome: Sample, told: Reading, length: Int) -> Bool {
  aim = told.aim else return true
  is_within_slack = aim.slack is some(slack) and length <= slack
  is_within_slack == (outcome.reading.liftoff <= aim.at)
}

fn fits_margin(outcome: Sample, known: Margin?, length: Int) -> Bool {
  is_in_window = outcome.outlook.is_in_window
  margin = known else return not is_in_window
  meets_window = margin.window.opens <= outcome.reading.liftoff <= margin.window.closes
  if margin.hold_min <= length <= margin.hold_max { return meets_window and is_in_window }
  if length == margin.hold_last { return is_in_window }
  if length > margin.hold_last { return not is_in_window }
  not meets_window
}
