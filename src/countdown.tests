// T-100 ms at the instant 1000, with holds of 30 ms at T-60 and of 5 ms at T-1.
fn with_two_holds() -> Countdown {
  holds: List<Hold> = [Hold { at: -60, length: 30 }, Hold { at: -1, length: 5 }]
  Countdown { count: -100, resumes: 1000, holds }
}

fn summary(now: Instant) -> Text {
  reading = with_two_holds().read(now)
  next = reading.next_change.map(change => "{change.kind.name} at {change.at}") else "nothing"
  "{reading.count} {if reading.is_running { "running" } else { "holding" }}, {next}"
}

test summary {
  999  => "-100 holding, resume at 1000"
  1000 => "-100 running, hold at 1040"
  1039 => "-61 running, hold at 1040"
  1040 => "-60 holding, resume at 1070"
  1069 => "-60 holding, resume at 1070"
  1070 => "-60 running, hold at 1129"
  1129 => "-1 holding, resume at 1134"
  1134 => "-1 running, liftoff at 1135"
  1135 => "0 running, nothing"
  2135 => "1000 running, nothing"
}

test "liftoff allows for the planned holds, and stays put as they go by" {
  for now in 990..1200 { expect with_two_holds().read(now).liftoff == 1135 }
}

test "cutting a planned hold short would bring liftoff forward by what's left of it" {
  expect with_two_holds().read(1050).earliest_liftoff == 1115
}

test "in a hold with no set end, the count stands and liftoff slips" (now: Instant) {
  expect Countdown.new(-100).read(now) == Reading {
    count: -100,
    is_running: false,
    next_change: none,
    liftoff: now + 100,
    earliest_liftoff: now + 100,
  }
}

test "a surprise hold takes the place of the rest of a planned one" {
  var countdown = with_two_holds()
  countdown.hold(1050)
  expect countdown.read(9000).count == -60
  countdown.resume(1051, 1051)
  expect countdown.read(1052).count == -59
}

test "a return to a milestone brings back the planned holds after it" {
  var countdown = with_two_holds()
  countdown.recycle(2000, -61)
  expect countdown.read(2000).liftoff == 2000 + 61 + 30 + 5
}

test "the count can be held until the last millisecond before liftoff" {
  var countdown = with_two_holds()
  expect countdown.hold(1135) fails :lifted_off
  expect countdown.hold(1134) succeeds
}

test "a full plan takes no new hold, but one can be replaced" {
  var countdown = Countdown.new(-1000)
  for i in 1..=max_holds { countdown.plan_hold(0, Hold { at: -i, length: 1 }) }
  expect countdown.plan_hold(0, Hold { at: -500, length: 1 }) fails :too_many_holds
  countdown.plan_hold(0, Hold { at: -1, length: 2 })
  expect countdown.read(0).liftoff == 1000 + max_holds + 1
}

fn flexible(at: Mark, length: Length, shortest: Length, longest: Length) -> Hold {
  Hold { at, length, limits: Limits { shortest, longest } }
}

test "fixed and flexible holds share the limit, and replace each other" {
  var countdown = Countdown.new(-1000)
  for i in 1..=max_holds { countdown.plan_hold(0, Hold { at: -i, length: 1 }) }
  expect countdown.plan_hold(0, flexible(-500, 5, 2, 9)) fails :too_many_holds
  countdown.plan_hold(0, flexible(-1, 5, 2, 9))
  expect countdown.read(0).liftoff == 1000 + max_holds + 4
  expect countdown.plan_hold(0, Hold { at: -500, length: 1 }) fails :too_many_holds
  countdown.plan_hold(0, Hold { at: -1, length: 1 })
  expect countdown.holds.all(hold => hold.limits is none)
}

// ## The aim

// T-100 ms at the instant 1000. The holds take 20 ms usually, and from 7 to 46 at their limits.
fn aimed_at(aim: Instant?) -> Countdown {
  holds: List<Hold> = [
    flexible(-60, 10, 2, 20),
    Hold { at: -30, length: 1 },
    flexible(-10, 9, 4, 25),
  ]
  Countdown { count: -100, resumes: 1000, holds, aim }
}

fn lengths_taken(aim: Instant?) -> Text {
  counts = List.filled_by(200, i => aimed_at(aim).read(1000 + i).count)
  lengths = [-60, -30, -10].map(at => counts.count(count => count == at) - 1)
  liftoff = aimed_at(aim).read(1000).liftoff
  expect counts[liftoff - 1000] == 0
  "{lengths.map(length => "{length}").join(" + ")}, liftoff at {liftoff}"
}

test lengths_taken {
  none               => "10 + 1 + 9, liftoff at 1120"
  0                  => "2 + 1 + 4, liftoff at 1107"
  1106               => "2 + 1 + 4, liftoff at 1107"
  1108               => "2 + 1 + 5, liftoff at 1108"
  1112               => "2 + 1 + 9, liftoff at 1112"
  1120               => "10 + 1 + 9, liftoff at 1120"
  1130               => "20 + 1 + 9, liftoff at 1130"
  1131               => "20 + 1 + 10, liftoff at 1131"
  1147               => "20 + 1 + 25, liftoff at 1146"
  units.last_instant => "20 + 1 + 25, liftoff at 1146"
}

test "a hold's length is settled from the millisecond in which the count reaches it" {
  var countdown = aimed_at(1125)
  (now, ends) = each((1039, 1050), (1040, 1055), (1054, 1055))
  match each(0..3) {
    0 => countdown.set_aim(now, none)
    1 => countdown.set_aim(now, 1120)
    else => countdown.plan_hold(now, Hold { at: -5, length: 5 })
  }

  expect countdown.read(max(now, 1040)).next_change == Change { kind: :resume, at: ends }
}

test "an aim can be the present instant, and is refused from liftoff on" {
  var countdown = aimed_at(none)
  expect countdown.set_aim(1001, 1000) fails :in_the_past
  expect countdown.set_aim(1120, each(none, 1000, 2000)) fails :lifted_off
  expect countdown.set_aim(1119, 1119) succeeds
}

test "a hold can be resumed for the aim until the slack is used up" {
  var countdown = aimed_at(1200)
  countdown.hold(1000)
  expect countdown.resume_for_aim(1094) fails :out_of_reach
  (now, ends) = each((1000, 1080), (1080, 1080), (1081, 1081), (1093, 1093))
  countdown.resume_for_aim(now)
  expect countdown.resumes == ends and countdown.read(now).liftoff == 1200
}

// ## The schedule

fn scheduled(now: Instant) -> Text {
  holds = with_two_holds().holds_ahead(now)
  holds.map(hold => "{hold.at} from {hold.begins} to {hold.ends}").join(", ")
}

test scheduled {
  999  => "-60 from 1040 to 1070, -1 from 1129 to 1134"
  1039 => "-60 from 1040 to 1070, -1 from 1129 to 1134"
  1040 => "-1 from 1129 to 1134"
  1128 => "-1 from 1129 to 1134"
  1129 => ""
  2135 => ""
}

test "a schedule can run on past the last instant that a request can name" {
  var countdown = Countdown.new(-units.max_length)
  for i in 1..=max_holds {
    countdown.plan_hold(0, Hold { at: -i, length: units.max_length })
  }

  countdown.set_aim(0, each(none, 0, units.last_instant))
  countdown.resume(0, units.last_instant)
  (holds, liftoff) = (countdown.holds_ahead(0), countdown.read(0).liftoff)
  expect liftoff == units.last_instant + (max_holds + 1) * units.max_length
  expect holds.size == max_holds and holds.last()?.ends == liftoff - 1
}

// ## A clock that ticks
// This model moves one millisecond at a time, and learns the future by ticking on.

type Few = Int where 1 <= it <= 12
type Give = Int where 0 <= it <= 6
type Ahead = Int where 0 <= it <= 50

type Step =
  | wait(Few)
  | hold
  | resume(after: Few?)
  | resume_for_aim
  | recycle(before_liftoff: Few)
  | plan(before_liftoff: Few, length: Few)
  | plan_flexible(before_liftoff: Few, shortest: Few, shrink: Give, stretch: Give)
  | cancel(before_liftoff: Few)
  | aim(after: Ahead?)

data Planned { length: Int, shortest: Int, longest: Int }

data Ticker {
  now: Int,
  count: Int,
  hold_left: Int?,  // This is 0 while the count runs, and none until the director resumes it.
  planned: Map<Int, Planned> = Map(),
  aim: Int? = none,
}

fn Ticker.tick(edit self) {
  @now += 1
  left = @hold_left else return
  if left > 0 {
    @hold_left = left - 1
    return
  }

  @count += 1
  if @planned.get(@count) is some(hold) { @hold_left = @choose_length(hold) }
}

// Tries each length, and takes the one that puts liftoff nearest the aim.
fn Ticker.choose_length(self, hold: Planned) -> Int {
  aim = @aim else return hold.length
  later = @planned.map((at, other) => if at > @count { other.length } else { 0 }).sum()
  List
      .filled_by(hold.longest - hold.shortest + 1, i => hold.shortest + i)
      .min_by(length => (@now + length + later - @count - aim).abs())
    else panic("a hold has at least one length")
}

// Returns whether the step is allowed.
fn Ticker.take_step(edit self, step: Step) -> Bool {
  match step {
    :wait(ticks) => for _ in 0..ticks { @tick() }
    :hold if @count < 0 => @hold_left = none
    :resume(after) if @hold_left != 0 => @hold_left = after else 0
    :resume_for_aim if @hold_left != 0 => {
      aim = @aim else return false
      if Ticker { ..self, hold_left: 0 }.liftoff() > aim { return false }
      @hold_left = max(aim - Ticker { ..self, hold_left: 0, aim: none }.liftoff(), 0)
    }
    :recycle(before) if -before < @count => {
      @count = -before
      @hold_left = none
      @aim = none
    }
    :plan(before, length) if -before > @count => @planned[-before] = Planned {
      length,
      shortest: length,
      longest: length,
    }
    :plan_flexible(before, shortest, shrink, stretch)
      if -before > @count => @planned[-before] = Planned {
        length: shortest + shrink,
        shortest,
        longest: shortest + shrink + stretch,
      }
    :aim(after) if @count < 0 => @aim = after.map(ticks => @now + ticks)
    :cancel(before) if -before > @count => return @planned.swap_remove(-before) is not none
    else => return false
  }

  true
}

fn Ticker.liftoff(take self) -> Int {
  if @count >= 0 { return @now - @count }
  if @hold_left is none { @hold_left = 0 }
  while @count < 0 { @tick() }
  @now
}

// Lengthens the hold by a tick at a time, until liftoff is after the aim.
fn Ticker.slack(self, aim: Int) -> Int? {
  if @count >= 0 { return none }
  var length = 0
  while Ticker { ..self, hold_left: length }.liftoff() <= aim { length += 1 }
  if length == 0 { none } else { length - 1 }
}

fn Ticker.next_change(take self) -> Change? {
  if @hold_left is none or @count >= 0 { return none }
  was_running = @hold_left == 0
  while (@hold_left == 0) == was_running and @count < 0 { @tick() }
  Change {
    kind: if not was_running { :resume } else if @count < 0 { :hold } else { :liftoff },
    at: @now,
  }
}

// Ticks on to liftoff, and notes each time that the count stops and starts again.
fn Ticker.holds_ahead(take self) -> List<ScheduledHold> {
  if @hold_left is none { @hold_left = 0 }
  while @hold_left != 0 { @tick() }
  var ahead = List<ScheduledHold>()
  while @count < 0 {
    @tick()
    begins = @now
    while @hold_left != 0 { @tick() }
    if @now > begins { ahead.push(ScheduledHold { at: @count, begins, ends: @now }) }
  }

  ahead
}

fn Countdown.take_step(edit self, now: Instant, step: Step) -> Bool {
  {
    match step {
      :wait(_) => {}
      :hold => @hold(now)
      :resume(after) => @resume(now, now + (after else 0))
      :resume_for_aim => @resume_for_aim(now)
      :recycle(before) => @recycle(now, -before)
      :plan(before, length) => @plan_hold(now, Hold { at: -before, length })
      :plan_flexible(before, shortest, shrink, stretch) =>
        @plan_hold(now, flexible(-before, shortest + shrink, shortest, shortest + shrink + stretch))
      :cancel(before) => @cancel_hold(now, -before)
      :aim(after) => @set_aim(now, after.map(ticks => now + ticks))
    }
  } catch _ {
    return false
  }

  true
}

test "the countdown agrees with a clock that ticks" (steps: List<Step>) {
  var countdown = Countdown.new(-12), ticker = Ticker { now: 0, count: -12, hold_left: none }
  for step in steps {
    expect countdown.take_step(ticker.now, step) == ticker.take_step(step)

    var later = copy ticker
    for _ in 0..30 {
      expect countdown.read(later.now) == Reading {
        count: later.count,
        is_running: later.hold_left == 0,
        next_change: later.next_change(),
        liftoff: later.liftoff(),
        earliest_liftoff: Ticker { ..later, hold_left: 0 }.liftoff(),
        aim: later.aim.map(at => Aim { at, slack: later.slack(at) }),
      }

      expect countdown.holds_ahead(later.now) == later.holds_ahead()
      later.tick()
    }
  }
}
