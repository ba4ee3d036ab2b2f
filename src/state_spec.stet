// What each order should do, as README.md and NOTES.md describe it. `State.receive` is proved to
// follow this. It's worded in terms of what a display sees, and calls none of the commands' code.
part of state

// Whether the order has the next number, and was issued in the last five seconds.
pub spec fn State.is_due(self, order: Order, now: Instant) -> Bool {
  @records.row(order.number) is none
    and order.number == @records.count_in(:all) + 1
    and 0 <= now - order.issued <= 5000
}

pub spec fn State.answer_if_not_due(self, order: Order) -> Outcome {
  match @records.row(order.number) {
    some(record) if record.order == order => record.outcome
    none if order.number == @records.count_in(:all) + 1 => :refused(:expired)
    else => :refused(:out_of_turn)
  }
}

spec fn State.reason_to_refuse(self, command: Command, now: Instant) -> Refusal? {
  if command is :milestone(_, _) { return none }
  if command is :start(_) {
    return if @launches.count_in(:all) > 0 { :already_started } else { none }
  }

  if command is :recycle(name) and @milestones.row(name) is none { return :no_such_milestone }

  launch = @in_force(now) else return :not_started
  countdown = launch.countdown
  was = countdown.read(now)
  match command {
    :hold | :aim(_) if was.count >= 0 => :lifted_off
    :aim(some(liftoff)) if liftoff < now => :in_the_past
    :resume(_) | :resume_for_aim if was.is_running or was.count >= 0 => :not_holding
    :resume_for_aim if was.aim is none => :no_aim
    :resume_for_aim if was.aim is some(aim) and was.earliest_liftoff > aim.at => :out_of_reach
    :resume(some(end)) if end < now => :in_the_past
    :recycle(name) if @milestones.row(name) is some(mark) and mark >= was.count => :not_earlier
    :plan(hold) if hold.at <= was.count => :already_passed
    :plan(hold) if countdown.planned().size == 100 and not countdown.has_hold_at(hold.at) =>
      :too_many_holds
    :cancel(mark) if not countdown.has_hold_at(mark) => :no_such_hold
    :cancel(mark) if mark <= was.count => :already_passed
    else => none
  }
}

spec fn has_same_history_and_milestones(before: State, after: State) -> Bool {
  has_same_history(before, after) and identical(after.milestones, before.milestones)
}

spec fn has_same_history(before: State, after: State) -> Bool {
  identical(after.launches, before.launches) and identical(after.positions, before.positions)
}

// Whether the command's only row in the history is at `now`. The plan is left out of that for those
// that have to work on a full disk.
spec fn saves_one_row(command: Command, now: Instant, before: State, after: State) -> Bool {
  if command is :hold | :resume(_) | :resume_for_aim | :recycle(_) | :aim(_) {
    identical(after.launches, before.launches)
      and after.positions.differs_only_at(before.positions, now)
  } else {
    identical(after.positions, before.positions)
      and after.launches.differs_only_at(before.launches, now)
  }
}

// Whether the command, given at `now`, has had its effect and no other.
spec fn is_obeyed(command: Command, now: Instant, before: State, after: State) -> Bool {
  if command is :milestone(name, mark) {
    return after.milestones.row(name) == mark
      and after.milestones.differs_only_at(before.milestones, name)
      and has_same_history(before, after)
  }

  saved = after.in_force(now) else return false
  identical(after.milestones, before.milestones)
    and saves_one_row(command, now, before, after)
    and if command is :start(mark) {
      stands_at(saved.countdown, now, mark, none)
        and saved.countdown.planned().is_empty()
        and saved.windows.is_empty()
        and saved.countdown.read(now).aim is none
    } else {
      before.in_force(now) is some(launch) and is_amended(command, now, before, launch, saved)
    }
}

spec fn is_amended(
  command: Command,
  now: Instant,
  before: State,
  launch: Launch,
  saved: Launch,
) -> Bool {
  (was, next) = (launch.countdown, saved.countdown)
  count = was.read(now).count
  keeps_plan = next.planned() == was.planned() and saved.windows == launch.windows
  keeps_course = goes_on_alike(was, next, now) and saved.windows == launch.windows
  next.read(now).aim?.at == aim_after(command, was.read(now).aim?.at) and match command {
    :windows(windows) => saved.windows == windows and next == was
    :hold => keeps_plan and stands_at(next, now, count, none)
    :resume(end) => keeps_plan and stands_at(next, now, count, end else now)
    :resume_for_aim => keeps_plan
      and was.read(now).aim is some(aim)
      and stands_at(next, now, count, max(aim.at + count - was.usual_holding_after(count), now))
    :recycle(name) =>
      keeps_plan and before.milestones.row(name) is some(mark) and stands_at(next, now, mark, none)
    :plan(hold) => keeps_course and differs_only_at(was.planned(), next.planned(), hold.at, hold)
    :cancel(mark) => keeps_course and differs_only_at(was.planned(), next.planned(), mark, none)
    :aim(_) => keeps_plan and keeps_course
    :start(_) | :milestone(_, _) => false
  }
}

spec fn aim_after(command: Command, aim: Instant?) -> Instant? {
  match command {
    :aim(liftoff) => liftoff
    :recycle(_) => none
    else => aim
  }
}

// Whether the countdown is at `count`, and runs from `until`. If that's none, it waits for an
// order.
spec fn stands_at(countdown: Countdown, now: Instant, count: Int, until: Int?) -> Bool {
  reading = countdown.read(now)
  reading.count == count and reading.is_running == (until == now) and match until {
    none => reading.next_change is none
    some(end) => end == now
      or (reading.next_change is some(change) and change.kind is :resume and change.at == end)
  }
}

// Whether both are at the same count, and either both run or both are in the same hold.
spec fn goes_on_alike(was: Countdown, next: Countdown, now: Instant) -> Bool {
  (first, second) = (was.read(now), next.read(now))
  second.count == first.count
    and second.is_running == first.is_running
    and (first.is_running or second.next_change == first.next_change)
}

// Whether the hold at the count `at` is now `planned`, and all the others are as they were.
spec fn differs_only_at(was: [Hold], next: [Hold], at: Mark, planned: Hold?) -> Bool {
  every hold: Hold {
    next.has(hold) == if hold.at == at { planned == hold } else { was.has(hold) }
  }
}
