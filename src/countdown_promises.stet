// What a display can rely on until the director's next order. The lemmas that these call are in
// countdown_proofs.stet.
part of countdown

// ## The count

pub proof fn count_is_still_in_a_hold(countdown: Countdown, now: Instant, later: Instant) {
  require now <= later

  spec told = countdown.read(now)

  claim if not told.is_running and later <= (told.next_change?.at else later) {
    countdown.read(later).count == told.count
  }

  walk_on(countdown, now, later)
}

// The count never jumps: each millisecond, it moves by one if it's running and otherwise not at
// all.
pub proof fn count_keeps_time(countdown: Countdown, now: Instant, next: Instant) {
  require next == now + 1

  spec told = countdown.read(now)

  claim countdown.read(next).count == told.count + if told.is_running { 1 } else { 0 }

  walk_on(countdown, now, next)
}

// A running count stops at each planned hold, and nowhere else. A fixed hold lasts just its length,
// and so does a flexible one if there's no aim. Otherwise it stays within its limits.
pub proof fn planned_holds_are_kept(countdown: Countdown, now: Instant, next: Instant) {
  require next == now + 1

  spec told = countdown.read(now)
  spec then = countdown.read(next)

  claim if told.is_running { then.is_running == not countdown.has_hold_at(then.count) }
  claim every hold in countdown.holds {
    if told.is_running and hold.at == then.count {
      then.next_change is some(change)
        and change.kind is :resume
        and if countdown.aim is not none and hold.limits is some(limits) {
          limits.shortest <= change.at - next <= limits.longest
        } else {
          change.at == next + hold.length
        }
    }
  }

  walk_on(countdown, now, next)
}

// The count neither stops nor starts before the change that was announced, which comes on time.
pub proof fn next_change_is_right(countdown: Countdown, now: Instant, later: Instant) {
  require now <= later

  spec told = countdown.read(now)
  spec then = countdown.read(later)

  claim if told.next_change is some(change) and later >= change.at {
    now < change.at
      and if later == change.at {
        match change.kind {
          :hold => told.is_running and not then.is_running
          :resume => not told.is_running and then.is_running
          :liftoff => told.is_running and then.is_running and then.count == 0
        }
      }
  } else {
    then.is_running == told.is_running
  }

  walk_on(countdown, now, later)
}

// ## Liftoff

// Unless a hold has no set end, the projected liftoff stays put, and the count is zero then.
pub proof fn liftoff_is_right(countdown: Countdown, now: Instant, later: Instant) {
  require now <= later

  spec told = countdown.read(now)
  spec then = countdown.read(later)

  claim if told.next_change is not none { then.liftoff == told.liftoff }

  // With no set end, it's as if the count resumed now. After zero, it's when the count was zero.
  claim if told.next_change is none {
    told.liftoff == if told.is_running { now - told.count } else { told.earliest_liftoff }
  }

  claim if told.next_change is not none and told.count < 0 and later == told.liftoff {
    then.count == 0
  }

  if countdown.resumes is some(start) {
    walk_keeps_liftoff(countdown.count, start, countdown.holds, countdown.aim, now)

    // Both readings project the liftoff that the countdown began with.
    walk_keeps_liftoff(countdown.count, start, countdown.holds, countdown.aim, later)
  }
}

// Until the next change, a hold leads to the liftoff that a reading said it would. Time that has
// passed in a hold counts towards its length, and time that the count has run doesn't.
pub proof fn liftoff_after_a_hold_is_right(
  countdown: Countdown,
  now: Instant,
  later: Instant,
  length: Int,
) {
  require now <= later and length >= 0

  spec told = countdown.read(now)
  spec then = countdown.read(later)
  spec held = if told.is_running { 0 } else { later - now }

  claim if told.count < 0 and later < (told.next_change?.at else later + 1) {
    then.count < 0 and then.liftoff_after(length) == told.liftoff_after(held + length)
  }

  // Time that passes in a hold doesn't move the count.
  count_is_still_in_a_hold(countdown, now, later)
  walk_on(countdown, now, later)

  if told.count < 0 and later < (told.next_change?.at else later + 1) {
    prove then.count == told.count + later - now - held and then.count < 0
    prove not countdown.holds.any(hold => told.count < hold.at <= then.count)

    // So the same holds are ahead, however long they're reckoned to be.
    prove every extent: Extent {
      holding_ahead(then.count, countdown.holds, extent)
        == holding_ahead(told.count, countdown.holds, extent)
    } by {
      // The count has passed none of them.
      no_hold_between(told.count, then.count, countdown.holds, extent)
    }
  }
}

// ## The aim

// When the count reaches a flexible hold, no other length within its limits would put liftoff
// nearer to the aim, if every later hold lasted its usual length.
pub proof fn earlier_holds_give_first(
  countdown: Countdown,
  now: Instant,
  next: Instant,
  hold: Hold,
  other_length: Int,
) {
  require next == now + 1 and countdown.holds.has(hold)

  spec then = countdown.read(next)
  spec time_left = countdown.usual_holding_after(hold.at) - hold.at

  claim if countdown.read(now).is_running
      and then.count == hold.at
      and countdown.aim is some(aim)
      and hold.limits is some(limits)
      and limits.shortest <= other_length <= limits.longest {
    then.next_change is some(change)
      and (change.at + time_left - aim).abs() <= (next + other_length + time_left - aim).abs()
  }

  walk_on(countdown, now, next)
}

// Whatever lengths the holds ahead might take within their limits, liftoff would be no nearer to
// the aim than it is. So it's on the aim if any would put it there. `lengths` has one for each
// hold.
pub proof fn liftoff_is_nearest_the_aim(countdown: Countdown, now: Instant, lengths: [Int]) {
  require are_allowed(lengths, countdown.holds)

  spec told = countdown.read(now)
  spec resumes = if told.next_change is some(change) and change.kind is :resume {
    change.at
  } else {
    now
  }

  spec other_liftoff = resumes - told.count + holding_with(lengths, told.count, countdown.holds)

  claim if told.aim is some(aim) {
    (told.liftoff - aim.at).abs() <= (other_liftoff - aim.at).abs()
  }

  holding_is_within_extents(lengths, told.count, countdown.holds)
}

spec fn are_allowed(lengths: [Int], holds: [Hold]) -> Bool {
  lengths.size == holds.size and every i in 0..holds.size {
    match holds[i].limits {
      some(limits) => limits.shortest <= lengths[i] <= limits.longest
      none => lengths[i] == holds[i].length
    }
  }
}

// The time in the holds ahead of `count`, if they take these lengths.
spec fn holding_with(lengths: [Int], count: Int, holds: [Hold]) -> Int {
  hold = holds.first() else return 0
  length = lengths.first() else return 0
  (if hold.at > count { length } else { 0 }) + holding_with(lengths[1..], count, holds[1..])
}

// ## The schedule

// A schedule has every planned hold that the count has yet to reach, in order, and no other.
pub proof fn schedule_has_the_holds_ahead(countdown: Countdown, now: Instant) {
  spec count = countdown.read(now).count
  spec listed = countdown.holds_ahead(now)

  claim listed.map(hold => Int(hold.at))
    == countdown.holds.filter(hold => hold.at > count).map(hold => Int(hold.at))

  claim every i in 0..listed.size {
    (if i == 0 { now } else { listed[i - 1].ends }) < listed[i].begins < listed[i].ends
  }

  resumes = countdown.position(now).resumes else now
  pauses_are_the_holds_ahead(count, resumes, countdown.holds, countdown.aim)
  pauses_are_in_order(count, resumes, countdown.holds, countdown.aim)
}

// Once any hold that's under way has ended, the count is stopped during the listed holds, each at
// its count, and runs at all other times. So no stop takes the crew by surprise.
pub proof fn schedule_is_kept(countdown: Countdown, now: Instant, later: Instant) {
  require now <= later

  spec told = countdown.read(now)
  spec then = countdown.read(later)
  spec listed = countdown.holds_ahead(now)
  spec has_set_end = told.is_running or told.next_change is not none
  spec is_under_way = not told.is_running and later < (told.next_change?.at else later)

  claim if has_set_end {
    then.is_running == not (is_under_way or listed.any(hold => hold.begins <= later < hold.ends))
  }

  claim every hold in listed {
    if has_set_end and hold.begins <= later <= hold.ends { then.count == hold.at }
  }

  walk_on(countdown, now, later)
  if countdown.resumes is some(start) {
    place = walk(countdown.count, start, countdown.holds, countdown.aim, now)
    walk_keeps_pauses(place.count, place.resumes, countdown.holds, countdown.aim, later)
  }
}

// In a hold with no set end, the schedule is the one that `resume` would give now. This plays that
// out with the real order, and the server never calls it.
pub fn schedule_is_as_if_resumed(countdown: Countdown, now: Instant) -> Bool {
  claim succeeds and result

  told = countdown.read(now)
  if told.is_running or told.next_change is not none { return true }
  var resumed = copy countdown
  resumed.resume(now, now)
  resumed.holds_ahead(now) == countdown.holds_ahead(now)
    and resumed.read(now).liftoff == told.liftoff
}
