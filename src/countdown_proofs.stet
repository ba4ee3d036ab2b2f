// What a display can rely on until the director's next order, and why.
part of countdown

pub proof fn count_is_still_in_a_hold(countdown: Countdown, now: Instant, later: Instant) {
  require now <= later

  spec told = countdown.read(now)

  claim if not told.is_running and later <= (told.next_change?.at else later) {
    countdown.read(later).count == told.count
  }

  walk_on(countdown, now, later)
}

// The count never jumps: each millisecond, it moves by one if it's running and otherwise not at
// all.
pub proof fn count_keeps_time(countdown: Countdown, now: Instant, next: Instant) {
  require next == now + 1

  spec told = countdown.read(now)

  claim countdown.read(next).count == told.count + if told.is_running { 1 } else { 0 }

  walk_on(countdown, now, next)
}

// A running count stops at each planned hold, and nowhere else. A fixed hold lasts just its length,
// and so does a flexible one if there's no aim. Otherwise it stays within its limits.
pub proof fn planned_holds_are_kept(countdown: Countdown, now: Instant, next: Instant) {
  require next == now + 1

  spec told = countdown.read(now)
  spec then = countdown.read(next)

  claim if told.is_running { then.is_running == not countdown.has_hold_at(then.count) }
  claim every hold in countdown.holds {
    if told.is_running and hold.at == then.count {
      then.next_change is some(change)
        and change.kind is :resume
        and if countdown.aim is not none and hold.limits is some(limits) {
          limits.shortest <= change.at - next <= limits.longest
        } else {
          change.at == next + hold.length
        }
    }
  }

  walk_on(countdown, now, next)
}

// When the count reaches a flexible hold, no other length within its limits would put liftoff
// nearer to the aim, if every later hold lasted its usual length.
pub proof fn earlier_holds_give_first(
  countdown: Countdown,
  now: Instant,
  next: Instant,
  hold: Hold,
  other_length: Int,
) {
  require next == now + 1 and countdown.holds.has(hold)

  spec then = countdown.read(next)
  spec time_left = countdown.usual_holding_after(hold.at) - hold.at

  claim if countdown.read(now).is_running
      and then.count == hold.at
      and countdown.aim is some(aim)
      and hold.limits is some(limits)
      and limits.shortest <= other_length <= limits.longest {
    then.next_change is some(change)
      and (change.at + time_left - aim).abs() <= (next + other_length + time_left - aim).abs()
  }

  walk_on(countdown, now, next)
}

// Whatever lengths the holds ahead might take within their limits, liftoff would be no nearer to
// the aim than it is. So it's on the aim if any would put it there. `lengths` has one for each
// hold.
pub proof fn liftoff_is_nearest_the_aim(countdown: Countdown, now: Instant, lengths: [Int]) {
  require are_allowed(lengths, countdown.holds)

  spec told = countdown.read(now)
  spec resumes = if told.next_change is some(change) and change.kind is :resume {
    change.at
  } else {
    now
  }

  spec other_liftoff = resumes - told.count + holding_with(lengths, told.count, countdown.holds)

  claim if told.aim is some(aim) {
    (told.liftoff - aim.at).abs() <= (other_liftoff - aim.at).abs()
  }

  holding_is_within_extents(lengths, told.count, countdown.holds)
}

spec fn are_allowed(lengths: [Int], holds: [Hold]) -> Bool {
  lengths.size == holds.size and every i in 0..holds.size {
    match holds[i].limits {
      some(limits) => limits.shortest <= lengths[i] <= limits.longest
      none => lengths[i] == holds[i].length
    }
  }
}

// The time in the holds ahead of `count`, if they take these lengths.
spec fn holding_with(lengths: [Int], count: Int, holds: [Hold]) -> Int {
  hold = holds.first() else return 0
  length = lengths.first() else return 0
  (if hold.at > count { length } else { 0 }) + holding_with(lengths[1..], count, holds[1..])
}

// The count neither stops nor starts before the change that was announced, which comes on time.
pub proof fn next_change_is_right(countdown: Countdown, now: Instant, later: Instant) {
  require now <= later

  spec told = countdown.read(now)
  spec then = countdown.read(later)

  claim if told.next_change is some(change) and later >= change.at {
    now < change.at
      and if later == change.at {
        match change.kind {
          :hold => told.is_running and not then.is_running
          :resume => not told.is_running and then.is_running
          :liftoff => told.is_running and then.is_running and then.count == 0
        }
      }
  } else {
    then.is_running == told.is_running
  }

  walk_on(countdown, now, later)
}

// Unless a hold has no set end, the projected liftoff stays put, and the count is zero then.
pub proof fn liftoff_is_right(countdown: Countdown, now: Instant, later: Instant) {
  require now <= later

  spec told = countdown.read(now)
  spec then = countdown.read(later)

  claim if told.next_change is not none { then.liftoff == told.liftoff }

  // With no set end, it's as if the count resumed now. After zero, it's when the count was zero.
  claim if told.next_change is none {
    told.liftoff == if told.is_running { now - told.count } else { told.earliest_liftoff }
  }

  claim if told.next_change is not none and told.count < 0 and later == told.liftoff {
    then.count == 0
  }

  if countdown.resumes is some(start) {
    walk_keeps_liftoff(countdown.count, start, countdown.holds, countdown.aim, now)

    // Both readings project the liftoff that the countdown began with.
    walk_keeps_liftoff(countdown.count, start, countdown.holds, countdown.aim, later)
  }
}

// Until the next change, a hold leads to the liftoff that a reading said it would. Time that has
// passed in a hold counts towards its length, and time that the count has run doesn't.
pub proof fn liftoff_after_a_hold_is_right(
  countdown: Countdown,
  now: Instant,
  later: Instant,
  length: Int,
) {
  require now <= later and length >= 0

  spec told = countdown.read(now)
  spec then = countdown.read(later)
  spec held = if told.is_running { 0 } else { later - now }

  claim if told.count < 0 and later < (told.next_change?.at else later + 1) {
    then.count < 0 and then.liftoff_after(length) == told.liftoff_after(held + length)
  }

  // Time that passes in a hold doesn't move the count.
  count_is_still_in_a_hold(countdown, now, later)
  walk_on(countdown, now, later)

  if told.count < 0 and later < (told.next_change?.at else later + 1) {
    prove then.count == told.count + later - now - held and then.count < 0
    prove not countdown.holds.any(hold => told.count < hold.at <= then.count)

    // So the same holds are ahead, however long they're reckoned to be.
    prove every extent: Extent {
      holding_ahead(then.count, countdown.holds, extent)
        == holding_ahead(told.count, countdown.holds, extent)
    } by {
      // The count has passed none of them.
      no_hold_between(told.count, then.count, countdown.holds, extent)
    }
  }
}

// ## The schedule

// A schedule has every planned hold that the count has yet to reach, in order, and no other.
pub proof fn schedule_has_the_holds_ahead(countdown: Countdown, now: Instant) {
  spec count = countdown.read(now).count
  spec listed = countdown.holds_ahead(now)

  claim listed.map(hold => Int(hold.at))
    == countdown.holds.filter(hold => hold.at > count).map(hold => Int(hold.at))

  claim every i in 0..listed.size {
    (if i == 0 { now } else { listed[i - 1].ends }) < listed[i].begins < listed[i].ends
  }

  resumes = countdown.position(now).resumes else now
  pauses_are_the_holds_ahead(count, resumes, countdown.holds, countdown.aim)
  pauses_are_in_order(count, resumes, countdown.holds, countdown.aim)
}

// Once any hold that's under way has ended, the count is stopped during the listed holds, each at
// its count, and runs at all other times. So no stop takes the crew by surprise.
pub proof fn schedule_is_kept(countdown: Countdown, now: Instant, later: Instant) {
  require now <= later

  spec told = countdown.read(now)
  spec then = countdown.read(later)
  spec listed = countdown.holds_ahead(now)
  spec has_set_end = told.is_running or told.next_change is not none
  spec is_under_way = not told.is_running and later < (told.next_change?.at else later)

  claim if has_set_end {
    then.is_running == not (is_under_way or listed.any(hold => hold.begins <= later < hold.ends))
  }

  claim every hold in listed {
    if has_set_end and hold.begins <= later <= hold.ends { then.count == hold.at }
  }

  if countdown.resumes is some(start) {
    place = walk(countdown.count, start, countdown.holds, countdown.aim, now)
    walk_in_two(countdown.count, start, countdown.holds, countdown.aim, now, later)
    walk_keeps_pauses(place.count, place.resumes, countdown.holds, countdown.aim, later)
  }
}

// In a hold with no set end, the schedule is the one that `resume` would give now. This plays that
// out with the real order, and the server never calls it.
pub fn schedule_is_as_if_resumed(countdown: Countdown, now: Instant) -> Bool {
  claim succeeds and result

  told = countdown.read(now)
  if told.is_running or told.next_change is not none { return true }
  var resumed = copy countdown
  resumed.resume(now, now)
  resumed.holds_ahead(now) == countdown.holds_ahead(now)
    and resumed.read(now).liftoff == told.liftoff
}

// A ScheduledHold, with numbers of any size.
spec data Pause { at: Int, begins: Int, ends: Int }

spec fn pauses_of(listed: [ScheduledHold]) -> [Pause] {
  listed.map(hold => Pause { at: hold.at, begins: hold.begins, ends: hold.ends })
}

// The holds that a count makes if it stands until `resumes`.
spec fn pauses(count: Int, resumes: Int, holds: [Hold], aim: Int?) -> [Pause] {
  claim every pause in result { resumes < pause.begins < pause.ends }

  hold = holds.first() else return []
  if hold.at <= count { return pauses(count, resumes, holds[1..], aim) }
  begins = resumes + hold.at - count
  ends = begins + settled_length(hold, begins, holds[1..], aim)
  [Pause { at: hold.at, begins, ends }] + pauses(hold.at, ends, holds[1..], aim)
}

proof fn pauses_are_the_holds_ahead(count: Int, resumes: Int, holds: [Hold], aim: Int?) {
  require in_order(holds)

  claim pauses(count, resumes, holds, aim).map(pause => pause.at)
    == holds.filter(hold => hold.at > count).map(hold => Int(hold.at))

  if holds.first() is some(hold) {
    pauses_are_the_holds_ahead(count, resumes, holds[1..], aim)
    pauses_are_the_holds_ahead(
      hold.at,
      first_hold_ends(count, resumes, holds, aim),
      holds[1..],
      aim,
    )
    if hold.at > count {
      all_are_ahead(hold.at, holds[1..])
      all_are_ahead(count, holds)
    }
  }
}

proof fn all_are_ahead(count: Int, holds: [Hold]) {
  require in_order(holds) and (holds.size == 0 or count < holds[0].at)

  claim holds.filter(hold => hold.at > count) == holds

  if holds.size > 0 { all_are_ahead(count, holds[1..]) }
}

proof fn pauses_are_in_order(count: Int, resumes: Int, holds: [Hold], aim: Int?) {
  spec made = pauses(count, resumes, holds, aim)

  claim every i in 1..made.size { made[i - 1].ends < made[i].begins }

  if holds.first() is some(hold) {
    pauses_are_in_order(count, resumes, holds[1..], aim)
    pauses_are_in_order(hold.at, first_hold_ends(count, resumes, holds, aim), holds[1..], aim)
  }
}

proof fn walk_keeps_pauses(count: Int, resumes: Int, holds: [Hold], aim: Int?, now: Int) {
  spec place = walk(count, resumes, holds, aim, now)
  spec made = pauses(count, resumes, holds, aim)

  claim (place.resumes > now)
    == (now < resumes or made.any(pause => pause.begins <= now < pause.ends))

  claim every pause in made {
    if pause.begins <= now <= pause.ends { place.count == pause.at }
  }

  if holds.first() is some(hold) {
    walk_keeps_pauses(count, resumes, holds[1..], aim, now)
    walk_keeps_pauses(hold.at, first_hold_ends(count, resumes, holds, aim), holds[1..], aim, now)
  }
}

// ## The walk through the planned holds

// A Position, for a count that isn't in a hold with no set end.
spec data Place { count: Int, resumes: Int }

// Where a count is at `now`, if it stands until `resumes` and then meets no hold.
spec fn coast(count: Int, resumes: Int, now: Int) -> Place {
  Place { count: count + max(now - resumes, 0), resumes: max(resumes, now) }
}

spec fn walk(count: Int, resumes: Int, holds: [Hold], aim: Int?, now: Int) -> Place {
  claim result.count >= count and result.resumes >= max(resumes, now)
  claim if now <= resumes { result == coast(count, resumes, now) }
  claim if result.count >= 0 { result.resumes == max(resumes, now) }

  hold = holds.first() else return coast(count, resumes, now)
  if hold.at <= count { return walk(count, resumes, holds[1..], aim, now) }
  begins = resumes + hold.at - count
  if begins > now { return coast(count, resumes, now) }
  walk(hold.at, begins + settled_length(hold, begins, holds[1..], aim), holds[1..], aim, now)
}

spec fn settled_length(hold: Hold, begins: Int, later: [Hold], aim: Int?) -> Int {
  target = aim else return hold.length
  wanted = target - begins + hold.at - holding_ahead(hold.at, later, :usual)
  max(planned_length(hold, :shortest), min(wanted, planned_length(hold, :longest)))
}

spec fn planned_length(hold: Hold, extent: Extent) -> Int {
  match (hold.limits, extent) {
    (some(limits), :shortest) => limits.shortest
    (some(limits), :longest) => limits.longest
    else => hold.length
  }
}

spec fn holding_ahead(count: Int, holds: [Hold], extent: Extent) -> Int {
  holds.sum(hold => if hold.at > count { planned_length(hold, extent) } else { 0 })
}

spec fn projected_liftoff(count: Int, resumes: Int, holds: [Hold], aim: Int?) -> Int {
  unheld = resumes - count
  target = aim else return unheld + holding_ahead(count, holds, :usual)
  soonest = unheld + holding_ahead(count, holds, :shortest)
  max(soonest, min(target, unheld + holding_ahead(count, holds, :longest)))
}

proof fn holding_is_within_extents(lengths: [Int], count: Int, holds: [Hold]) {
  require are_allowed(lengths, holds)

  claim holding_ahead(count, holds, :shortest)
    <= holding_with(lengths, count, holds)
    <= holding_ahead(count, holds, :longest)

  if holds.size > 0 { holding_is_within_extents(lengths[1..], count, holds[1..]) }
}

proof fn no_hold_between(count: Int, later: Int, holds: [Hold], extent: Extent) {
  require count <= later and not holds.any(hold => count < hold.at <= later)

  claim holding_ahead(later, holds, extent) == holding_ahead(count, holds, extent)

  if holds.size > 0 { no_hold_between(count, later, holds[1..], extent) }
}

proof fn extents_are_in_order(count: Int, holds: [Hold]) {
  claim 0
    <= holding_ahead(count, holds, :shortest)
    <= holding_ahead(count, holds, :usual)
    <= holding_ahead(count, holds, :longest)

  if holds.size > 0 { extents_are_in_order(count, holds[1..]) }
}

spec fn in_order(holds: [Hold]) -> Bool {
  every i in 1..holds.size { holds[i - 1].at < holds[i].at }
}

// At most one hold is at any count, so the rest are before it or after it.
proof fn split_at_count(holds: [Hold], at: Int) {
  require in_order(holds)

  claim holds.count(hold => hold.at < at) + holds.count(hold => hold.at > at)
    == holds.size - if holds.any(hold => hold.at == at) { 1 } else { 0 }

  if holds.size > 0 { split_at_count(holds[1..], at) }
}

// A later reading walks on from where the count stands at `now`, and coasts until the next hold.
proof fn walk_on(countdown: Countdown, now: Instant, later: Instant) {
  require now <= later

  spec holds = countdown.holds
  spec aim = countdown.aim

  claim if countdown.resumes is some(start) {
    place = walk(countdown.count, start, holds, aim, now)
    walk(countdown.count, start, holds, aim, later)
        == walk(place.count, place.resumes, holds, aim, later)
      and coasts_to_next_hold(place.count, place.resumes, holds, aim, later)
  }

  if countdown.resumes is some(start) {
    place = walk(countdown.count, start, holds, aim, now)
    walk_in_two(countdown.count, start, holds, aim, now, later)
    walk_to_next_hold(place.count, place.resumes, holds, aim, later)
  }
}

// When the count runs again after the first of these holds, which is where each induction goes on.
spec fn first_hold_ends(count: Int, resumes: Int, holds: [Hold], aim: Int?) -> Int {
  hold = holds.first() else return resumes
  begins = resumes + hold.at - count
  begins + settled_length(hold, begins, holds[1..], aim)
}

// Starting again from where the count stands makes no difference later.
proof fn walk_in_two(count: Int, resumes: Int, holds: [Hold], aim: Int?, now: Int, later: Int) {
  require now <= later

  spec place = walk(count, resumes, holds, aim, now)

  claim walk(place.count, place.resumes, holds, aim, later)
    == walk(count, resumes, holds, aim, later)

  if holds.first() is some(hold) {
    walk_in_two(count, resumes, holds[1..], aim, now, later)
    walk_in_two(hold.at, first_hold_ends(count, resumes, holds, aim), holds[1..], aim, now, later)
  }
}

// Whether the count coasts until it reaches the next hold, and stops there for the settled length.
spec fn coasts_to_next_hold(count: Int, resumes: Int, holds: [Hold], aim: Int?, now: Int) -> Bool {
  place = walk(count, resumes, holds, aim, now)
  hold = holds.first_where(each => each.at > count) else return place == coast(count, resumes, now)
  begins = resumes + hold.at - count
  (if now < begins { place == coast(count, resumes, now) })
    and (if now == begins {
      place.count == hold.at and place.resumes == now + settled_length(hold, now, holds, aim)
    })
}

proof fn walk_to_next_hold(count: Int, resumes: Int, holds: [Hold], aim: Int?, now: Int) {
  claim coasts_to_next_hold(count, resumes, holds, aim, now)

  if holds.size > 0 { walk_to_next_hold(count, resumes, holds[1..], aim, now) }
}

proof fn walk_keeps_liftoff(count: Int, resumes: Int, holds: [Hold], aim: Int?, now: Int) {
  require in_order(holds)

  spec place = walk(count, resumes, holds, aim, now)

  claim projected_liftoff(place.count, place.resumes, holds, aim)
    == projected_liftoff(count, resumes, holds, aim)

  if holds.first() is some(hold) {
    walk_keeps_liftoff(count, resumes, holds[1..], aim, now)
    walk_keeps_liftoff(hold.at, first_hold_ends(count, resumes, holds, aim), holds[1..], aim, now)
    first_hold_keeps_liftoff(count, resumes, holds, aim)
  }
}

// The projection is the same once the first hold is behind the count, or has had its length
// settled.
proof fn first_hold_keeps_liftoff(count: Int, resumes: Int, holds: [Hold], aim: Int?) {
  require in_order(holds) and holds.size > 0

  spec hold = holds[0]
  spec later = holds[1..]

  claim projected_liftoff(count, resumes, holds, aim)
    == if hold.at <= count {
      projected_liftoff(count, resumes, later, aim)
    } else {
      projected_liftoff(hold.at, first_hold_ends(count, resumes, holds, aim), later, aim)
    }

  extents_are_in_order(hold.at, later)

  // Each total is the first hold's share and the later ones'.
  if hold.at > count {
    holding_from_first(count, holds, :shortest)
    holding_from_first(count, holds, :usual)
    holding_from_first(count, holds, :longest)
  }
}

proof fn holding_from_first(count: Int, holds: [Hold], extent: Extent) {
  require in_order(holds) and holds.size > 0 and count < holds[0].at

  claim holding_ahead(count, holds, extent)
    == planned_length(holds[0], extent) + holding_ahead(holds[0].at, holds[1..], extent)

  if holds.size > 1 {
    holding_from_first(count, holds[1..], extent)
    holding_from_first(holds[0].at, holds[1..], extent)
  }
}
