// The lemmas behind countdown_promises.stet and the claims in countdown.stet.
part of countdown

// ## The walk

// A later reading walks on from where the count stands at `now`, and coasts until the next hold.
proof fn walk_on(countdown: Countdown, now: Instant, later: Instant) {
  require now <= later

  spec holds = countdown.holds
  spec aim = countdown.aim

  claim if countdown.resumes is some(start) {
    place = walk(countdown.count, start, holds, aim, now)
    walk(countdown.count, start, holds, aim, later)
        == walk(place.count, place.resumes, holds, aim, later)
      and coasts_to_next_hold(place.count, place.resumes, holds, aim, later)
  }

  if countdown.resumes is some(start) {
    place = walk(countdown.count, start, holds, aim, now)
    walk_in_two(countdown.count, start, holds, aim, now, later)
    walk_to_next_hold(place.count, place.resumes, holds, aim, later)
  }
}

// Starting again from where the count stands makes no difference later.
proof fn walk_in_two(count: Int, resumes: Int, holds: [Hold], aim: Int?, now: Int, later: Int) {
  require now <= later

  spec place = walk(count, resumes, holds, aim, now)

  claim walk(place.count, place.resumes, holds, aim, later)
    == walk(count, resumes, holds, aim, later)

  if holds.first() is some(hold) {
    walk_in_two(count, resumes, holds[1..], aim, now, later)
    walk_in_two(hold.at, first_hold_ends(count, resumes, holds, aim), holds[1..], aim, now, later)
  }
}

// When the count runs again after the first of these holds, which is where each induction goes on.
spec fn first_hold_ends(count: Int, resumes: Int, holds: [Hold], aim: Int?) -> Int {
  hold = holds.first() else return resumes
  begins = resumes + hold.at - count
  begins + settled_length(hold, begins, holds[1..], aim)
}

// Whether the count coasts until it reaches the next hold, and stops there for the settled length.
spec fn coasts_to_next_hold(count: Int, resumes: Int, holds: [Hold], aim: Int?, now: Int) -> Bool {
  place = walk(count, resumes, holds, aim, now)
  hold = holds.first_where(each => each.at > count) else return place == coast(count, resumes, now)
  begins = resumes + hold.at - count
  (if now < begins { place == coast(count, resumes, now) })
    and (if now == begins {
      place.count == hold.at and place.resumes == now + settled_length(hold, now, holds, aim)
    })
}

proof fn walk_to_next_hold(count: Int, resumes: Int, holds: [Hold], aim: Int?, now: Int) {
  claim coasts_to_next_hold(count, resumes, holds, aim, now)

  if holds.size > 0 { walk_to_next_hold(count, resumes, holds[1..], aim, now) }
}

// ## Liftoff

proof fn walk_keeps_liftoff(count: Int, resumes: Int, holds: [Hold], aim: Int?, now: Int) {
  require in_order(holds)

  spec place = walk(count, resumes, holds, aim, now)

  claim projected_liftoff(place.count, place.resumes, holds, aim)
    == projected_liftoff(count, resumes, holds, aim)

  if holds.first() is some(hold) {
    walk_keeps_liftoff(count, resumes, holds[1..], aim, now)
    walk_keeps_liftoff(hold.at, first_hold_ends(count, resumes, holds, aim), holds[1..], aim, now)
    first_hold_keeps_liftoff(count, resumes, holds, aim)
  }
}

// The projection is the same once the first hold is behind the count, or has had its length
// settled.
proof fn first_hold_keeps_liftoff(count: Int, resumes: Int, holds: [Hold], aim: Int?) {
  require in_order(holds) and holds.size > 0

  spec hold = holds[0]
  spec later = holds[1..]

  claim projected_liftoff(count, resumes, holds, aim)
    == if hold.at <= count {
      projected_liftoff(count, resumes, later, aim)
    } else {
      projected_liftoff(hold.at, first_hold_ends(count, resumes, holds, aim), later, aim)
    }

  extents_are_in_order(hold.at, later)

  // Each total is the first hold's share and the later ones'.
  if hold.at > count {
    holding_from_first(count, holds, :shortest)
    holding_from_first(count, holds, :usual)
    holding_from_first(count, holds, :longest)
  }
}

proof fn holding_from_first(count: Int, holds: [Hold], extent: Extent) {
  require in_order(holds) and holds.size > 0 and count < holds[0].at

  claim holding_ahead(count, holds, extent)
    == planned_length(holds[0], extent) + holding_ahead(holds[0].at, holds[1..], extent)

  if holds.size > 1 {
    holding_from_first(count, holds[1..], extent)
    holding_from_first(holds[0].at, holds[1..], extent)
  }
}

proof fn holding_is_within_extents(lengths: [Int], count: Int, holds: [Hold]) {
  require are_allowed(lengths, holds)

  claim holding_ahead(count, holds, :shortest)
    <= holding_with(lengths, count, holds)
    <= holding_ahead(count, holds, :longest)

  if holds.size > 0 { holding_is_within_extents(lengths[1..], count, holds[1..]) }
}

proof fn no_hold_between(count: Int, later: Int, holds: [Hold], extent: Extent) {
  require count <= later and not holds.any(hold => count < hold.at <= later)

  claim holding_ahead(later, holds, extent) == holding_ahead(count, holds, extent)

  if holds.size > 0 { no_hold_between(count, later, holds[1..], extent) }
}

proof fn extents_are_in_order(count: Int, holds: [Hold]) {
  claim 0
    <= holding_ahead(count, holds, :shortest)
    <= holding_ahead(count, holds, :usual)
    <= holding_ahead(count, holds, :longest)

  if holds.size > 0 { extents_are_in_order(count, holds[1..]) }
}

// ## The schedule

proof fn pauses_are_the_holds_ahead(count: Int, resumes: Int, holds: [Hold], aim: Int?) {
  require in_order(holds)

  claim pauses(count, resumes, holds, aim).map(pause => pause.at)
    == holds.filter(hold => hold.at > count).map(hold => Int(hold.at))

  if holds.first() is some(hold) {
    pauses_are_the_holds_ahead(count, resumes, holds[1..], aim)
    pauses_are_the_holds_ahead(
      hold.at,
      first_hold_ends(count, resumes, holds, aim),
      holds[1..],
      aim,
    )
    if hold.at > count {
      all_are_ahead(hold.at, holds[1..])
      all_are_ahead(count, holds)
    }
  }
}

proof fn all_are_ahead(count: Int, holds: [Hold]) {
  require in_order(holds) and (holds.size == 0 or count < holds[0].at)

  claim holds.filter(hold => hold.at > count) == holds

  if holds.size > 0 { all_are_ahead(count, holds[1..]) }
}

proof fn pauses_are_in_order(count: Int, resumes: Int, holds: [Hold], aim: Int?) {
  spec made = pauses(count, resumes, holds, aim)

  claim every i in 1..made.size { made[i - 1].ends < made[i].begins }

  if holds.first() is some(hold) {
    pauses_are_in_order(count, resumes, holds[1..], aim)
    pauses_are_in_order(hold.at, first_hold_ends(count, resumes, holds, aim), holds[1..], aim)
  }
}

proof fn walk_keeps_pauses(count: Int, resumes: Int, holds: [Hold], aim: Int?, now: Int) {
  spec place = walk(count, resumes, holds, aim, now)
  spec made = pauses(count, resumes, holds, aim)

  claim (place.resumes > now)
    == (now < resumes or made.any(pause => pause.begins <= now < pause.ends))

  claim every pause in made {
    if pause.begins <= now <= pause.ends { place.count == pause.at }
  }

  if holds.first() is some(hold) {
    walk_keeps_pauses(count, resumes, holds[1..], aim, now)
    walk_keeps_pauses(hold.at, first_hold_ends(count, resumes, holds, aim), holds[1..], aim, now)
  }
}

// ## The plan

// At most one hold is at any count, so the rest are before it or after it.
proof fn split_at_count(holds: [Hold], at: Int) {
  require in_order(holds)

  claim holds.count(hold => hold.at < at) + holds.count(hold => hold.at > at)
    == holds.size - if holds.any(hold => hold.at == at) { 1 } else { 0 }

  if holds.size > 0 { split_at_count(holds[1..], at) }
}
