// How the count should move, in numbers of any size. The code in countdown.stet is proved to agree
// with this, which calls none of it.
part of countdown

spec fn in_order(holds: [Hold]) -> Bool {
  every i in 1..holds.size { holds[i - 1].at < holds[i].at }
}

// ## The lengths of holds

spec fn planned_length(hold: Hold, extent: Extent) -> Int {
  match (hold.limits, extent) {
    (some(limits), :shortest) => limits.shortest
    (some(limits), :longest) => limits.longest
    else => hold.length
  }
}

spec fn holding_ahead(count: Int, holds: [Hold], extent: Extent) -> Int {
  holds.sum(hold => if hold.at > count { planned_length(hold, extent) } else { 0 })
}

spec fn settled_length(hold: Hold, begins: Int, later: [Hold], aim: Int?) -> Int {
  target = aim else return hold.length
  wanted = target - begins + hold.at - holding_ahead(hold.at, later, :usual)
  max(planned_length(hold, :shortest), min(wanted, planned_length(hold, :longest)))
}

spec fn projected_liftoff(count: Int, resumes: Int, holds: [Hold], aim: Int?) -> Int {
  unheld = resumes - count
  target = aim else return unheld + holding_ahead(count, holds, :usual)
  soonest = unheld + holding_ahead(count, holds, :shortest)
  max(soonest, min(target, unheld + holding_ahead(count, holds, :longest)))
}

// ## The walk through the planned holds

// A Position, for a count that isn't in a hold with no set end.
spec data Place { count: Int, resumes: Int }

// Where a count is at `now`, if it stands until `resumes` and then meets no hold.
spec fn coast(count: Int, resumes: Int, now: Int) -> Place {
  Place { count: count + max(now - resumes, 0), resumes: max(resumes, now) }
}

spec fn walk(count: Int, resumes: Int, holds: [Hold], aim: Int?, now: Int) -> Place {
  claim result.count >= count and result.resumes >= max(resumes, now)
  claim if now <= resumes { result == coast(count, resumes, now) }
  claim if result.count >= 0 { result.resumes == max(resumes, now) }

  hold = holds.first() else return coast(count, resumes, now)
  if hold.at <= count { return walk(count, resumes, holds[1..], aim, now) }
  begins = resumes + hold.at - count
  if begins > now { return coast(count, resumes, now) }
  walk(hold.at, begins + settled_length(hold, begins, holds[1..], aim), holds[1..], aim, now)
}

// ## The schedule

// A ScheduledHold, with numbers of any size.
spec data Pause { at: Int, begins: Int, ends: Int }

spec fn pauses_of(listed: [ScheduledHold]) -> [Pause] {
  listed.map(hold => Pause { at: hold.at, begins: hold.begins, ends: hold.ends })
}

// The holds that a count makes if it stands until `resumes`.
spec fn pauses(count: Int, resumes: Int, holds: [Hold], aim: Int?) -> [Pause] {
  claim every pause in result { resumes < pause.begins < pause.ends }

  hold = holds.first() else return []
  if hold.at <= count { return pauses(count, resumes, holds[1..], aim) }
  begins = resumes + hold.at - count
  ends = begins + settled_length(hold, begins, holds[1..], aim)
  [Pause { at: hold.at, begins, ends }] + pauses(hold.at, ends, holds[1..], aim)
}
