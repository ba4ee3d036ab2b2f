// The count, and how it moves as time passes. Nothing here ticks: the count at any instant is
// worked out from where it last stood, so it can't drift, and it runs on while the server is down.
must not panic

part countdown_promises, countdown_proofs, countdown_spec

import server/store
import ./refusal { Refusal }
import ./units { Instant, Length, Mark }

pub const max_holds = 100

// A planned hold. The count stops when it reaches `at`, and goes on by itself after `length`.
// A flexible hold has limits, and may take any length within them to put liftoff on the aim.
pub data Hold { at: Mark, length: Length, limits: Limits? = none }
  where (limits?.shortest else length) <= length <= (limits?.longest else length)

pub data Limits { shortest: Length, longest: Length }

pub type Extent = shortest | usual | longest

fn Hold.length_at(self, extent: Extent) -> Length {
  match extent {
    :shortest => @limits?.shortest else @length
    :usual => @length
    :longest => @limits?.longest else @length
  }
}

type Count = Int where -units.max_length <= it <= units.last_instant + units.max_length
type HoldEnd = Int where 0 <= it <= units.last_instant + units.max_length

// A time in a schedule, which may be later than any instant that a request can name.
type Projected = Int where 0 <= it <= units.last_instant + (max_holds + 2) * units.max_length

// The count stands at `count` until the instant `resumes`, and runs from then on.
data Stop { count: Count, resumes: HoldEnd } where count < resumes

pub type Countdown {
  count: Count,
  resumes: HoldEnd?,  // This is none in a hold that lasts until the director ends it.

  // Holds that the count has passed are kept, since they apply again after a return to a milestone.
  holds: List<Hold> = [],

  aim: Instant? = none,  // The liftoff that the flexible holds stretch or shrink to meet.
}
  claim @holds.size <= max_holds and every i in 1..@holds.size { @holds[i - 1].at < @holds[i].at }
  claim @count < (@resumes else 0)  // Only a count before liftoff can wait for the director.

pub Countdown is store.Row

// The count starts in a hold, so that the director can plan before it runs.
pub fn Countdown.new(count: Mark) -> Countdown { Countdown { count, resumes: none } }

// Returns the last stop that the count has come to by `now`, if it starts from `first`.
fn last_stop(first: Stop, holds: [Hold], aim: Instant?, now: Instant) -> Stop {
  proved require holds.size <= max_holds
  claim walk(first.count, first.resumes, holds, aim, now)
    == coast(result.count, result.resumes, now)

  var stop = first
  for index, hold in holds {
    invariant walk(first.count, first.resumes, holds, aim, now)
      == walk(stop.count, stop.resumes, holds[index..], aim, now)

    if hold.at <= stop.count { continue }
    begins = stop.resumes + hold.at - stop.count
    if begins > now { break }
    length = settle(hold, begins, holds[index + 1..], aim)
    stop = Stop { count: hold.at, resumes: begins + length }
  }

  stop
}

// The length that a hold takes if the count reaches it at `begins`. The later holds are reckoned
// at their usual lengths, which keeps them in reserve.
fn settle(hold: Hold, begins: Projected, later: [Hold], aim: Instant?) -> Length {
  proved require later.size <= max_holds
  claim result == settled_length(hold, begins, later, aim)

  target = aim else return hold.length
  limits = hold.limits else return hold.length
  wanted = target - begins - time_to_liftoff(hold.at, later, :usual)
  wanted.clamp(limits.shortest, limits.longest)
}

// Where the count stands at one instant, and what it's aimed at.
pub data Position {
  count: Count,
  resumes: HoldEnd?,  // While the count runs, this is the instant itself.
  aim: Instant? = none,
} where count < (resumes else 0)

// Where the count last stood. With the planned holds, that's all there is to a countdown.
pub fn Countdown.last_position(self) -> Position {
  Position { count: @count, resumes: @resumes, aim: @aim }
}

pub fn Countdown.with_position(self, position: Position) -> Countdown {
  Countdown { ..self, count: position.count, resumes: position.resumes, aim: position.aim }
}

fn Countdown.position(self, now: Instant) -> Position {
  claim result.aim == @aim
  claim if @resumes is some(start) {
    place = walk(@count, start, @holds, @aim, now)
    result.count == place.count and result.resumes is some(end) and end == place.resumes
  } else {
    result.count == @count and result.resumes is none
  }

  resumes = @resumes else return @last_position()
  stop = last_stop(Stop { count: @count, resumes }, @holds, @aim, now)
  Position {
    count: stop.count + max(now - stop.resumes, 0),
    resumes: max(stop.resumes, now),
    aim: @aim,
  }
}

// How long the count takes from `count` to liftoff, with the planned holds that are still ahead.
fn time_to_liftoff(count: Count, holds: [Hold], extent: Extent) -> Int {
  proved require holds.size <= max_holds
  claim result == holding_ahead(count, holds, extent) - count

  holds.sum(hold => if hold.at > count { hold.length_at(extent) } else { 0 }) - count
}

// When liftoff is if the count runs from `count` at `resumes`. What one flexible hold can't absorb
// is left to the next, so between them they get as near to the aim as their limits allow.
fn Countdown.liftoff_from(self, count: Count, resumes: HoldEnd) -> Int {
  claim result == projected_liftoff(count, resumes, @holds, @aim)

  aim = @aim else return resumes + time_to_liftoff(count, @holds, :usual)
  soonest = resumes + time_to_liftoff(count, @holds, :shortest)
  latest = resumes + time_to_liftoff(count, @holds, :longest)
  aim.clamp(soonest, latest)
}

pub type ChangeKind = hold | resume | liftoff
pub data Change { kind: ChangeKind, at: Int }

pub data Aim {
  at: Instant,

  // How much longer the current hold, or one called now, can last before liftoff is after the aim.
  // There's none if it's too late already, or after liftoff.
  slack: Int?,
}

pub data Reading {
  count: Int,
  is_running: Bool,
  next_change: Change?,   // There's none after liftoff, or in a hold with no set end.
  liftoff: Int,           // In a hold with no set end, this is the same as `earliest_liftoff`.
  earliest_liftoff: Int,  // When liftoff would be if the current hold ended now.
  aim: Aim? = none,
}

// When liftoff would be if the current hold, or one called now, lasted this much longer. It slips
// with the hold, except that once it's on the aim, it stays there until the slack is used up.
pub spec fn Reading.liftoff_after(self, length: Int) -> Int {
  if @aim is some(aim) and aim.slack is some(slack) {
    if length <= slack { min(@earliest_liftoff + length, aim.at) } else { aim.at + length - slack }
  } else {
    @earliest_liftoff + length
  }
}

pub spec fn Reading.is_consistent(self) -> Bool {
  @earliest_liftoff <= @liftoff
    and if @aim is some(aim) and aim.slack is some(slack) {
      @earliest_liftoff <= aim.at <= @earliest_liftoff + slack
    }
}

pub fn Countdown.read(self, now: Instant) -> Reading {
  claim result.is_consistent()
  claim result.aim?.at == @aim
  claim if result.count >= 0 and result.aim is some(aim) { aim.slack is none }
  claim if result.count < 0 {
    every length: Size {
      result.liftoff_after(length) == projected_liftoff(result.count, now + length, @holds, @aim)
    }
  }

  position = @position(now)
  Reading {
    count: position.count,
    is_running: position.resumes == now,
    next_change: next_change(position, @holds, now),
    liftoff: @liftoff_from(position.count, position.resumes else now),
    earliest_liftoff: @liftoff_from(position.count, now),
    aim: @aim.map(at => Aim { at, slack: slack_before(at, position.count, @holds, now) }),
  }
}

fn slack_before(aim: Instant, count: Count, holds: [Hold], now: Instant) -> Int? {
  proved require holds.size <= max_holds

  slack = aim - now - time_to_liftoff(count, holds, :shortest)
  if count < 0 and slack >= 0 { slack } else { none }
}

fn next_change(position: Position, holds: [Hold], now: Instant) -> Change? {
  resumes = try position.resumes
  if resumes > now { return Change { kind: :resume, at: resumes } }
  if position.count >= 0 { return none }
  if holds.first_where(hold => hold.at > position.count) is some(hold) {
    return Change { kind: :hold, at: now + hold.at - position.count }
  }

  Change { kind: :liftoff, at: now - position.count }
}

// ## The schedule

// The count stops on `at` at the time `begins`, and runs again at `ends`.
pub data ScheduledHold { at: Mark, begins: Int, ends: Int }

// The holds that the count has yet to reach, soonest first. In a hold with no set end, their times
// are as if the count resumed now.
pub fn Countdown.holds_ahead(self, now: Instant) -> List<ScheduledHold> {
  position = @position(now)
  holds_after(Stop { count: position.count, resumes: position.resumes else now }, @holds, @aim)
}

fn holds_after(first: Stop, holds: [Hold], aim: Instant?) -> List<ScheduledHold> {
  proved require holds.size <= max_holds
  claim pauses_of(result) == pauses(first.count, first.resumes, holds, aim)

  var ahead = List<ScheduledHold>(), count: Int = first.count, resumes: Int = first.resumes
  for index, hold in holds {
    // Each hold adds at most the longest length, which keeps every time within Projected.
    invariant resumes <= first.resumes + count - first.count + index * units.max_length

    // The holds that are listed and those that remain make up the whole schedule.
    invariant pauses_of(ahead) + pauses(count, resumes, holds[index..], aim)
      == pauses(first.count, first.resumes, holds, aim)

    if hold.at <= count { continue }
    begins = resumes + hold.at - count
    count = hold.at
    resumes = begins + settle(hold, begins, holds[index + 1..], aim)
    ahead.push(ScheduledHold { at: hold.at, begins, ends: resumes })
  }

  ahead
}

// ## The director's changes
// Each gives a countdown that's in force from `now` on, and says nothing about earlier instants.

// Holds the count until the director resumes it. This replaces any hold that's under way.
pub fn Countdown.hold(edit self, now: Instant) fails Refusal {
  spec was = (old self).read(now)
  claim succeeds == (was.count < 0)
  claim if succeeds {
    every later: Instant { @read(later).count == was.count }
  }

  count = @position(now).count
  if count >= 0 { fail :lifted_off }
  @count = count
  @resumes = none
}

// Has the current hold end at `end`, which may cut a planned hold short or extend it.
pub fn Countdown.resume(edit self, now: Instant, end: Instant) fails Refusal {
  spec was = (old self).read(now)
  claim succeeds == (was.count < 0 and not was.is_running and end >= now)
  claim if succeeds {
    @read(now).count == was.count and @read(end).count == was.count and @read(end).is_running
  }

  claim if succeeds { @read(now).liftoff == was.liftoff_after(end - now) }

  position = @position(now)
  if position.resumes == now or position.count >= 0 { fail :not_holding }
  if end < now { fail :in_the_past }
  @count = position.count
  @resumes = end
}

// Ends the current hold in time for the aim, with every later hold at its usual length. If it's too
// late for that, the count resumes now and they shrink.
pub fn Countdown.resume_for_aim(edit self, now: Instant) fails Refusal {
  claim if succeeds { @read(now).liftoff == old @aim }

  position = @position(now)
  if position.resumes == now or position.count >= 0 { fail :not_holding }
  aim = @aim else fail :no_aim
  if slack_before(aim, position.count, @holds, now) is none { fail :out_of_reach }
  proof extents_are_in_order(position.count, @holds)
  @resume(now, max(aim - time_to_liftoff(position.count, @holds, :usual), now))
}

// Returns the count to an earlier point, and holds it there until the director resumes it. This
// is allowed after zero too, since an engine may fail to light. It drops the aim.
pub fn Countdown.recycle(edit self, now: Instant, to: Mark) fails Refusal {
  claim succeeds == (to < (old self).read(now).count)
  claim if succeeds {
    every later: Instant { @read(later).count == to }
  }

  if to >= @position(now).count { fail :not_earlier }
  @count = to
  @resumes = none
  @aim = none
}

// Sets or drops the aim. Only the holds that the count has yet to reach can change their lengths.
pub fn Countdown.set_aim(edit self, now: Instant, aim: Instant?) fails Refusal {
  spec was = (old self).read(now)
  claim succeeds == (was.count < 0 and (aim else now) >= now)
  claim @read(now).count == was.count and @read(now).next_change == was.next_change

  position = @position(now)
  if position.count >= 0 { fail :lifted_off }
  if aim is some(at) and at < now { fail :in_the_past }
  @count = position.count
  @resumes = position.resumes
  @aim = aim
}

// Adds a planned hold, in place of any other at the same count.
pub fn Countdown.plan_hold(edit self, now: Instant, hold: Hold) fails Refusal {
  claim if hold.at <= (old self).read(now).count {
    fails :already_passed
  } else if (old @holds).size == max_holds and not (old self).has_hold_at(hold.at) {
    fails :too_many_holds
  } else {
    succeeds
  }

  claim @position(now) == (old self).position(now)
  claim if succeeds {
    every other: Hold {
      @holds.has(other) == if other.at == hold.at { other == hold } else { (old @holds).has(other) }
    }
  }

  position = @position(now)
  if hold.at <= position.count { fail :already_passed }
  holds = with_hold(@holds, hold)
  if holds.size > max_holds { fail :too_many_holds }
  self = Countdown { ..self, count: position.count, resumes: position.resumes, holds }
}

fn with_hold(holds: [Hold], hold: Hold) -> List<Hold> {
  proved require in_order(holds)
  claim in_order(result)
  claim every other: Hold {
    result.has(other) == if other.at == hold.at { other == hold } else { holds.has(other) }
  }

  claim result.size == holds.size + if holds.any(other => other.at == hold.at) { 0 } else { 1 }

  earlier = holds.filter(other => other.at < hold.at)
  later = holds.filter(other => other.at > hold.at)

  // These steps spare the prover a long search.
  proof split_at_count(holds, hold.at)
  prove in_order(earlier) and in_order(later)
  prove in_order(earlier + [hold])
  earlier + [hold] + later
}

pub fn Countdown.cancel_hold(edit self, now: Instant, at: Mark) fails Refusal {
  claim if not (old self).has_hold_at(at) {
    fails :no_such_hold
  } else if at <= (old self).read(now).count {
    fails :already_passed
  } else {
    succeeds
  }

  claim @position(now) == (old self).position(now)
  claim if succeeds {
    every other: Hold {
      @holds.has(other) == (other.at != at and (old @holds).has(other))
    }
  }

  position = @position(now)
  if not @holds.any(hold => hold.at == at) { fail :no_such_hold }
  if at <= position.count { fail :already_passed }
  holds = @holds.filter(hold => hold.at != at)
  self = Countdown { ..self, count: position.count, resumes: position.resumes, holds }
}

pub spec fn Countdown.planned(self) -> [Hold] { @holds }

pub spec fn Countdown.has_hold_at(self, count: Int) -> Bool { @holds.any(hold => hold.at == count) }

pub spec fn Countdown.usual_holding_after(self, count: Int) -> Int {
  holding_ahead(count, @holds, :usual)
}
