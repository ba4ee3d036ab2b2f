// What the server saves, and how each order changes it.
part state_proofs, state_rules, state_spec

import server/saved_state
import server/store
import ./countdown { Countdown, Hold, Position, Reading }
import ./launch { Launch }
import ./orders { Command, Name, Order }
import ./refusal { Refusal }
import ./units { Instant, Mark }

pub type Outcome = carried_out(at: Instant) | refused(Refusal)

data Record { order: Order, outcome: Outcome }

pub type State {
  // These two tables are the *history*. Each order that changes what displays see adds a row to one
  // of them, under the instant at which it took effect. A launch is in force until the next one.
  launches: store.Table<Instant, Launch> = store.Table(),

  // A position replaces the count and the aim of the launch before it. It leaves out the plan, so
  // that the count can still be stopped on a full disk, which only has room for small saves.
  positions: store.Table<Instant, Position> = store.Table(),

  milestones: store.Table<Name, Mark> = store.Table(),

  // A refused order is kept too, or a late copy of it might be carried out after all.
  records: store.Table<Int, Record> = store.Table(),

  // Nobody has been told about a later instant, so the next run's clock starts no earlier.
  pub readonly reserved_through: Instant = 0,
}

// The folders on disk have these tables under their first names.
pub State is store.Tables { launches as "history", positions as "moves" }

pub const database = saved_state.Database<State>.new()

// A reservation is saved before any time is told or any order is tried, so such a folder has no
// count either.
pub fn State.has_told_no_time(self) -> Bool { @reserved_through == 0 }

pub fn State.reserve(edit self, through: Instant) {
  claim identical(self, State { ..old self, reserved_through: max(old @reserved_through, through) })

  @reserved_through = max(@reserved_through, through)
}

// The launch that was saved at that instant, or else the one that was in force just before it, with
// any position that was saved then.
pub spec fn State.in_force(self, instant: Instant) -> Launch? {
  if @launches.row(instant) is some(launch) { return launch }
  if instant == 0 { return none }
  earlier = try @in_force(instant - 1)
  if @positions.row(instant) is some(position) { earlier.with_position(position) } else { earlier }
}

// Returns none if the count hadn't been started by then.
pub fn State.launch_at(self, instant: Instant) -> Launch? {
  claim result == @in_force(instant)

  proof latest_row_is_in_force(self, instant)
  var launches = @launches.all().through(instant).reversed()
  launch = try launches.next()
  prove @launches.row(launch.key()) == launch.value() and @has_no_launch(launch.key() + 1, instant)
  var later_positions = @positions.all().after(launch.key()).through(instant).reversed()
  latest_position = later_positions.next() else {
    prove @has_no_position(launch.key() + 1, instant)
    return launch.value()
  }

  prove @positions.row(latest_position.key()) == latest_position.value()
  prove @has_no_position(latest_position.key() + 1, instant)
  launch.value().with_position(latest_position.value())
}

pub fn State.next_order(self) -> Int { @records.size() + 1 }

// Returns the outcome of an order that mustn't be tried: a repeat, or one that's out of date.
pub fn State.screen(self, order: Order, now: Instant) -> Outcome? {
  if @records.get(order.number) is some(record) {
    return if record.order == order { record.outcome } else { :refused(:out_of_turn) }
  }

  if order.number != @next_order() { return :refused(:out_of_turn) }
  if order.is_fresh(now) { none } else { :refused(:expired) }
}

pub fn State.receive(edit self, order: Order, now: Instant) -> Outcome {
  // No order touches the past.
  claim every past: Instant {
    if past < now {
      @launches.row(past) == (old self).launches.row(past)
        and @positions.row(past) == (old self).positions.row(past)
    }
  }

  claim every past: Instant {
    if past < now { @in_force(past) == (old self).in_force(past) }
  }

  // No order makes the count jump, except back into a hold.
  claim if (old self).in_force(now) is some(was) {
    @in_force(now) is some(next) and follows_on(was.countdown.read(now), next.countdown.read(now))
  }

  // An order whose number has been used changes nothing, and one that's carried out uses its
  // number.
  claim if (old self).records.row(order.number) is not none { identical(self, old self) }
  claim if result is :carried_out(_) { @records.row(order.number) is not none }
  claim every number: Int {
    if (old self).records.row(number) is some(record) { @records.row(number) == record }
  }

  // An order that's in turn and in time is carried out unless there's a reason to refuse it, and
  // its outcome is recorded. No other order changes anything.
  claim if (old self).is_due(order, now) {
    @records.row(order.number) == Record { order, outcome: result }
      and @records.differs_only_at(old @records, order.number)
      and if (old self).reason_to_refuse(order.command, now) is some(reason) {
        result == :refused(reason) and has_same_history_and_milestones(old self, self)
      } else {
        result == :carried_out(now) and is_obeyed(order.command, now, old self, self)
      }
  } else {
    identical(self, old self) and result == (old self).answer_if_not_due(order)
  }

  if @screen(order, now) is some(outcome) { return outcome }
  outcome: Outcome = {
    @carry_out(order.command, now)
    proof obeyed_order_follows_on(order.command, now, old self, self)
    Outcome.carried_out(now)
  } catch refusal {
    :refused(refusal)
  }

  @records.insert(order.number, Record { order, outcome })
  outcome
}

fn State.carry_out(edit self, command: Command, now: Instant) fails Refusal {
  claim if (old self).reason_to_refuse(command, now) is some(reason) {
    fails reason and identical(self, old self)
  } else {
    succeeds and is_obeyed(command, now, old self, self)
  }

  match command {
    :milestone(name, mark) => @milestones.put(name, mark)
    :start(mark) => {
      if @launches.size() > 0 { fail :already_started }
      @launches.insert(now, Launch { countdown: Countdown.new(mark) })
    }
    :windows(windows) => @amend(now, :launches, launch => { launch.windows = windows })
    :plan(hold) => @amend(now, :launches, launch => launch.countdown.plan_hold(now, hold))
    :cancel(mark) => @amend(now, :launches, launch => launch.countdown.cancel_hold(now, mark))
    :hold => @amend(now, :positions, launch => launch.countdown.hold(now))
    :resume(end) => @amend(now, :positions, launch => launch.countdown.resume(now, end else now))
    :resume_for_aim => @amend(now, :positions, launch => launch.countdown.resume_for_aim(now))
    :recycle(name) => {
      mark = @milestones.get(name) else fail :no_such_milestone
      @amend(now, :positions, launch => launch.countdown.recycle(now, mark))
    }
    :aim(liftoff) => @amend(now, :positions, launch => launch.countdown.set_aim(now, liftoff))
  }
}

// Where an edit is saved. Only one that leaves the holds and windows alone can go in `positions`.
type HistoryTable = launches | positions

// Edits a copy of the launch, and adds that to the history, in force from `now`.
fn State.amend(
  edit self,
  now: Instant,
  saved_in: HistoryTable,
  make_edit: fn(edit Launch) fails Refusal,
) fails Refusal {
  var launch = @launch_at(now) else fail :not_started
  make_edit(edit launch)
  match saved_in {
    :launches => @launches.insert(now, launch)
    :positions => {
      // A launch hides a position at the same instant, so the order would be confirmed and have no
      // effect. Only a bug could cause that, since the timekeeper gives each change a new instant.
      if @launches.has(now) { panic("two changes were given the same instant") }
      @positions.insert(now, launch.countdown.last_position())
    }
  }
}
