// What the server saves, and the rules that every change to it has to follow.
part state_proofs, state_spec

import server/saved_state
import server/store
import ./countdown { Countdown, Hold, Position, Reading }
import ./launch { Launch }
import ./orders { Command, Name, Order }
import ./refusal { Refusal }
import ./units { Instant, Mark }

pub type Outcome = carried_out(at: Instant) | refused(Refusal)

data Record { order: Order, outcome: Outcome }

pub type State {
  // Each row is in force from its key until the next row's, apart from any moves in between.
  history: store.Table<Instant, Launch> = store.Table(),

  // The rest of the history, which is the count and the aim that each hold, resume, recycle or aim
  // left. These rows leave out the plan, since a full disk only has room for small saves.
  moves: store.Table<Instant, Position> = store.Table(),

  milestones: store.Table<Name, Mark> = store.Table(),

  // A refused order is kept too, or a late copy of it might be carried out after all.
  records: store.Table<Int, Record> = store.Table(),

  // Nobody has been told about a later instant, so the next run's clock starts no earlier.
  pub readonly reserved_through: Instant = 0,
}

pub State is store.Tables

pub const database = saved_state.Database<State>.new()

pub State is saved_state.Stored {
  fn rules(before: State, after: State, edit tx: saved_state.Tx) {
    history_is_fixed = after.history.all_old_rows(before.history, _ => false)
      and after.moves.all_old_rows(before.moves, _ => false)
    kept_history =
      tx.keeps_rule("a row of the history is never changed or removed", history_is_fixed)
    proved require kept_history

    // This rests on the clock, which a proof about one change can't see.
    only_appends = after.history.all_changes(
      before.history,
      (from, _, _) => before.ends_before(from),
    ) and after.moves.all_changes(before.moves, (from, _, _) => before.ends_before(from))
    tx.guard_rule("a new row of the history comes after the others", only_appends)

    // Otherwise the next run's clock could start before it.
    is_reserved = after.history.all_changes(
      before.history,
      (from, _, _) => from <= after.reserved_through,
    ) and after.moves.all_changes(before.moves, (from, _, _) => from <= after.reserved_through)
    kept_reserved = tx.keeps_rule("a new row of the history is within the reservation", is_reserved)
    proved require kept_reserved

    launches_follow_on = after.history.all_changes(before.history, (from, _, saved) => {
      was = before.launch_at(from) else return true
      saved is some(launch) and follows_on(was.countdown.read(from), launch.countdown.read(from))
    })

    moves_follow_on = after.moves.all_changes(before.moves, (from, _, saved) => {
      was = before.launch_at(from)?.countdown else return true
      saved is some(origin) and follows_on(was.read(from), was.with_origin(origin).read(from))
    })

    never_jumps = launches_follow_on and moves_follow_on
    kept_count = tx.keeps_rule("the count never jumps, except back into a hold", never_jumps)
    proved require kept_count

    records_are_fixed = after.records.all_old_rows(before.records, _ => false)
    kept_records = tx.keeps_rule("an order's outcome is final", records_are_fixed)
    proved require kept_records

    kept_reservation = tx.keeps_rule(
      "a reservation is never taken back",
      after.reserved_through >= before.reserved_through,
    )
    proved require kept_reservation
  }
}

fn State.ends_before(self, instant: Instant) -> Bool {
  @history.all().from(instant).limit(1).count() == 0
    and @moves.all().from(instant).limit(1).count() == 0
}

fn follows_on(was: Reading, next: Reading) -> Bool {
  next.count == was.count or (next.count < was.count and not next.is_running)
}

// A reservation is saved before any time is told or any order is tried, so such a folder has no
// count either.
pub fn State.has_told_no_time(self) -> Bool { @reserved_through == 0 }

pub fn State.reserve(edit self, through: Instant) {
  claim identical(self, State { ..old self, reserved_through: max(old @reserved_through, through) })

  @reserved_through = max(@reserved_through, through)
}

// The launch that was saved at that instant, or else the one that was in force just before it, with
// any move that was made then.
pub spec fn State.in_force(self, instant: Instant) -> Launch? {
  if @history.row(instant) is some(launch) { return launch }
  if instant == 0 { return none }
  earlier = try @in_force(instant - 1)
  if @moves.row(instant) is some(origin) { earlier.with_origin(origin) } else { earlier }
}

// Returns none if the count hadn't been started by then.
pub fn State.launch_at(self, instant: Instant) -> Launch? {
  claim result == @in_force(instant)

  proof latest_row_is_in_force(self, instant)
  var launches = @history.all().through(instant).reversed()
  launch = try launches.next()
  prove @history.row(launch.key()) == launch.value() and @has_no_row(launch.key() + 1, instant)
  var later_moves = @moves.all().after(launch.key()).through(instant).reversed()
  latest_move = later_moves.next() else {
    prove @has_no_move(launch.key() + 1, instant)
    return launch.value()
  }

  prove @moves.row(latest_move.key()) == latest_move.value()
  prove @has_no_move(latest_move.key() + 1, instant)
  launch.value().with_origin(latest_move.value())
}

pub fn State.next_order(self) -> Int { @records.size() + 1 }

// Returns the outcome of an order that mustn't be tried: a repeat, or one that's out of date.
pub fn State.screen(self, order: Order, now: Instant) -> Outcome? {
  if @records.get(order.number) is some(record) {
    return if record.order == order { record.outcome } else { :refused(:out_of_turn) }
  }

  if order.number != @next_order() { return :refused(:out_of_turn) }
  if order.is_fresh(now) { none } else { :refused(:expired) }
}

pub fn State.receive(edit self, order: Order, now: Instant) -> Outcome {
  // No order touches the past.
  claim every past: Instant {
    if past < now {
      @history.row(past) == (old self).history.row(past)
        and @moves.row(past) == (old self).moves.row(past)
    }
  }

  claim every past: Instant {
    if past < now { @in_force(past) == (old self).in_force(past) }
  }

  // No order makes the count jump, except back into a hold.
  claim if (old self).in_force(now) is some(was) {
    @in_force(now) is some(next) and follows_on(was.countdown.read(now), next.countdown.read(now))
  }

  // An order whose number has been used changes nothing, and one that's carried out uses its
  // number.
  claim if (old self).records.row(order.number) is not none { identical(self, old self) }
  claim if result is :carried_out(_) { @records.row(order.number) is not none }
  claim every number: Int {
    if (old self).records.row(number) is some(record) { @records.row(number) == record }
  }

  // An order that's in turn and in time is carried out unless there's a reason to refuse it, and
  // its outcome is recorded. No other order changes anything.
  claim if (old self).is_due(order, now) {
    @records.row(order.number) == Record { order, outcome: result }
      and @records.differs_only_at(old @records, order.number)
      and if (old self).reason_to_refuse(order.command, now) is some(reason) {
        result == :refused(reason) and has_same_plans(old self, self)
      } else {
        result == :carried_out(now) and is_obeyed(order.command, now, old self, self)
      }
  } else {
    identical(self, old self) and result == (old self).answer_if_not_due(order)
  }

  if @screen(order, now) is some(outcome) { return outcome }
  outcome: Outcome = {
    @carry_out(order.command, now)
    proof obeyed_order_follows_on(order.command, now, old self, self)
    Outcome.carried_out(now)
  } catch refusal {
    :refused(refusal)
  }

  @records.insert(order.number, Record { order, outcome })
  outcome
}

fn State.carry_out(edit self, command: Command, now: Instant) fails Refusal {
  claim if (old self).reason_to_refuse(command, now) is some(reason) {
    fails reason and identical(self, old self)
  } else {
    succeeds and is_obeyed(command, now, old self, self)
  }

  match command {
    :milestone(name, mark) => @milestones.put(name, mark)
    :start(mark) => {
      if @history.size() > 0 { fail :already_started }
      @history.insert(now, Launch { countdown: Countdown.new(mark) })
    }
    :windows(windows) => @amend(now, launch => { launch.windows = windows })
    :plan(hold) => @amend(now, launch => launch.countdown.plan_hold(now, hold))
    :cancel(mark) => @amend(now, launch => launch.countdown.cancel_hold(now, mark))
    :hold => @move_count(now, countdown => countdown.hold(now))
    :resume(end) => @move_count(now, countdown => countdown.resume(now, end else now))
    :resume_for_aim => @move_count(now, countdown => countdown.resume_for_aim(now))
    :recycle(name) => {
      mark = @milestones.get(name) else fail :no_such_milestone
      @move_count(now, countdown => countdown.recycle(now, mark))
    }
    :aim(liftoff) => @move_count(now, countdown => countdown.set_aim(now, liftoff))
  }
}

// Adds an edited copy of the launch to the history, in force from `now`.
fn State.amend(edit self, now: Instant, make_edit: fn(edit Launch) fails Refusal) fails Refusal {
  var launch = @launch_at(now) else fail :not_started
  make_edit(edit launch)
  @history.insert(now, launch)
}

// Like `amend`, for an edit that leaves the plan alone, so only the count and aim are saved.
fn State.move_count(edit self, now: Instant, make_edit: fn(edit Countdown) fails Refusal)
    fails Refusal {
  var launch = @launch_at(now) else fail :not_started
  make_edit(edit launch.countdown)
  if @history.has(now) { panic("two changes were given the same instant") }
  @moves.insert(now, launch.countdown.origin())
}
