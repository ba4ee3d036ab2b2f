// The rules that every change to the saved state has to follow. The store refuses any other.
part of state

pub State is saved_state.Stored {
  fn rules(before: State, after: State, edit tx: saved_state.Tx) {
    history_is_fixed = all_changed_rows(before, after, (_, is_new) => is_new)
    kept_history =
      tx.keeps_rule("a row of the history is never changed or removed", history_is_fixed)
    proved require kept_history

    // This rests on the clock, which a proof about one change can't see.
    only_appends = all_changed_rows(before, after, (from, _) => before.ends_before(from))
    tx.guard_rule("a new row of the history comes after the others", only_appends)

    // Otherwise the next run's clock could start before it.
    is_reserved = all_changed_rows(before, after, (from, _) => from <= after.reserved_through)
    kept_reserved = tx.keeps_rule("a new row of the history is within the reservation", is_reserved)
    proved require kept_reserved

    never_jumps = all_changed_rows(before, after, (from, _) => follows_on_at(before, after, from))
    kept_count = tx.keeps_rule("the count never jumps, except back into a hold", never_jumps)
    proved require kept_count

    records_are_fixed = after.records.all_old_rows(before.records, _ => false)
    kept_records = tx.keeps_rule("an order's outcome is final", records_are_fixed)
    proved require kept_records

    kept_reservation = tx.keeps_rule(
      "a reservation is never taken back",
      after.reserved_through >= before.reserved_through,
    )
    proved require kept_reservation
  }
}

// Whether the rule holds for each row of the history that was added, changed or removed. It's given
// the row's instant, and whether the row was added.
fn all_changed_rows(before: State, after: State, rule: fn(Instant, Bool) -> Bool) -> Bool {
  after.launches.all_changes(before.launches, (from, was, _) => rule(from, was is none))
    and after.positions.all_changes(before.positions, (from, was, _) => rule(from, was is none))
}

fn State.ends_before(self, instant: Instant) -> Bool {
  @launches.all().from(instant).limit(1).count() == 0
    and @positions.all().from(instant).limit(1).count() == 0
}

fn follows_on_at(before: State, after: State, instant: Instant) -> Bool {
  was = before.launch_at(instant) else return true
  next = after.launch_at(instant) else return false
  follows_on(was.countdown.read(instant), next.countdown.read(instant))
}

fn follows_on(was: Reading, next: Reading) -> Bool {
  next.count == was.count or (next.count < was.count and not next.is_running)
}
