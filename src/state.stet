// What the server saves, and the rules that every change to it has to follow.
import server/saved_state
import server/store
import ./launch { Launch }
import ./units { Instant }

pub type State {
  // Each row is in force from its key until the next row's.
  history: store.Table<Instant, Launch> = store.Table(),
}

pub State is store.Tables

pub const database = saved_state.Database<State>.new()

pub State is saved_state.Stored {
  fn rules(before: State, after: State, edit tx: saved_state.Tx) {
    history_is_fixed = after.history.all_old_rows(before.history, _ => false)
    tx.guard_rule("a row of the history is never changed or removed", history_is_fixed)
  }
}

// Returns none if the count hadn't been started by then.
pub fn State.launch_at(self, instant: Instant) -> Launch? {
  var earlier = @history.all().through(instant).reversed()
  (try earlier.next()).value()
}
