import sim
import system { FakeDisk }

with Fs, Disk, FileInfo, FileControl = FakeDisk.new()

test "changes on a disk that takes no time don't push the server's time ahead" {
  sim.set_max_delay(0ms)
  with saved_state.Store = database.open_in("data", saved_state.Options {}) {
    with Time = start() {
      for _ in 0..300 {
        change((_, _) => {})
      }

      expect now() <= Clock.now().ms()
    }
  }
}
