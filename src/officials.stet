// The background work that keeps the race going.
import shared_state
import tasks
import ./race { Pond, ticks_per_second }

const tick_length = 1s / ticks_per_second

// If the machine stalls, the race pauses with it, and doesn't rush to catch up.
pub fn keep_time() {
  var due = Clock.monotonic() + tick_length
  while tasks.sleep(due - Clock.monotonic()) is :woke {
    tasks.isolated(() => shared_state.change(Pond, (race, tx) => race.advance(edit tx))) catch why {
      Log.line("a tick failed: {why}")
    }

    due = max(due + tick_length, Clock.monotonic() + tick_length / 2)
  }
}
