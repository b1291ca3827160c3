// The background work that keeps the race going.
import shared_state
import tasks
import server/rules
import server/saved_state
import ./board { Standing, database }
import ./race { Pond, ticks_per_second }
import ./wording

const tick_length = 1s / ticks_per_second

// Everything that waits for the race to move on is woken by this.
pub const ticked = tasks.Notify.new()

// A shutdown cancels this. The race stops at once, but finished laps get five seconds to be saved.
pub fn run() {
  _ = tasks.all(keep_time, keep_score)
  as_cleanup(post_last_laps)
}

// If the machine stalls, the race pauses with it, and doesn't rush to catch up.
fn keep_time() {
  var due = Clock.monotonic() + tick_length
  while tasks.sleep(due - Clock.monotonic()) is :woke {
    tasks.isolated(() => shared_state.change(Pond, (race, _) => race.advance())) catch why {
      Log.line("a tick failed: {why}")
    }

    ticked.wake_all()
    due = max(due + tick_length, Clock.monotonic() + tick_length / 2)
  }
}

fn keep_score() {
  tasks.workers(
    max_tasks: 1,
    () => ticked.wait_for_item(take_unposted),
    standing => as_cleanup(() => post(standing)),
  )
}

// These are all posted at once, so that the store can save them in one write.
fn post_last_laps() {
  var waiting = List<Standing>()
  while take_unposted() is some(standing) { waiting.push(standing) }

  _ = tasks.map(waiting, standing => post(standing))
}

fn take_unposted() -> Standing? { shared_state.change(Pond, (race, _) => race.take_unposted()) }

fn post(standing: Standing) {
  claim before board.Board.post(_, name, lap) { name == standing.name and lap == standing.lap }

  // A lap is announced only once the board has it on disk, as a new best.
  claim before race.Race.tell_everyone {
    saved_state.Database<board.Board>.change<Bool> returned true and board.Board.post returned true
  }

  Standing { name, lap } = standing
  is_best = database.change(rules.no_caller(), (board, _) => board.post(name, lap)) catch e {
    Log.line("can't post a lap: {e}")
    notice = if e.had_no_effect() {
      "your lap couldn't be posted"
    } else {
      "your lap may not have been posted"
    }

    return shared_state.change(Pond, (race, _) => race.tell(name, notice))
  }

  shared_state.change(Pond, (race, _) => {
    if is_best {
      race.tell_everyone("{name} posted {wording.lap(lap)}")
    } else {
      race.tell(name, "that doesn't beat your posted laps")
    }
  })
}
