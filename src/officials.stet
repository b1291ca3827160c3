// The background work that keeps the race going.
import shared_state
import tasks
import server/rules
import server/saved_state
import ./board { database }
import ./laps { QueuedLap }
import ./race { Pond, ticks_per_second }
import ./wording

const tick_length = 1s / ticks_per_second
const retry_interval = 2s

// Everything that waits for the race to move on is woken by this.
pub const ticked = tasks.Notify.new()

// A shutdown cancels this. The race stops at once, but finished laps get five seconds to be saved.
pub fn run() {
  (_, unsaved) = tasks.all(keep_time, keep_score)
  for Posting { queued, .. } in as_cleanup(() => post_all(unsaved)) {
    Log.line("closing with a lap unsaved: {queued.name}, {wording.lap(queued.lap)}")
  }
}

// If the machine stalls, the race pauses with it, and doesn't rush to catch up.
fn keep_time() {
  var due = Clock.monotonic() + tick_length
  while tasks.sleep(due - Clock.monotonic()) is :woke {
    tasks.isolated(() => shared_state.change(Pond, (race, _) => race.advance())) catch why {
      Log.line("a tick failed: {why}")
    }

    ticked.wake_all()
    due = max(due + tick_length, Clock.monotonic() + tick_length / 2)
  }
}

// A lap on its way to the board, and what has come of any tries to save it.
data Posting {
  queued: QueuedLap,
  has_failed: Bool = false,
  may_have_been_saved: Bool = false,  // A try that failed might have reached the disk all the same.
}

// Returns the laps that are still unsaved when it's canceled.
fn keep_score() -> List<Posting> {
  var unsaved = List<Posting>()
  while not tasks.is_canceled() {
    next_try = Clock.monotonic() + retry_interval
    unsaved = as_cleanup(() => post_all(unsaved))
    _ = ticked.wait_until(next_try - Clock.monotonic(), has_unposted)
  }

  unsaved
}

fn has_unposted() -> Bool { shared_state.read(Pond, race => race.has_unposted()) }

// Posts those laps and all that are in line, and returns the ones to try again. They're posted at
// once, so that the store can save them in one write.
fn post_all(unsaved: [Posting]) -> List<Posting> {
  var waiting = copy unsaved
  while take_unposted() is some(queued) { waiting.push(Posting { queued }) }

  outcomes = tasks.map(waiting, posting => {
    tasks.isolated(() => post(posting)) catch why {
      Log.line("posting a lap failed: {why}")
      some(posting)
    }
  })

  outcomes.filter_map(outcome => outcome)
}

fn take_unposted() -> QueuedLap? { shared_state.change(Pond, (race, _) => race.take_unposted()) }

// Returns none once the lap needs no more tries.
fn post(posting: Posting) -> Posting? {
  claim before board.Board.post(_, name, lap) {
    name == posting.queued.name and lap == posting.queued.lap
  }

  // A lap is announced only once the board has it on disk, as a new best. If an earlier try may
  // have saved it, then it's enough that the board shows it.
  claim before race.Race.tell_everyone {
    saved_state.Database<board.Board>.change<Bool> returned true
      and (board.Board.post returned true
        or (posting.may_have_been_saved and board.Board.shows returned true))
  }

  // It's kept for another try just if it wasn't saved, and then it isn't announced.
  claim (result is none) == (saved_state.Database<board.Board>.change<Bool> returned _)
  claim if result is some(again) {
    again.queued == posting.queued and again.has_failed and race.Race.tell_everyone never called
  }

  QueuedLap { name, lap } = posting.queued
  is_best = database.change(rules.no_caller(), (board, _) => {
    board.post(name, lap) or (posting.may_have_been_saved and board.shows(name, lap))
  }) catch e {
    if not posting.has_failed {
      Log.line("can't post a lap: {e}")
      shared_state.change(Pond, (race, _) => race.tell(name, wording.lap_not_saved))
    }

    may_have_been_saved = posting.may_have_been_saved or not e.had_no_effect()
    return Posting { ..posting, has_failed: true, may_have_been_saved }
  }

  shared_state.change(Pond, (race, _) => {
    if is_best {
      race.tell_everyone(wording.lap_posted(name, lap))
    } else {
      race.tell(name, wording.lap_no_better)
    }
  })

  none
}
