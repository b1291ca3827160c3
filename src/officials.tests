import server/scenarios { run_command, set_disk_fault, start_command, stored_rows, wait }
import ./fake_main { fake_main }
import ./laps { Lap }
import ./names { Name }
import ./race { queue_lap }
import ./race_helpers { take_news }

// Posts a lap which the board has already, and prints its racer's news.
pub fn post_again(may_have_been_saved: Bool) {
  queued = QueuedLap { name: "ann", lap: Lap { ticks: 400, soap: 50 } }
  expect post(Posting { queued }) is none
  shared_state.change(Pond, (race, _) => race.join("ann")) catch _ {}
  expect post(Posting { queued, has_failed: true, may_have_been_saved }) is none
  Console.print(shared_state.change(Pond, (race, _) => race.take_outbox("ann")).text)
}

test "a lap that a doubtful try did save is announced by the next, but a mere tie isn't"
    with scenarios {
  (may_have_been_saved, news) =
    each((true, "* ann posted 80.0s with 50 soap"), (false, "* that doesn't beat your posted laps"))
  scenarios.run(() => fake_main(:post_again(may_have_been_saved)), autostart: false, () => {
    expect run_command("").stdout.trim() == news
  })
}

type LapCount = Int where 0 <= it <= 500
type Milliseconds = Int where 0 <= it <= 1_000

// Begins with laps in line, and stops the officials as the listener does at a shutdown.
pub fn officiate(waiting: [QueuedLap], open_for: Duration) {
  shared_state.change(Pond, (race, _) => {
    for queued in waiting { queue_lap(edit race, queued) }
  })

  tasks.cancel_when(run, () => { _ = tasks.sleep(open_for) })
}

test "however many laps are in line, and whenever the pond closes, each is saved" (
  count: LapCount,
  sync_ms: Milliseconds,
  open_ms: Milliseconds,
) with scenarios {
  waiting = List.filled_by(count, i => QueuedLap { name: "r{i}", lap: Lap { ticks: 400, soap: i } })
  open_for = Duration.from_ms(open_ms)
  scenarios.run(() => fake_main(:officiate(waiting, open_for)), autostart: false, () => {
    set_disk_fault(:slow(Duration.from_ms(sync_ms)))
    expect run_command("").exit_code == 0
    expect stored_rows("bests").map(row => row.key).sorted()
      == waiting.map(queued => Text(queued.name)).sorted()
  })
}

pub type Seconds = Int where 0 <= it <= 20
type Gaps = List<Seconds> where it.size <= 6
type Outage = full | failing | passing
type Outages = List<(Outage, Seconds)> where it.size <= 6

// r0, r1 and so on each finish a lap, that many seconds after the one before. This prints the news
// that they and an onlooker have had after three minutes.
fn finish_in_turn(gaps: [Seconds]) {
  names = List.filled_by(gaps.size, i => Name("r{i}")) + ["onlooker"]
  for name in names {
    shared_state.change(Pond, (race, _) => race.join(name)) catch _ {}
  }

  for i, gap in gaps {
    _ = tasks.sleep(1s * gap)
    queued = QueuedLap { name: names[i], lap: Lap { ticks: 400, soap: i + 1 } }
    shared_state.change(Pond, (race, _) => queue_lap(edit race, queued))
  }

  _ = tasks.sleep(3m - 1s * gaps.sum())
  for name in names {
    for line in shared_state.change(Pond, (race, _) => take_news(edit race, name)) {
      Console.print("{name} {line}")
    }
  }
}

pub fn officiate_finishes(gaps: [Seconds]) { tasks.cancel_when(run, () => finish_in_turn(gaps)) }

test "however the disk comes and goes, each lap is saved within ten seconds of its return, and announced once" (
  gaps: Gaps,
  outages: Outages,
) with scenarios {
  scenarios.run(() => fake_main(:officiate_finishes(gaps)), autostart: false, () => {
    server = start_command("")
    wait(100ms)
    for (outage, seconds) in outages {
      set_disk_fault(
        match outage {
          :full => :full
          :failing => :error
          :passing => :ok
        },
        optional: true,
      )
      wait(1s * seconds)
    }

    set_disk_fault(:ok)
    wait(1s * max(gaps.sum() - outages.sum(pair => pair.1), 0) + 10s)
    expect stored_rows("bests").size == gaps.size

    expect server.wait_for_exit(3m) == 0
    news = server.stdout()
    for i in 0..gaps.size {
      expect news.count("onlooker * r{i} posted 80.0s with {i + 1} soap") == 1
      expect news.count("r{i} * your lap isn't saved yet") <= 1
    }

    expect not news.contains("onlooker * your") and not news.contains("doesn't beat")
  })
}
