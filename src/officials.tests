import server/scenarios { run_command }
import ./laps { Lap }

// A main that posts a lap which the board has already, and prints its racer's news.
fn post_again(may_be_saved: Bool) -> u8 {
  standing = Standing { name: "ann", lap: Lap { ticks: 400, soap: 50 } }
  with saved_state.Store = database.open_in("data", saved_state.Options {}), Pond = race.new() {
    database.upkeep().run(() => {
      expect post(Posting { standing }) is none
      shared_state.change(Pond, (race, _) => race.join("ann")) catch _ {}
      expect post(Posting { standing, has_failed: true, may_be_saved }) is none
      Console.print(shared_state.change(Pond, (race, _) => race.take_outbox("ann")).text)
    })
  } catch _ {
    return 1
  }

  0
}

test "a lap that a doubtful try did save is announced by the next, but a mere tie isn't"
    with scenarios {
  (may_be_saved, news) =
    each((true, "* ann posted 80.0s with 50 soap"), (false, "* that doesn't beat your posted laps"))
  scenarios.run(() => post_again(may_be_saved), autostart: false, () => {
    expect run_command("").stdout.trim() == news
  })
}
