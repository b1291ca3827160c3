// A main for scenarios that need the real store and pond, but with other work going on.
import server/saved_state
import ./board { database }
import ./laps { QueuedLap }
import ./main { serve_with_news }
import ./officials { Seconds, officiate, officiate_finishes, post_again }
import ./race { Pond }

// Each case calls the test helper of that name. A closure wouldn't do, since it would get the
// ports of the test that wrote it, and not these.
pub type Work =
  | officiate(List<QueuedLap>, Duration)
  | officiate_finishes(List<Seconds>)
  | post_again(Bool)
  | serve_with_news(Int)

pub fn fake_main(work: Work) -> u8 {
  with saved_state.Store = database.open_in("data", saved_state.Options {}), Pond = race.new() {
    database.upkeep().run(() => match work {
      :officiate(waiting, open_for) => officiate(waiting, open_for)
      :officiate_finishes(gaps) => officiate_finishes(gaps)
      :post_again(may_have_been_saved) => post_again(may_have_been_saved)
      :serve_with_news(count) => serve_with_news(count)
    })
  } catch _ {
    return 1
  }

  0
}
