// The posted laps, which are saved on disk.
import server/saved_state
import server/store
import ./laps { Lap }
import ./names { Name }

pub type Ranking = time | soap

// Lower is better, and a tie in one measure is settled by the other.
fn Ranking.score(self, lap: Lap) -> (Int, Int) {
  match self {
    :time => (lap.ticks, lap.soap)
    :soap => (lap.soap, lap.ticks)
  }
}

fn Ranking.better(self, held: Lap, new: Lap) -> Lap {
  if @score(new) < @score(held) { new } else { held }
}

// The laps that are kept for one name.
data Bests { fastest: Lap, thriftiest: Lap }

fn Bests.including(self, lap: Lap) -> Bests {
  claim result.fastest.ticks == min(@fastest.ticks, lap.ticks)
  claim result.thriftiest.soap == min(@thriftiest.soap, lap.soap)

  // One lap's time is never shown with another's soap.
  claim result.fastest == lap or result.fastest == @fastest
  claim result.thriftiest == lap or result.thriftiest == @thriftiest

  Bests {
    fastest: Ranking.time.better(@fastest, lap),
    thriftiest: Ranking.soap.better(@thriftiest, lap),
  }
}

// The rule for replacing posted laps. It's written without `Ranking.score`, which it checks.
fn Bests.is_as_good_as(self, held: Bests) -> Bool {
  (@fastest.ticks, @fastest.soap) <= (held.fastest.ticks, held.fastest.soap)
    and (@thriftiest.soap, @thriftiest.ticks) <= (held.thriftiest.soap, held.thriftiest.ticks)
}

fn Bests.lap(self, ranking: Ranking) -> Lap {
  match ranking {
    :time => @fastest
    :soap => @thriftiest
  }
}

// Each row is listed under each ranking's name, by its score there.
data Indexes { score: store.Index<(Text, Int, Int)> }

Indexes is store.Indexes<Name, Bests> {
  fn add_keys(edit self, _name: Name, bests: Bests) {
    for ranking in Ranking.all {
      (first, second) = ranking.score(bests.lap(ranking))
      @score.add((ranking.name, first, second))
    }
  }
}

pub type Board { bests: store.Table<Name, Bests, store.InMemory, Indexes> = store.Table() }

pub Board is store.Tables

pub const database = saved_state.Database<Board>.new()

pub fn Board.new() -> Board { Board {} }

pub Board is saved_state.Stored {
  fn rules(before: Board, after: Board, edit tx: saved_state.Tx) {
    only_improves = after.bests.all_changes(before.bests, (_, earlier, later) => {
      held = earlier else return true
      later is some(new) and new.is_as_good_as(held)
    })

    is_kept =
      tx.keeps_rule("a posted lap is never removed, or replaced by a worse one", only_improves)
    proved require is_kept
  }
}

// Returns whether the lap is the name's new best, in either ranking.
pub fn Board.post(edit self, name: Name, lap: Lap) -> Bool {
  // The name then has this lap or a better one in each ranking, and nothing worse than it had.
  claim @bests.row(name) is some(now) and now.is_as_good_as(Bests { fastest: lap, thriftiest: lap })
  claim if (old @bests).row(name) is some(earlier) {
    @bests.row(name) is some(now) and now.is_as_good_as(earlier)
  }

  // No lap is made up.
  claim @bests.row(name) is some(now)
    and (now.fastest == lap or now.fastest == (old @bests).row(name)?.fastest)
    and (now.thriftiest == lap or now.thriftiest == (old @bests).row(name)?.thriftiest)

  claim every other: Name {
    other == name or @bests.row(other) == (old @bests).row(other)
  }

  claim result == (@bests.row(name) != (old @bests).row(name))

  held = @bests.get(name)
  bests = held?.including(lap) else Bests { fastest: lap, thriftiest: lap }
  if held == bests { return false }
  @bests.put(name, bests)
  true
}

// Whether this very lap is the name's best, in either ranking.
pub fn Board.shows(self, name: Name, lap: Lap) -> Bool {
  @bests.get(name) is some(held) and (held.fastest == lap or held.thriftiest == lap)
}

// One line of the standings, which is a name's best posted lap.
pub data Standing { name: Name, lap: Lap }

pub fn Board.leaders(self, ranking: Ranking, count: Size) -> List<Standing> {
  rows = @bests.all_by(it => it.score).under(ranking.name).limit(count).to_list()
  rows.map(((name, bests)) => Standing { name, lap: bests.lap(ranking) })
}

pub fn Board.best_of(self, name: Name, ranking: Ranking) -> Lap? { @bests.get(name)?.lap(ranking) }
