// The posted laps, which are saved on disk.
import server/saved_state
import server/store
import ./laps { Lap }
import ./names { Name }

pub type Ranking = time | soap

// Lower is better, and a tie in one measure is settled by the other.
fn Ranking.score(self, lap: Lap) -> (Int, Int) {
  match self {
    :time => (lap.ticks, lap.soap)
    :soap => (lap.soap, lap.ticks)
  }
}

fn Ranking.better(self, held: Lap, new: Lap) -> Lap {
  if @score(new) < @score(held) { new } else { held }
}

// The laps that are kept for one name.
data Bests { fastest: Lap, thriftiest: Lap }

fn Bests.including(self, lap: Lap) -> Bests {
  claim result.fastest.ticks == min(@fastest.ticks, lap.ticks)
  claim result.thriftiest.soap == min(@thriftiest.soap, lap.soap)

  // One lap's time is never shown with another's soap.
  claim result.fastest == lap or result.fastest == @fastest
  claim result.thriftiest == lap or result.thriftiest == @thriftiest

  Bests {
    fastest: Ranking.time.better(@fastest, lap),
    thriftiest: Ranking.soap.better(@thriftiest, lap),
  }
}

fn Bests.lap(self, ranking: Ranking) -> Lap {
  match ranking {
    :time => @fastest
    :soap => @thriftiest
  }
}

// Each row is listed under each ranking's name, by its score there.
data Indexes { score: store.Index<(Text, Int, Int)> }

Indexes is store.Indexes<Name, Bests> {
  fn add_keys(edit self, _name: Name, bests: Bests) {
    for ranking in Ranking.all {
      (first, second) = ranking.score(bests.lap(ranking))
      @score.add((ranking.name, first, second))
    }
  }
}

pub type Board { bests: store.Table<Name, Bests, store.InMemory, Indexes> = store.Table() }

pub Board is store.Tables

pub const database = saved_state.Database<Board>.new()

pub fn Board.new() -> Board { Board {} }

pub Board is saved_state.Stored {
  fn rules(before: Board, after: Board, edit tx: saved_state.Tx) {
    only_improves = after.bests.all_changes(before.bests, (_, earlier, later) => {
      held = earlier else return true
      later is some(new)
        and new.fastest.ticks <= held.fastest.ticks
        and new.thriftiest.soap <= held.thriftiest.soap
    })

    tx.guard_rule("a posted lap is never removed, or replaced by a worse one", only_improves)
  }
}

// Returns whether the lap is the name's new best, in either ranking.
pub fn Board.post(edit self, name: Name, lap: Lap) -> Bool {
  held = @bests.get(name)
  bests = held?.including(lap) else Bests { fastest: lap, thriftiest: lap }
  if held == bests { return false }
  @bests.put(name, bests)
  true
}

pub data Standing { name: Name, lap: Lap }

pub fn Board.leaders(self, ranking: Ranking, count: Size) -> List<Standing> {
  rows = @bests.all_by(it => it.score).under(ranking.name).limit(count).to_list()
  rows.map(((name, bests)) => Standing { name, lap: bests.lap(ranking) })
}

pub fn Board.best_of(self, name: Name, ranking: Ranking) -> Lap? { @bests.get(name)?.lap(ranking) }
