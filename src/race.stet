// The state that all connections share. A change runs on a draft, so if it's refused or panics, the
// race stays as it was.
import shared_state { SharedState, Table, Visitor }
import ./names { Name }
import ./refusal { Refusal }

pub shared port Pond = SharedState<Race>

data Racer {}

pub type Race { racers: Table<Name, Racer> = Table() }

fn Race.visit_tables(edit self, edit visitor: Visitor) { @racers.visit(edit visitor) }

pub fn new() -> SharedState<Race> { shared_state.new(Race {}, Race.visit_tables) }

pub fn Race.join(edit self, name: Name) {
  // Nobody can take over the boat of a racer who is here.
  claim fails == (old @racers).has(name)

  if @racers.has(name) { fail Refusal.name_taken }
  @racers.put(name, Racer {})
}

pub fn Race.leave(edit self, name: Name) { @racers.remove(name) }
