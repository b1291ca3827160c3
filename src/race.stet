// The state that all connections share. A change runs on a draft, so if it's refused or panics, the
// race stays as it was.
import shared_state { SharedState, Table, Visitor }
import ./boat { Boat, Order }
import ./film { Film }
import ./names { Name }
import ./refusal { Refusal }

pub const ticks_per_second = 5

pub shared port Pond = SharedState<Race>

data Racer { boat: Boat = Boat() }

pub type Race {
  pub readonly tick: Size = 0,
  pub readonly film: Film = Film(),
  racers: Table<Name, Racer> = Table(),
}

fn Race.visit_tables(edit self, edit visitor: Visitor) { @racers.visit(edit visitor) }

pub fn new() -> SharedState<Race> { shared_state.new(Race {}, Race.visit_tables) }

pub fn Race.join(edit self, name: Name) {
  // Nobody can take over the boat of a racer who is here.
  claim fails == (old @racers).has(name)

  if @racers.has(name) { fail Refusal.name_taken }
  @racers.put(name, Racer {})
}

pub fn Race.leave(edit self, name: Name) { @racers.remove(name) }

pub fn Race.boat(self, name: Name) -> Boat { @racers.at(name).boat }

pub fn Race.give_order(edit self, name: Name, order: Order) {
  // No command can put soap on the water at once, or take any off it.
  claim identical(@film, old @film)

  @racers.at_to_edit(name).boat.obey(order)
}

pub fn Race.advance(edit self) {
  @tick += 1
  for name in @racers.keys() { @racers.at_to_edit(name).boat.advance(edit @film) }
  @film.advance(@tick)
}
