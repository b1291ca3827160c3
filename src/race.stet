// The state that all connections share. A change runs on a draft, so if it's refused or panics, the
// race stays as it was.
import shared_state { Queue, SharedState, Table, Visitor }
import ./boat { Boat, Order }
import ./board { Standing }
import ./film { Film }
import ./names { Name }
import ./refusal { Refusal }
import ./wording

pub const ticks_per_second = 5

const max_outbox_size = 64 << 10

pub shared port Pond = SharedState<Race>

// The notices that a racer has yet to be sent. One who lets it overflow is disconnected.
pub data Outbox { text: Text = "", has_overflowed: Bool = false }

data Racer { boat: Boat = Boat(), outbox: Outbox = Outbox {} }

pub type Race {
  pub readonly tick: Size = 0,
  pub readonly film: Film = Film(),
  racers: Table<Name, Racer> = Table(),
  // A lap waits here, so that a slow disk can't hold up a tick.
  unposted: Queue<Standing> = Queue(),
}
  // Only a tick changes the clock or the film, whoever comes, goes or gives an order.
  claim every pub method except [advance] { @tick == old @tick and identical(@film, old @film) }

  // Nothing else touches a boat. Each of these four says what it does to every boat.
  claim every pub method except [join, leave, give_order, advance] {
    every name: Name { @has_same_boat_as(old self, name) }
  }

  // Only a tick sends laps to the board, and they stay in line even if their racers leave.
  claim every pub method except [advance, take_unposted] { identical(@unposted, old @unposted) }

// This is also true if the racer is in neither race.
spec fn Race.has_same_boat_as(self, earlier: Race, name: Name) -> Bool {
  identical(@racers.get(name)?.boat, earlier.racers.get(name)?.boat)
}

fn Race.visit_tables(edit self, edit visitor: Visitor) {
  @racers.visit(edit visitor)
  @unposted.visit(edit visitor)
}

pub fn new() -> SharedState<Race> { shared_state.new(Race {}, Race.visit_tables) }

pub fn Race.join(edit self, name: Name) {
  // Nobody can take over the boat of a racer who is here.
  claim fails == (old @racers).has(name)
  claim if fails {
    @has_same_boat_as(old self, name)
  } else {
    identical(@racers.get(name)?.boat, Boat())
  }

  claim every other: Name { other == name or @has_same_boat_as(old self, other) }

  if @racers.has(name) { fail Refusal.name_taken }
  @racers.put(name, Racer {})
}

pub fn Race.leave(edit self, name: Name) {
  claim not @racers.has(name)
  claim every other: Name { other == name or @has_same_boat_as(old self, other) }

  @racers.remove(name)
}

pub fn Race.names(self) -> List<Name> { @racers.keys() }

pub fn Race.boat(self, name: Name) -> Boat { @racers.at(name).boat }

pub fn Race.give_order(edit self, name: Name, order: Order) {
  // An order changes no boat but its racer's.
  claim every other: Name { other == name or @has_same_boat_as(old self, other) }

  // Nor does it move that one on the water, or change its lap.
  claim if (old @racers).get(name) is some(racer)
      and racer.boat.voyage is not none
      and order is not :lift {
    @racers.get(name) is some(now) and identical(now.boat.voyage, racer.boat.voyage)
  }

  @racers.at_to_edit(name).boat.obey(order)
}

pub fn Race.advance(edit self) {
  @tick += 1
  for name in @racers.keys() {
    event = @racers.at_to_edit(name).boat.advance(edit @film) else continue
    @tell(name, wording.event(event))
    if event is :finished(lap) { @unposted.push_back(Standing { name, lap }) }
  }

  @film.advance(@tick)
}

pub fn Race.take_unposted(edit self) -> Standing? { @unposted.pop_front() }

// ## Notices

// Does nothing if the racer has left.
pub fn Race.tell(edit self, name: Name, notice: Str) {
  edit racer = @racers.get_to_edit(name) else return
  if racer.outbox.text.size >= max_outbox_size {
    racer.outbox.has_overflowed = true
  } else {
    racer.outbox.text.add("* {notice}\n")
  }
}

pub fn Race.tell_everyone(edit self, notice: Str) {
  for name in @racers.keys() { @tell(name, notice) }
}

pub fn Race.has_notices(self, name: Name) -> Bool { not @racers.at(name).outbox.text.is_empty() }

pub fn Race.take_outbox(edit self, name: Name) -> Outbox {
  replace(edit @racers.at_to_edit(name).outbox, Outbox {})
}

test "an outbox that's never emptied stops growing" {
  var race = Race {}
  race.join("ann")
  for _ in 0..1_000 { race.tell("ann", "x".repeat(125)) }

  outbox = race.take_outbox("ann")
  expect outbox.has_overflowed and outbox.text.size == 65_536
}
