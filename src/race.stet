// The state that all connections share. A change runs on a draft, so if it's refused or panics, the
// race stays as it was.
part marshal, tick

import shared_state { Queue, SharedState, Table, Visitor }
import ./boat { Boat, Order }
import ./course { Lane }
import ./entries { Entries, Entry }
import ./film { Film }
import ./geometry { Point, cell_size }
import ./heat { Heat }
import ./heat_start
import ./hull
import ./laps { Lap, QueuedLap }
import ./names { Name }
import ./nearby_soap { Spill }
import ./refusal { Refusal }
import ./spots { clearance }
import ./wording

pub const ticks_per_second = 5
pub const max_racers = 500

const max_outbox_size = 64 << 10

pub shared port Pond = SharedState<Race>

// The notices that a racer has yet to be sent. One who lets it overflow is disconnected.
pub data Outbox { text: Text = "", has_overflowed: Bool = false }

data Racer { boat: Boat = Boat(), outbox: Outbox = Outbox {} }

pub type Race {
  pub readonly tick: Size = 0,
  pub readonly film: Film = Film(),
  racers: Table<Name, Racer> = Table(),
  // A lap waits here, so that a slow disk can't hold up a tick.
  unposted: Queue<QueuedLap> = Queue(),
  pub readonly entries: Entries = Entries(),
  pub readonly countdown: Size? = none,  // The ticks that are left until the next heat.
  pub readonly heat: Heat? = none,       // The one that's running, or else the last.
}
  // Only a tick changes the clock or the film, whoever comes, goes or gives an order.
  claim every pub method except [advance] { @tick == old @tick and identical(@film, old @film) }

  // Nothing else touches a boat. Each of these four says what it does to every boat.
  claim every pub method except [join, leave, give_order, advance] {
    every name: Name { @has_same_boat_as(old self, name) }
  }

  // Only a tick sends laps to the board, and they stay in line even if their racers leave.
  claim every pub method except [advance, take_unposted] { identical(@unposted, old @unposted) }

  // A racer is in the next heat only if they've entered it, and haven't left the pond since.
  claim every pub method except [enter] {
    every entry in @entries.by_lane { (old @entries).by_lane.has(entry) }
  }

  // This is true of a new pond, which has no heat and no entries, so it's always true.
  claim every pub method {
    if (old self).is_in_step() { @is_in_step() }
  }

  // Only a tick starts a heat or earns a place in it. Of these others, two can retire their racer.
  claim every pub method except [advance, give_order, leave] { identical(@heat, old @heat) }

// This is also true if the racer is in neither race.
spec fn Race.has_same_boat_as(self, earlier: Race, name: Name) -> Bool {
  identical(@racers.get(name)?.boat, earlier.racers.get(name)?.boat)
}

fn Race.visit_tables(edit self, edit visitor: Visitor) {
  @racers.visit(edit visitor)
  @unposted.visit(edit visitor)
}

pub fn new() -> SharedState<Race> { shared_state.new(Race {}, Race.visit_tables) }

pub fn Race.join(edit self, name: Name) {
  // Nobody can take over the boat of a racer who is here.
  claim fails == (old @racers).has(name)
  claim if fails {
    @has_same_boat_as(old self, name)
  } else {
    identical(@racers.get(name)?.boat, Boat())
  }

  // A new boat is ashore and empty.
  claim if succeeds {
    @soap_aboard(name) == 0 and @racers.get(name)?.boat.voyage is none
  }

  claim every other: Name { other == name or @has_same_boat_as(old self, other) }

  if @racers.has(name) { fail Refusal.name_taken }
  @racers.put(name, Racer {})
}

pub fn Race.leave(edit self, name: Name) {
  claim not @racers.has(name) and not @entries.has(name)
  claim @has_only_retired(name, old self)
  claim every other: Name { other == name or @has_same_boat_as(old self, other) }

  @racers.remove(name)
  @entries.remove(name)
  @retire(name)
  if edit @heat is some(latest) { latest.mark_as_left(name) }
}

pub fn Race.names(self) -> List<Name> {
  claim every name: Name { result.has(name) == @racers.has(name) }
  claim every at in 0..result.size {
    every other in 0..at { result[other] != result[at] }
  }

  @racers.keys()
}

pub fn Race.boat(self, name: Name) -> Boat { @racers.at(name).boat }

pub fn Race.give_order(edit self, name: Name, order: Order) {
  // An order changes no boat but its racer's.
  claim every other: Name { other == name or @has_same_boat_as(old self, other) }

  // Nor does it change that one's lap, or move it on the water unless it's a tow.
  claim if (old @racers).get(name)?.boat.voyage is some(before) and order is not :lift {
    @racers.get(name)?.boat.voyage is some(after)
      and identical(after.progress, before.progress)
      and (order is :tow or identical(after, before))
  }

  // A boat never starts on another's spot, where the same soap would move them both.
  claim if (old self).position_of(name) is none or (succeeds and order is :tow) {
    @position_of(name) is none or @is_clear_of_others(name)
  }

  // It starts in the lane that was named, if one was.
  claim if succeeds and order is :launch(some(lane)) {
    @position_of(name) is some(start) and course.lane_of(start) == lane
  }

  // Any boat that has crossed the start line can be towed, which stops it in its last gate. It's in
  // the middle unless another boat is less than a cell from there.
  claim if order is :tow {
    succeeds == ((old @racers).get(name)?.boat.voyage?.progress.has_started() == true)
  }

  claim if succeeds and order is :tow {
    @racers.get(name)?.boat.voyage is some(towed)
      and towed.is_at_rest_in_last_gate()
      and (towed.gate_behind().has_middle(towed.motion.position)
        or (old self).has_other_boat_near(towed.gate_behind().middle(), name))
  }

  // Soap comes aboard only by loading, and is thrown away only with the hull.
  claim order is :load or @soap_aboard(name) <= old @soap_aboard(name)
  claim order is :fold or @soap_aboard(name) >= old @soap_aboard(name)
  claim if succeeds and order is :load { @soap_aboard(name) == hull.capacity }

  // A lift retires its racer from a heat, and no other order has any effect on one.
  claim if succeeds and order is :lift {
    @has_only_retired(name, old self)
  } else {
    identical(@heat, old @heat)
  }

  afloat = if order is :launch(_) | :tow { @positions(except: name) } else { [] }
  @racers.at_to_edit(name).boat.obey(order, afloat)
  if order is :lift { @retire(name) }
  proof same_names_are_as_many(self, old self)
}

// The centers of the boats that are afloat, apart from that racer's.
fn Race.positions(self, except: Name? = none) -> List<Point> {
  claim result.size <= @names().size
  claim every name: Name {
    if name != except and @position_of(name) is some(position) { result.has(position) }
  }

  claim every position in result {
    any name in @names() { name != except and @position_of(name) == position }
  }

  var afloat = List<Point>()
  names = @names()
  for done, name in names {
    invariant every each in names[..done] {
      if each != except and @position_of(each) is some(position) { afloat.has(position) }
    }

    if name != except and @racers.at(name).boat.position() is some(position) {
      afloat.push(position)
    }
  }

  afloat
}

spec fn Race.soap_aboard(self, name: Name) -> Int { @racers.get(name)?.boat.hull.aboard() else 0 }

spec fn Race.position_of(self, name: Name) -> Point? {
  @racers.get(name)?.boat.voyage?.motion.position
}

spec fn Race.is_clear_of_others(self, name: Name) -> Bool {
  @names().size > max_racers
    or (@position_of(name) is some(start) and every other: Name {
      if other != name and @position_of(other) is some(theirs) {
        start.is_apart_from(theirs, clearance)
      }
    })
}

spec fn Race.has_other_boat_near(self, point: Point, name: Name) -> Bool {
  any other in @names() {
    other != name
      and @position_of(other) is some(theirs)
      and not point.is_apart_from(theirs, cell_size)
  }
}

// ## Laps on their way to the board

fn Race.send_to_board(edit self, queued: QueuedLap) {
  // It goes to the back of the line, and the laps that are waiting keep their places.
  claim @unposted.get((old @unposted).size()) == queued
  claim every at in 0..(old @unposted).size() { @unposted.get(at) == (old @unposted).get(at) }

  @unposted.push_back(queued)
}

pub fn Race.has_unposted(self) -> Bool { not @unposted.is_empty() }

pub fn Race.take_unposted(edit self) -> QueuedLap? {
  claim result == (old @unposted).first()

  @unposted.pop_front()
}

// ## Notices

// Does nothing if the racer has left.
pub fn Race.tell(edit self, name: Name, notice: Str) {
  edit racer = @racers.get_to_edit(name) else return
  if racer.outbox.text.size >= max_outbox_size {
    racer.outbox.has_overflowed = true
  } else {
    racer.outbox.text.add("* {notice}\n")
  }
}

pub fn Race.tell_everyone(edit self, notice: Str) {
  for name in @racers.keys() { @tell(name, notice) }
}

pub fn Race.has_notices(self, name: Name) -> Bool { not @racers.at(name).outbox.text.is_empty() }

pub fn Race.take_outbox(edit self, name: Name) -> Outbox {
  replace(edit @racers.at_to_edit(name).outbox, Outbox {})
}

test "an outbox that's never emptied stops growing" {
  var race = Race {}
  race.join("ann")
  for _ in 0..1_000 { race.tell("ann", "x".repeat(125)) }

  outbox = race.take_outbox("ann")
  expect outbox.has_overflowed and outbox.text.size == 65_536
}

test "news for a racer who has left isn't kept for the next to take the name" {
  var race = Race {}
  race.join("ann")
  race.leave("ann")
  race.tell("ann", "that doesn't beat your posted laps")
  race.join("ann")
  expect not race.has_notices("ann")
}
