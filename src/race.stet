// The state that all connections share. A change runs on a draft, so if it's refused or panics, the
// race stays as it was.
part marshal

import shared_state { Queue, SharedState, Table, Visitor }
import ./boat { Boat, Order }
import ./board { Standing }
import ./course { Lane }
import ./entries { Entries, Entry }
import ./film { Film }
import ./geometry { Point, cell_size }
import ./heat { Heat }
import ./hull
import ./laps { Lap }
import ./launching
import ./names { Name }
import ./nearby_soap { Spill }
import ./refusal { Refusal }
import ./wording

pub const ticks_per_second = 5
pub const max_racers = 500

const max_outbox_size = 64 << 10

pub shared port Pond = SharedState<Race>

// The notices that a racer has yet to be sent. One who lets it overflow is disconnected.
pub data Outbox { text: Text = "", has_overflowed: Bool = false }

data Racer { boat: Boat = Boat(), outbox: Outbox = Outbox {} }

pub type Race {
  pub readonly tick: Size = 0,
  pub readonly film: Film = Film(),
  racers: Table<Name, Racer> = Table(),
  // A lap waits here, so that a slow disk can't hold up a tick.
  unposted: Queue<Standing> = Queue(),
  pub readonly entries: Entries = Entries(),
  pub readonly countdown: Size? = none,  // The ticks that are left until the next heat.
  pub readonly heat: Heat? = none,       // The one that's running, or else the last.
}
  // Only a tick changes the clock or the film, whoever comes, goes or gives an order.
  claim every pub method except [advance] { @tick == old @tick and identical(@film, old @film) }

  // Nothing else touches a boat. Each of these four says what it does to every boat.
  claim every pub method except [join, leave, give_order, advance] {
    every name: Name { @has_same_boat_as(old self, name) }
  }

  // Only a tick sends laps to the board, and they stay in line even if their racers leave.
  claim every pub method except [advance, take_unposted] { identical(@unposted, old @unposted) }

  // A racer is in the next heat only if they've entered it, and haven't left the pond since.
  claim every pub method except [enter] {
    every entry in @entries.by_lane { (old @entries).by_lane.has(entry) }
  }

  // This is true of a new pond, which has no heat and no entries, so it's always true.
  claim every pub method {
    if (old self).is_in_step() { @is_in_step() }
  }

  // Only a tick starts a heat or earns a place in it. Of these others, two can retire their racer.
  claim every pub method except [advance, give_order, leave] { identical(@heat, old @heat) }

// This is also true if the racer is in neither race.
spec fn Race.has_same_boat_as(self, earlier: Race, name: Name) -> Bool {
  identical(@racers.get(name)?.boat, earlier.racers.get(name)?.boat)
}

fn Race.visit_tables(edit self, edit visitor: Visitor) {
  @racers.visit(edit visitor)
  @unposted.visit(edit visitor)
}

pub fn new() -> SharedState<Race> { shared_state.new(Race {}, Race.visit_tables) }

pub fn Race.join(edit self, name: Name) {
  // Nobody can take over the boat of a racer who is here.
  claim fails == (old @racers).has(name)
  claim if fails {
    @has_same_boat_as(old self, name)
  } else {
    identical(@racers.get(name)?.boat, Boat())
  }

  // A new boat is ashore and empty.
  claim if succeeds {
    @soap_aboard(name) == 0 and @racers.get(name)?.boat.voyage is none
  }

  claim every other: Name { other == name or @has_same_boat_as(old self, other) }

  if @racers.has(name) { fail Refusal.name_taken }
  @racers.put(name, Racer {})
}

pub fn Race.leave(edit self, name: Name) {
  claim not @racers.has(name) and not @entries.has(name)
  claim @has_only_retired(name, old self)
  claim every other: Name { other == name or @has_same_boat_as(old self, other) }

  @racers.remove(name)
  @entries.remove(name)
  @leave_heat(name)
}

pub fn Race.names(self) -> List<Name> {
  claim every name: Name { result.has(name) == @racers.has(name) }
  claim every at in 0..result.size {
    every other in 0..at { result[other] != result[at] }
  }

  @racers.keys()
}

pub fn Race.boat(self, name: Name) -> Boat { @racers.at(name).boat }

pub fn Race.give_order(edit self, name: Name, order: Order) {
  // An order changes no boat but its racer's.
  claim every other: Name { other == name or @has_same_boat_as(old self, other) }

  // Nor does it change that one's lap, or move it on the water unless it's a tow.
  claim if (old @racers).get(name)?.boat.voyage is some(before) and order is not :lift {
    @racers.get(name)?.boat.voyage is some(after)
      and identical(after.progress, before.progress)
      and (order is :tow or identical(after, before))
  }

  // A boat never starts on another's spot, where the same soap would move them both.
  claim if (old @names()).size <= max_racers
      and ((old self).position_of(name) is none or (succeeds and order is :tow))
      and @position_of(name) is some(start) {
    every other: Name {
      if other != name and @position_of(other) is some(theirs) {
        start.is_apart_from(theirs, cell_size / 50)
      }
    }
  }

  // It starts in the lane that was named, if one was.
  claim if succeeds and order is :launch(some(lane)) {
    @position_of(name) is some(start) and course.lane_of(start) == lane
  }

  // Any boat that has crossed the start line can be towed, which stops it in its last gate. It's in
  // the middle unless another boat is less than a cell from there.
  claim if order is :tow {
    succeeds == ((old @racers).get(name)?.boat.voyage?.progress.has_started == true)
  }

  claim if succeeds and order is :tow {
    @racers.get(name)?.boat.voyage is some(towed)
      and towed.is_at_rest_in_last_gate()
      and (towed.gate_behind().has_middle(towed.motion.position)
        or (old self).has_other_boat_near(towed.gate_behind().middle(), name))
  }

  // Soap comes aboard only by loading, and is thrown away only with the hull.
  claim order is :load or @soap_aboard(name) <= old @soap_aboard(name)
  claim order is :fold or @soap_aboard(name) >= old @soap_aboard(name)
  claim if succeeds and order is :load { @soap_aboard(name) == hull.capacity }

  // A lift retires its racer from a heat, and no other order has any effect on one.
  claim if succeeds and order is :lift {
    @has_only_retired(name, old self)
  } else {
    identical(@heat, old @heat)
  }

  afloat = if order is :launch(_) | :tow { @positions_except(name) } else { [] }
  @racers.at_to_edit(name).boat.obey(order, afloat)
  if order is :lift { @retire(name) }
}

fn Race.positions(self) -> List<Point> {
  claim result.size <= @names().size
  claim every name: Name {
    if @position_of(name) is some(position) { result.has(position) }
  }

  @names().filter_map(name => @racers.at(name).boat.position())
}

fn Race.positions_except(self, name: Name) -> List<Point> {
  claim result.size <= @names().size
  claim every other: Name {
    if other != name and @position_of(other) is some(position) { result.has(position) }
  }

  claim every position in result {
    any other in @names() { other != name and @position_of(other) == position }
  }

  @names().filter_map(other => if other == name { none } else { @racers.at(other).boat.position() })
}

spec fn Race.position_of(self, name: Name) -> Point? {
  @racers.get(name)?.boat.voyage?.motion.position
}

spec fn Race.has_other_boat_near(self, point: Point, name: Name) -> Bool {
  any other in @names() {
    other != name
      and @position_of(other) is some(theirs)
      and not point.is_apart_from(theirs, cell_size)
  }
}

// ## Ticks

pub fn Race.advance(edit self) {
  claim @tick == old @tick + 1

  // The boats sail first, and just once. Heats leave the film and the laps as that left them.
  claim Race.sail.calls.size == 1
  claim before Race.sail(race) { identical(race, old self) }
  claim every Race.sail(sailed) returned _ {
    identical(@film, sailed.film) and identical(@unposted, sailed.unposted)
  }

  // A heat touches a boat only as it starts, and only if the boat's racer entered it.
  claim every name: Name {
    @has_moved_once_since(old self, name, (old self).soaped_film(), (old self).soap_near(name))
      or (old @countdown == 1 and (old @entries).has(name) and @is_racing(name))
  }

  // In a heat, a gate is earned just by this tick's move, through the gate that's next in order.
  claim if (old self).is_in_step() and old @is_heat_running() {
    @has_followed_moves_since(old self)
  }

  // Otherwise the last heat's places stay, unless a new one starts.
  claim if not old @is_heat_running() and not identical(@heat, old @heat) {
    @has_just_started(old self)
  }

  @sail()
  if @is_heat_running() { @follow_heat() } else { @count_down() }
}

// The part of a tick that happens on the water.
fn Race.sail(edit self) {
  claim @tick == old @tick + 1

  // Each boat is moved once, and all by one film, which already has this tick's soap from them all.
  claim every name: Name {
    @has_moved_once_since(old self, name, (old self).soaped_film(), (old self).soap_near(name))
  }

  // The film gains just the soap that the boats lose. It then has its own tick, and that's all.
  claim @film.released
    == old @film.released
      + (old @names()).sum(name => (old self).soap_aboard(name) - @soap_aboard(name))
  claim before Film.advance(film, tick) {
    identical(film, (old self).soaped_film())
      and film.has_lost_nothing_since(old @film)
      and tick == old @tick + 1
  }

  claim Film.advance.calls.size == 1
  claim every Film.advance(film, _) returned _ { identical(@film, film) }

  // The laps that are put in line for the board are just those that were finished with enough soap
  // of their own, once each, and under their own racers' names.
  claim every Race.send_to_board(_, sent) returned _ {
    @has_earned(sent, old self)
      and @has_enough_own_soap(old self, sent.name, (old self).soap_near(sent.name))
  }

  claim every name: Name {
    if @has_finished_since(old self, name)
        and @has_enough_own_soap(old self, name, (old self).soap_near(name)) {
      any Race.send_to_board(_, sent) returned _ { sent.name == name }
    }
  }

  claim before Race.send_to_board(_, next) {
    every Race.send_to_board(_, sent) returned _ { sent.name != next.name }
  }

  // A boat that let out nothing can only have been carried, so it never reaches the board.
  claim every Race.send_to_board(_, sent) returned _ { sent.lap.soap > 0 }

  nearby_in_tick = @soap_near_each()
  @film = @soaped_film()
  @tick += 1
  names = @names()
  for done, name in names {
    invariant every each: Name {
      if names[..done].has(each) {
        @has_moved_once_since(old self, each, @film, (old self).soap_near(each))
          and @soap_aboard(each) == (old self).soap_aboard(each) - (old self).flow_of(each)
      } else {
        @has_same_boat_as(old self, each)
      }
    }

    invariant every Race.send_to_board(_, sent) returned _ {
      names[..done].has(sent.name)
        and @has_earned(sent, old self)
        and @has_enough_own_soap(old self, sent.name, (old self).soap_near(sent.name))
        and sent.lap.soap > 0
    }

    invariant every each in names[..done] {
      if @has_finished_since(old self, each)
          and @has_enough_own_soap(old self, each, (old self).soap_near(each)) {
        any Race.send_to_board(_, sent) returned _ { sent.name == each }
      }
    }

    prove not names[..done].has(name)
    finished = @advance_boat(name, nearby_in_tick[done])
    prove @has_moved_once_since(old self, name, @film, (old self).soap_near(name))
    if finished is some(lap) { @send_to_board(Standing { name, lap }) }
  }

  prove names[..names.size] == names
  prove every name: Name {
    @has_moved_once_since(old self, name, @film, (old self).soap_near(name))
  }

  proof sum_same(
    names,
    name => (old self).flow_of(name),
    name => (old self).soap_aboard(name) - @soap_aboard(name),
  )
  @film.advance(@tick)
}

// The film once every boat has let out its soap for the next tick. No boat moves before that, so
// it doesn't matter which comes first.
fn Race.soaped_film(self) -> Film {
  claim result.released == @film.released + @names().sum(name => @flow_of(name))
  claim result.has_lost_nothing_since(@film)

  var film = @film
  names = @names()
  for done, name in names {
    invariant film.released == @film.released + names[..done].sum(each => @flow_of(each))

    @racers.at(name).boat.release_soap(edit film)
  }

  film
}

// For each racer in the order of `names`, the soap that others let out nearby on the next tick.
fn Race.soap_near_each(self) -> List<Size> {
  claim result.size == @names().size
  claim every at, name in @names() { result[at] == @soap_near(name) }

  spills = @names().map(name => {
    Spill { name, center: @racers.at(name).boat.position(), units: @racers.at(name).boat.flow() }
  })

  nearby_soap.near_each(spills)
}

// Returns the lap that the boat finishes, if it does and the lap may be posted.
fn Race.advance_boat(edit self, name: Name, nearby_in_tick: Size) -> Lap? {
  claim @has_moved_once_since(old self, name, old @film, nearby_in_tick)
  claim every other: Name { other == name or @has_same_boat_as(old self, other) }
  claim identical(@film, old @film)
  claim @soap_aboard(name) == old @soap_aboard(name) - old @flow_of(name)
  claim (result is not none)
    == (@has_finished_since(old self, name)
      and @has_enough_own_soap(old self, name, nearby_in_tick))
  claim if result is some(lap) {
    @has_earned(Standing { name, lap }, old self) and lap.soap > 0
  }

  event = try @racers.at_to_edit(name).boat.advance(@film, nearby_in_tick)
  @tell(name, wording.event(event))
  :finished(lap, nearby_on_lap) = event else return none
  if nearby_soap.allows_posting(lap, nearby_on_lap) { return lap }
  @tell(name, "that lap isn't posted, since it used too little soap of its own")
  none
}

fn Race.send_to_board(edit self, standing: Standing) {
  // It goes to the back of the line, and the laps that are waiting keep their places.
  claim @unposted.get((old @unposted).size()) == standing
  claim every at in 0..(old @unposted).size() { @unposted.get(at) == (old @unposted).get(at) }

  @unposted.push_back(standing)
}

pub fn Race.has_unposted(self) -> Bool { not @unposted.is_empty() }

pub fn Race.take_unposted(edit self) -> Standing? {
  claim result == (old @unposted).first()

  @unposted.pop_front()
}

// ## The terms of a tick's claims

spec fn Race.has_moved_once_since(
  self,
  earlier: Race,
  name: Name,
  film: Film,
  nearby_in_tick: Int,
) -> Bool {
  before = earlier.racers.get(name) else return not @racers.has(name)
  @racers.get(name) is some(after)
    and after.boat.is_one_tick_after(before.boat, film, nearby_in_tick)
}

spec fn Race.flow_of(self, name: Name) -> Int { @racers.get(name)?.boat.flow() else 0 }

spec fn Race.soap_aboard(self, name: Name) -> Int { @racers.get(name)?.boat.hull.aboard() else 0 }

// What other boats let out on the next tick, from less than two cells away.
spec fn Race.soap_near(self, name: Name) -> Int {
  @names().sum(other => if @is_other_near(other, name) { @flow_of(other) } else { 0 })
}

spec fn Race.is_other_near(self, other: Name, name: Name) -> Bool {
  other != name
    and @position_of(other) is some(theirs)
    and @position_of(name) is some(mine)
    and not theirs.is_apart_from(mine, 2 * cell_size)
}

// Whether the lap that was under way a tick earlier, with this tick's soap added, has more than
// half as much of its own as it has nearby.
spec fn Race.has_enough_own_soap(self, earlier: Race, name: Name, nearby_in_tick: Int) -> Bool {
  before = earlier.racers.get(name)?.boat.voyage?.progress else return false
  own = before.so_far.soap + earlier.soap_aboard(name) - @soap_aboard(name)
  2 * own > before.nearby_on_lap + nearby_in_tick
}

spec fn Race.has_finished_since(self, earlier: Race, name: Name) -> Bool {
  earlier.racers.get(name) is some(before)
    and @racers.get(name) is some(after)
    and after.boat.has_finished_since(before.boat)
}

spec fn Race.has_earned(self, standing: Standing, earlier: Race) -> Bool {
  earlier.racers.get(standing.name) is some(before)
    and @racers.get(standing.name) is some(after)
    and after.boat.has_finished_since(before.boat)
    and after.boat.has_sailed(standing.lap, before.boat)
}

// ## Notices

// Does nothing if the racer has left.
pub fn Race.tell(edit self, name: Name, notice: Str) {
  edit racer = @racers.get_to_edit(name) else return
  if racer.outbox.text.size >= max_outbox_size {
    racer.outbox.has_overflowed = true
  } else {
    racer.outbox.text.add("* {notice}\n")
  }
}

pub fn Race.tell_everyone(edit self, notice: Str) {
  for name in @racers.keys() { @tell(name, notice) }
}

pub fn Race.has_notices(self, name: Name) -> Bool { not @racers.at(name).outbox.text.is_empty() }

pub fn Race.take_outbox(edit self, name: Name) -> Outbox {
  replace(edit @racers.at_to_edit(name).outbox, Outbox {})
}

test "an outbox that's never emptied stops growing" {
  var race = Race {}
  race.join("ann")
  for _ in 0..1_000 { race.tell("ann", "x".repeat(125)) }

  outbox = race.take_outbox("ann")
  expect outbox.has_overflowed and outbox.text.size == 65_536
}

test "news for a racer who has left isn't kept for the next to take the name" {
  var race = Race {}
  race.join("ann")
  race.leave("ann")
  race.tell("ann", "that doesn't beat your posted laps")
  race.join("ann")
  expect not race.has_notices("ann")
}
