// One racer's boat: the orders that it takes, and what happens to it on each tick.
import ./course { Lane }
import ./film { Film }
import ./geometry { Point }
import ./hull { Hull, Outlet, Units, Width }
import ./laps { Event, Lap, Progress, Step }
import ./launching
import ./motion { Motion }
import ./refusal { Refusal }
import ./spots
import ./towing

pub type Order =
  | fold
  | cut(Outlet, Width)
  | load
  | launch(Lane?)
  | release(Outlet, Units)
  | wipe
  | tow
  | lift

// What a boat has only while it's on the water.
pub data Voyage { motion: Motion, progress: Progress = Progress() }

// The last gate that was passed in order, if the start line has been crossed.
pub spec fn Voyage.gate_behind(self) -> course.Gate {
  course.gate_after(@progress.gates_passed - 1)
}

pub spec fn Voyage.is_at_rest_in_last_gate(self) -> Bool {
  gate = @gate_behind()
  gate.holds(@motion.position)
    and @motion.heading == gate.heading()
    and @motion.speed == 0
    and @motion.spin == 0
}

pub type Boat { pub readonly hull: Hull = Hull(), pub readonly voyage: Voyage? = none }
  // While a boat stays afloat, only a tick or an order to tow it changes its motion or its lap.
  claim every pub method except [advance, obey] {
    old @voyage is none or @voyage is none or identical(@voyage, old @voyage)
  }

pub fn Boat.new() -> Boat { Boat {} }

// A launch or a tow keeps clear of the other boats, whose centers are in `afloat`.
pub fn Boat.obey(edit self, order: Order, afloat: [Point] = []) {
  // Soap comes aboard only by loading, and is thrown away only with the hull.
  claim order is :load or @hull.aboard() <= old @hull.aboard()
  claim order is :fold or @hull.aboard() >= old @hull.aboard()

  // A boat leaves the water just when it's lifted, and enters it just when it's launched.
  claim (@voyage is none)
    == if old @voyage is none { order is not :launch(_) } else { order is :lift }

  // While it stays afloat, no order changes its lap, and only a tow moves it.
  claim if old @voyage is some(before) and @voyage is some(after) {
    identical(after.progress, before.progress) and (order is :tow or identical(after, before))
  }

  // It starts at rest by the dock, behind the start line, with nothing kept from an earlier lap.
  claim if old @voyage is none and @voyage is some(launched) {
    launched.motion.speed == 0
      and launched.motion.spin == 0
      and course.is_by_dock(launched.motion.position)
      and launched.motion.position.x < course.start_line.line * geometry.cell_size
      and not launched.progress.has_started()
  }

  // Any boat that has crossed the start line can be towed, which stops it in its last gate.
  claim if order is :tow { succeeds == (old @voyage?.progress.has_started() == true) }
  claim if succeeds and order is :tow {
    @voyage is some(towed)
      and towed.is_at_rest_in_last_gate()
      and @hull.spare == @hull.aboard()
      and if towing.is_middle_free(towed.gate_behind(), afloat) {
        towed.gate_behind().has_middle(towed.motion.position)
      }
  }

  // Either way it's off every other boat's spot, unless there are more boats than spots.
  claim if (old @voyage is none or (succeeds and order is :tow)) and @voyage is some(placed) {
    afloat.size >= spots.spot_count or spots.is_clear(placed.motion.position, afloat)
  }

  claim if fails { identical(self, old self) }

  match order {
    :fold => {
      @check_ashore()
      @hull = Hull()
    }
    :cut(outlet, width) => {
      @check_ashore()
      @hull.cut(outlet, width)
    }
    :load => {
      if not @can_load() { fail Refusal.far_from_dock }
      @hull.load()
    }
    :launch(lane) => {
      @check_ashore()
      @launch_at(launching.place(lane, afloat))
    }
    :release(outlet, units) => {
      @check_afloat()
      @hull.dab(outlet, units) catch :too_little_soap(spare) {
        if @can_load() { fail Refusal.too_little_soap(spare) }
        fail Refusal.too_little_soap_far_out(spare)
      }
    }
    :wipe => @wipe()
    :tow => @tow(afloat)
    :lift => {
      @check_afloat()
      @lift()
    }
  }
}

// Gets the boat ready for a heat, wherever it is.
pub fn Boat.lift_and_load(edit self) {
  @lift()
  @hull.load()
}

pub fn Boat.launch_at(edit self, start: Point) {
  require @voyage is none

  @voyage = Voyage { motion: Motion.at_rest(start, course.launch_heading) }
}

fn Boat.tow(edit self, afloat: [Point]) {
  edit voyage = @voyage else fail Refusal.ashore
  gate = voyage.progress.last_gate() else fail Refusal.not_started
  voyage.motion = Motion.at_rest(towing.place(gate, afloat), gate.heading())
  @wipe()
}

fn Boat.lift(edit self) {
  @wipe()
  @voyage = none
}

// Returns none if it's ashore.
pub fn Boat.position(self) -> Point? { @voyage?.motion.position }

pub fn Boat.can_load(self) -> Bool {
  voyage = @voyage else return true
  course.is_by_dock(voyage.motion.position)
}

fn Boat.check_ashore(self) {
  if @voyage is not none { fail Refusal.afloat }
}

fn Boat.check_afloat(self) {
  if @voyage is none { fail Refusal.ashore }
}

fn Boat.wipe(edit self) {
  claim @hull.spare == @hull.aboard() and @hull.aboard() == old @hull.aboard()

  for outlet in Outlet.all { @hull.wipe(outlet) }
}

// A boat that's ashore stays as it is. One that's afloat is moved once by the film, and its lap
// records that very move, with the soap that left the hull and the soap nearby, and the next gate
// if it went through.
pub spec fn Boat.is_one_tick_after(self, earlier: Boat, film: Film, nearby_in_tick: Int) -> Bool {
  before = earlier.voyage else return identical(self, earlier)
  after = @voyage else return false
  soap = earlier.hull.aboard() - @hull.aboard()
  next = course.gate_after(before.progress.gates_passed)
  soap >= 0
    and Size.of(nearby_in_tick) is some(nearby)
    and after.motion == before.motion.advanced(film)
    and identical(after.progress, before.progress.after(Step {
      from: before.motion.position,
      to: after.motion.position,
      soap,
      nearby_in_tick: nearby,
    }))
    and after.progress.gates_passed
      == before.progress.gates_passed
        + Int(next.is_passed_between_ends(before.motion.position, after.motion.position))
}

// Whether the boat had passed every gate a tick earlier, and has now crossed the start line.
pub spec fn Boat.has_finished_since(self, earlier: Boat) -> Bool {
  earlier.voyage is some(before)
    and @voyage is some(after)
    and before.progress.has_passed_every_gate()
    and course.start_line.is_crossed(before.motion.position, after.motion.position)
}

// Whether the lap is the one that was under way a tick earlier, with this tick and its soap added.
pub spec fn Boat.has_sailed(self, lap: Lap, earlier: Boat) -> Bool {
  earlier.voyage is some(before)
    and lap.ticks == before.progress.so_far.ticks + 1
    and lap.soap == before.progress.so_far.soap + earlier.hull.aboard() - @hull.aboard()
}

// The soap that goes from the boat to the water on the next tick.
pub fn Boat.flow(self) -> Size {
  if @voyage is none { 0 } else { @hull.flow(:left) + @hull.flow(:right) + @hull.flow(:rear) }
}

// The first half of a tick, which puts on the water the soap that `advance` takes from the hull.
pub fn Boat.release_soap(self, edit film: Film) {
  claim film.cells.sum() == (old film.cells).sum() + @flow()
  claim film.has_lost_nothing_since(old film)

  // That soap lands around the hull, so a boat can't spoil water that it hasn't reached.
  claim if @voyage is some(voyage) { voyage.motion.has_soaped_only_nearby(old film, film) }

  voyage = @voyage else return
  for outlet in Outlet.all {
    voyage.motion.release(edit film, outlet.side, @hull.flow(outlet))
  }
}

// The second half of a tick, in which the film moves the boat. `nearby_in_tick` is the soap that
// other boats let out near it in the first half.
pub fn Boat.advance(edit self, film: Film, nearby_in_tick: Size) -> Event? {
  claim @hull.aboard() == old @hull.aboard() - old @flow()
  claim @is_one_tick_after(old self, film, nearby_in_tick)
  claim (result is some(:finished(_, _))) == @has_finished_since(old self)
  claim if result is some(:finished(lap, nearby_on_lap)) {
    @has_sailed(lap, old self)
      and old @voyage is some(before)
      and nearby_on_lap == before.progress.nearby_on_lap + nearby_in_tick
  }

  // A lap in progress is charged this tick and that soap, whether it ends now or goes on.
  claim if old @voyage is some(before) and before.progress.has_started() {
    spec so_far = before.progress.so_far
    spec soap = so_far.soap + old @hull.aboard() - @hull.aboard()
    if result is some(:finished(lap, _)) {
      lap.ticks == so_far.ticks + 1 and lap.soap == soap
    } else {
      @voyage is some(after)
        and after.progress.so_far.ticks == so_far.ticks + 1
        and after.progress.so_far.soap == soap
    }
  }

  edit voyage = @voyage else return none
  var soap = 0
  for outlet in Outlet.all { soap += @hull.seep(outlet) }

  from = voyage.motion.position
  voyage.motion = voyage.motion.advanced(film)
  voyage.progress.record(Step { from, to: voyage.motion.position, soap, nearby_in_tick })
}
