// One heat: how far each of its boats has got, and their places.
import ./course { Lane }
import ./entries { Entry }
import ./names { Name }
import ./race { ticks_per_second }

const max_ticks = 240 * ticks_per_second

// A heat is every gate, and then the start line again.
const gates_to_finish = course.gates.size + 1

pub type GateCount = Int where 0 <= it <= gates_to_finish

pub data Starter {
  name: Name,
  lane: Lane,
  // How many it has passed in order since GO, counting the start line.
  gates_passed: GateCount = 0,
  time: Size = 0,  // When it passed the latest, in ticks since GO.
  has_retired: Bool = false,
  has_left: Bool = false,  // If so, a racer with this name is someone else.
}

pub fn Starter.has_finished(self) -> Bool {
  claim result == (@gates_passed == 5)  // S, 1, 2, 3 and S again.

  @gates_passed == gates_to_finish
}

pub fn Starter.is_racing(self) -> Bool { not @has_retired and not @has_finished() }

// Whether it now has that many gates, with that time if the latest is new, and is otherwise the
// same.
pub spec fn Starter.has_reached(self, gates: Int, time: Int, earlier: Starter) -> Bool {
  @gates_passed == gates
    and @time == (if gates == earlier.gates_passed { earlier.time } else { time })
    and self == Starter { ..earlier, gates_passed: @gates_passed, time: @time }
}

// Lower is better. A finish is just the last gate, so finishers come first, by time.
fn Starter.score(self) -> (Bool, Int, Int) {
  if @has_retired { (true, 0, 0) } else { (false, -@gates_passed, @time) }
}

// The starters are in the order of their lanes. Once a heat is over, its clock and places are
// fixed.
pub type Heat { pub readonly ticks: Size = 0, pub readonly starters: List<Starter> }
  // Nobody who has finished can lose their place by retiring.
  claim every starter in @starters { not (starter.has_finished() and starter.has_retired) }

pub fn Heat.new(entrants: [Entry]) -> Heat {
  Heat { starters: entrants.map(entry => Starter { name: entry.name, lane: entry.lane }) }
}

pub fn Heat.is_running(self) -> Bool {
  @ticks < max_ticks and @starters.any(starter => starter.is_racing())
}

// Call this once the boats have moved. Returns those who finish on this tick.
pub fn Heat.advance(edit self, gates_passed: fn(Name) -> Size?) -> List<Starter> {
  require @is_running()
  claim @ticks == old @ticks + 1 and @starters.size == old @starters.size
  claim every at, before in old @starters {
    if before.is_racing() {
      gates_passed(before.name) is some(gates) and @starters[at].has_reached(gates, @ticks, before)
    } else {
      @starters[at] == before
    }
  }

  @ticks += 1
  var finishers = List<Starter>()
  for edit starter in @starters {
    if not starter.is_racing() { continue }
    gates = gates_passed(starter.name) else panic("a racing boat isn't afloat")
    if gates == starter.gates_passed { continue }
    starter.gates_passed = gates
    starter.time = @ticks
    if starter.has_finished() { finishers.push(starter) }
  }

  finishers
}

// Does nothing unless that racer is still racing.
pub fn Heat.retire(edit self, name: Name) {
  claim @has_only_retired(name, old self)

  if not @is_running() { return }
  for edit starter in @starters {
    if starter.name == name and starter.is_racing() { starter.has_retired = true }
  }
}

// From now on, a racer with that name is someone else. This changes nobody's place.
pub fn Heat.mark_as_left(edit self, name: Name) {
  claim @ticks == old @ticks and @starters.size == old @starters.size
  claim every at, before in old @starters {
    @starters[at] == Starter { ..before, has_left: before.has_left or before.name == name }
  }

  for edit starter in @starters {
    if starter.name == name { starter.has_left = true }
  }
}

// Whether that racer has retired if they were racing, and all else that decides places is the same.
pub spec fn Heat.has_only_retired(self, name: Name, earlier: Heat) -> Bool {
  @ticks == earlier.ticks
    and @starters.size == earlier.starters.size
    and every at, before in earlier.starters {
      retires = earlier.is_running() and before.name == name and before.is_racing()
      @starters[at] == Starter {
        ..before,
        has_retired: before.has_retired or retires,
        has_left: @starters[at].has_left,
      }
    }
}

// Returns none if the starter has retired. Equals share a place.
pub fn Heat.place_of(self, starter: Starter) -> Size? {
  if starter.has_retired { return none }
  1 + @starters.count(other => other.score() < starter.score())
}

// A finisher is placed, and ahead of every boat that finished later or hasn't finished.
pub proof fn finishers_come_first(heat: Heat, mine: Starter, theirs: Starter) {
  require heat.starters.has(mine) and heat.starters.has(theirs)
  require mine.has_finished() and (not theirs.has_finished() or theirs.time > mine.time)
  claim heat.place_of(mine) is some(place)
    and (heat.place_of(theirs) is none or (heat.place_of(theirs) is some(other) and place < other))
}

// Returns none unless that racer is racing.
pub fn Heat.place_so_far(self, name: Name) -> Size? {
  if not @is_running() { return none }
  @place_of(try @starters.first_where(starter => starter.name == name and starter.is_racing()))
}

pub fn Heat.in_order(self) -> List<Starter> {
  @starters.sorted_by(starter => (starter.score(), starter.lane))
}
