// One heat: how far each of its boats has got, and their places.
import ./course { Lane }
import ./entries { Entry }
import ./names { Name }
import ./race { ticks_per_second }

const max_ticks = 240 * ticks_per_second

// A lap passes the start line twice.
const gates_to_finish = course.gates.size + 2

pub data Starter {
  name: Name,
  lane: Lane,
  gates: Size = 0,  // How many it has passed in order since GO, counting the start line.
  time: Size = 0,   // When it passed the latest, in ticks since GO.
  has_retired: Bool = false,
  has_left: Bool = false,  // If so, a racer with this name is someone else.
}

pub fn Starter.has_finished(self) -> Bool { @gates >= gates_to_finish }

pub fn Starter.is_racing(self) -> Bool { not @has_retired and not @has_finished() }

// Lower is better. A finish is just the last gate, so finishers come first, by time.
fn Starter.score(self) -> (Bool, Int, Int) {
  if @has_retired { (true, 0, 0) } else { (false, -@gates, @time) }
}

// The starters are in the order of their lanes. Once a heat is over, its clock and places are
// fixed.
pub type Heat { pub readonly ticks: Size = 0, pub readonly starters: List<Starter> }

pub fn Heat.new(entrants: [Entry]) -> Heat {
  Heat { starters: entrants.map(entry => Starter { name: entry.name, lane: entry.lane }) }
}

pub fn Heat.is_running(self) -> Bool {
  @ticks < max_ticks and @starters.any(starter => starter.is_racing())
}

// Call this once the boats have moved. Returns those who finish on this tick.
pub fn Heat.advance(edit self, gates_passed: fn(Name) -> Size) -> List<Starter> {
  require @is_running()

  @ticks += 1
  var finishers = List<Starter>()
  for edit starter in @starters {
    if not starter.is_racing() { continue }
    gates = gates_passed(starter.name)
    if gates == starter.gates { continue }
    starter.gates = gates
    starter.time = @ticks
    if starter.has_finished() { finishers.push(starter) }
  }

  finishers
}

// Does nothing unless that racer is still racing.
pub fn Heat.retire(edit self, name: Name) {
  if not @is_running() { return }
  for edit starter in @starters {
    if starter.name == name and starter.is_racing() { starter.has_retired = true }
  }
}

pub fn Heat.leave(edit self, name: Name) {
  @retire(name)
  for edit starter in @starters {
    if starter.name == name { starter.has_left = true }
  }
}

// Returns none if the starter has retired. Equals share a place.
pub fn Heat.place_of(self, starter: Starter) -> Size? {
  if starter.has_retired { return none }
  1 + @starters.count(other => other.score() < starter.score())
}

// Returns none unless that racer is racing.
pub fn Heat.place_so_far(self, name: Name) -> Size? {
  if not @is_running() { return none }
  @place_of(try @starters.first_where(starter => starter.name == name and starter.is_racing()))
}

pub fn Heat.in_order(self) -> List<Starter> {
  @starters.sorted_by(starter => (starter.score(), starter.lane))
}
