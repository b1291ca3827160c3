// Follows a boat through the gates, and measures its laps.
import ./course { gates, start_line }
import ./geometry { Point }

// What a boat did in one tick. `nearby_in_tick` is the soap that other boats let out near it.
pub data Step { from: Point, to: Point, soap: Size, nearby_in_tick: Size }

pub data Lap { ticks: Size, soap: Size }

// Gates are numbered from 1 here, as they are on the map.
pub type Event =
  | started
  | passed(gate: Size, so_far: Lap)
  | missed(gate: Size)
  | finished(lap: Lap, nearby_on_lap: Size)

pub type Progress {
  pub readonly has_started: Bool = false,
  pub readonly so_far: Lap = Lap { ticks: 0, soap: 0 },
  pub readonly nearby_on_lap: Size = 0,  // The soap that others have let out near it so far.
  // How many gates have been passed in order since the launch, counting the start line each time.
  pub readonly gates_passed: Size = 0,
  splits: List<Size> = [],  // For each gate that's been passed, how many steps came before it.
  steps: ProofOnly<List<Step>> = proof_only([]),  // Every step since the lap began.
}
  claim @so_far.ticks == @steps.size and @so_far.soap == @steps.sum(step => step.soap)
  claim @nearby_on_lap == @steps.sum(step => step.nearby_in_tick)

  // The gates that count as passed were each crossed in this lap, one after another.
  claim @splits.size <= gates.size
  claim every gate, at in @splits { at < @steps.size and @steps[at].crosses(gates[gate]) }
  claim every gate in 1..@splits.size { @splits[gate - 1] < @splits[gate] }
  claim if @has_started { @gates_passed % 4 == (@splits.size + 1) % 4 } else { @gates_passed == 0 }

pub fn Progress.new() -> Progress { Progress {} }

fn Step.crosses(self, gate: course.Gate) -> Bool { gate.is_crossed(@from, @to) }

pub spec fn Progress.has_passed_every_gate(self) -> Bool {
  @has_started and @splits.size == gates.size
}

// What `record` would make of the step, for claims, which can't edit.
pub fn Progress.after(take self, step: Step) -> Progress {
  _ = @record(step)
  self
}

pub fn Progress.next_gate(self) -> course.Gate {
  if @has_started and @splits.size < gates.size { gates[@splits.size] } else { start_line }
}

// The latest gate that was passed in order, counting the start line.
pub fn Progress.last_gate(self) -> course.Gate? {
  claim result == if @has_started { course.gate_after(@gates_passed - 1) } else { none }

  if not @has_started { return none }
  if @splits.is_empty() { start_line } else { gates[@splits.size - 1] }
}

// Call this once for each tick. The step that finishes a lap starts the next.
pub fn Progress.record(edit self, step: Step) -> Event? {
  // A lap ends exactly when the boat comes back to the start line with every gate passed.
  claim (result is some(:finished(_, _)))
    == (old @has_passed_every_gate() and step.crosses(start_line))

  // Its time and its soap are those of all its steps.
  claim if result is some(:finished(lap, nearby_on_lap)) {
    lap.ticks == (old @steps).size + 1
      and lap.soap == (old @steps).sum(each => each.soap) + step.soap
      and nearby_on_lap == (old @steps).sum(each => each.nearby_in_tick) + step.nearby_in_tick
  }

  // A lap begins only at the start line, and no step is left out of it.
  claim if result is some(:started | :finished(_, _)) {
    step.crosses(start_line) and @has_started and @steps.size == 0
  } else {
    @has_started == old @has_started and (not @has_started or @steps == old @steps + [step])
  }

  // Crossing the start line or the next gate always counts, and a gate stays passed until the
  // finish.
  claim (result is some(:started)) == (not old @has_started and step.crosses(start_line))
  claim result is some(:started | :finished(_, _)) or @splits.size >= old @splits.size
  claim if old @has_started
      and old @splits.size < gates.size
      and step.crosses(gates[old @splits.size]) {
    @splits.size == old @splits.size + 1
  }

  // The count of gates goes up by one when the boat crosses the next in order, and only then.
  claim @gates_passed == old @gates_passed + Int(step.crosses(course.gate_after(old @gates_passed)))

  if not @has_started {
    if not step.crosses(start_line) { return none }
    self = Progress { has_started: true, gates_passed: 1 }
    return :started
  }

  lap = Lap { ticks: @so_far.ticks + 1, soap: @so_far.soap + step.soap }
  nearby_on_lap = @nearby_on_lap + step.nearby_in_tick
  (@so_far, @nearby_on_lap) = (lap, nearby_on_lap)
  @steps = proof_only(@steps + [step])

  passed = @splits.size
  if passed == gates.size {
    if not step.crosses(start_line) { return none }
    self = Progress { has_started: true, gates_passed: @gates_passed + 1 }
    return :finished(lap, nearby_on_lap)
  }

  if step.crosses(gates[passed]) {
    @splits.push(lap.ticks - 1)
    @gates_passed += 1
    return :passed(passed + 1, lap)
  }

  is_too_soon = step.crosses(start_line) or gates[passed + 1..].any(gate => step.crosses(gate))
  if is_too_soon { :missed(passed + 1) } else { none }
}
