// Follows a boat through the gates, and measures its laps.
import ./course { gates, start_line }
import ./geometry { Point }
import ./names { Name }

// What a boat did in one tick. `nearby_in_tick` is the soap that other boats let out near it.
pub data Step { from: Point, to: Point, soap: Size, nearby_in_tick: Size }

pub data Lap { ticks: Size, soap: Size }

// A racer's finished lap, on its way to the board.
pub data QueuedLap { name: Name, lap: Lap }

// Gates have the numbers that the map shows.
pub type Event =
  | started
  | passed(gate: Size, so_far: Lap)
  | missed(gate: Size)
  | finished(lap: Lap, nearby_on_lap: Size)

// `gates_passed` alone says how far the boat has got. The last two fields are the evidence for it,
// which only claims can read.
pub type Progress {
  // How many gates have been passed in order since the launch, counting the start line each time.
  pub readonly gates_passed: Size = 0,
  pub readonly so_far: Lap = Lap { ticks: 0, soap: 0 },
  pub readonly nearby_on_lap: Size = 0,  // The soap that others have let out near it so far.
  steps: ProofOnly<List<Step>> = proof_only([]),  // Every step since the lap began.
  splits: ProofOnly<List<Size>> = proof_only([]),  // Which of them passed gate 1, gate 2 and so on.
}
  claim @so_far.ticks == @steps.size and @so_far.soap == @steps.sum(step => step.soap)
  claim @nearby_on_lap == @steps.sum(step => step.nearby_in_tick)

  // The gates that count as passed were each crossed in this lap, one after another.
  claim @splits.size == max(@gates_passed - 1, 0) % 4
  claim every done, at in @splits { at < @steps.size and @steps[at].crosses(gates[done + 1]) }
  claim every done in 1..@splits.size { @splits[done - 1] < @splits[done] }

pub fn Progress.new() -> Progress { Progress {} }

fn Step.crosses(self, gate: course.Gate) -> Bool { gate.is_crossed(@from, @to) }

pub spec fn Progress.has_passed_every_gate(self) -> Bool { @has_started() and @splits.size == 3 }

// What `record` would make of the step, for claims, which can't edit.
pub fn Progress.after(take self, step: Step) -> Progress {
  _ = @record(step)
  self
}

// Whether the boat has crossed the start line since its launch.
pub fn Progress.has_started(self) -> Bool { @gates_passed > 0 }

pub fn Progress.next_gate(self) -> course.Gate { gates[course.next_gate_number(@gates_passed)] }

pub fn Progress.last_gate(self) -> course.Gate? { course.last_gate(@gates_passed) }

// Call this once for each tick. The step that finishes a lap starts the next.
pub fn Progress.record(edit self, step: Step) -> Event? {
  // A lap ends exactly when the boat comes back to the start line with every gate passed.
  claim (result is some(:finished(_, _)))
    == (old @has_passed_every_gate() and step.crosses(start_line))

  // Its time and its soap are those of all its steps.
  claim if result is some(:finished(lap, nearby_on_lap)) {
    lap.ticks == (old @steps).size + 1
      and lap.soap == (old @steps).sum(each => each.soap) + step.soap
      and nearby_on_lap == (old @steps).sum(each => each.nearby_in_tick) + step.nearby_in_tick
  }

  // A lap begins only at the start line, and no step is left out of it.
  claim if result is some(:started | :finished(_, _)) {
    step.crosses(start_line) and @has_started() and @steps.size == 0
  } else {
    @has_started() == old @has_started() and (not @has_started() or @steps == old @steps + [step])
  }

  // Crossing the start line or the next gate always counts, and a gate stays passed until the
  // finish.
  claim (result is some(:started)) == (not old @has_started() and step.crosses(start_line))
  claim result is some(:started | :finished(_, _)) or @splits.size >= old @splits.size
  claim if old @has_started()
      and old @splits.size < 3
      and step.crosses(gates[old @splits.size + 1]) {
    @splits.size == old @splits.size + 1
  }

  // The count of gates goes up by one when the boat crosses the next in order, and only then.
  claim @gates_passed == old @gates_passed + Int(step.crosses(course.gate_after(old @gates_passed)))

  if not @has_started() {
    if not step.crosses(start_line) { return none }
    self = Progress { gates_passed: 1 }
    return :started
  }

  lap = Lap { ticks: @so_far.ticks + 1, soap: @so_far.soap + step.soap }
  nearby_on_lap = @nearby_on_lap + step.nearby_in_tick
  (@so_far, @nearby_on_lap) = (lap, nearby_on_lap)
  @steps = proof_only(@steps + [step])

  next = course.next_gate_number(@gates_passed)
  if next == 0 {
    if not step.crosses(start_line) { return none }
    self = Progress { gates_passed: @gates_passed + 1 }
    return :finished(lap, nearby_on_lap)
  }

  if step.crosses(gates[next]) {
    @splits = proof_only(@splits + [lap.ticks - 1])
    @gates_passed += 1
    return :passed(next, lap)
  }

  is_too_soon = step.crosses(start_line) or gates[next + 1..].any(gate => step.crosses(gate))
  if is_too_soon { :missed(next) } else { none }
}
