// Runs the heats.
part of race

const countdown_seconds = 30
const warning_seconds = 5

// ## Entering

// Returns the lane that's taken.
pub fn Race.enter(edit self, name: Name, named: Lane?) -> Lane {
  if not @has_rear_notch(name) { fail Refusal.no_notch(:rear) }
  lane = @entries.add(name, named)
  @call_heat_if_due()
  lane
}

pub fn Race.withdraw(edit self, name: Name) {
  if not @entries.has(name) { fail Refusal.not_entered }
  @entries.remove(name)
}

// ## The start

fn Race.call_heat_if_due(edit self) {
  if @entries.by_lane.is_empty() or @countdown is not none or @is_heat_running() { return }
  @countdown = countdown_seconds * ticks_per_second
  @tell_everyone("a heat starts in {countdown_seconds}s. To race, type: enter")
}

fn Race.count_down(edit self) {
  left = (@countdown else return) - 1
  if left == 0 {
    @countdown = none
    return @start_heat()
  }

  @countdown = left
  if left == warning_seconds * ticks_per_second {
    @tell_each(copy @entries.by_lane, "{warning_seconds}s to the heat")
  }
}

fn Race.start_heat(edit self) {
  entered = replace(edit @entries, Entries()).by_lane
  ready = entered.filter(entry => @has_rear_notch(entry.name))
  left_out = entered.filter(entry => not @has_rear_notch(entry.name))
  @tell_each(left_out, "you're left out of the heat, since your hull has no rear notch")
  if ready.size < 2 {
    return @tell_each(ready, "the heat is off, for want of rivals")
  }

  @lift_and_load(ready)
  @line_up(ready)
  @heat = Heat(ready)
  @tell_each(ready, "GO! To go forward, type: rear")
}

fn Race.has_rear_notch(self, name: Name) -> Bool { @racers.at(name).boat.hull.has_rear_notch() }

fn Race.lift_and_load(edit self, entrants: [Entry]) {
  for entry in entrants { @racers.at_to_edit(entry.name).boat.lift_and_load() }
}

fn Race.line_up(edit self, entrants: [Entry]) {
  starts = launching.line_up(entrants.map(entry => entry.lane), @positions())
  for at, entry in entrants { @racers.at_to_edit(entry.name).boat.launch_at(starts[at]) }
}

fn Race.tell_each(edit self, entrants: [Entry], notice: Str) {
  for entry in entrants { @tell(entry.name, notice) }
}

// ## The race

fn Race.is_heat_running(self) -> Bool { @heat is some(latest) and latest.is_running() }

fn Race.follow_heat(edit self) {
  edit running = @heat else panic("no heat is running")
  finishers = running.advance(name => @racers.at(name).boat.gates_passed())
  audience = running.starters.filter(starter => not starter.has_left)
  for finisher in finishers {
    for starter in audience { @tell(starter.name, wording.finish(finisher)) }
  }

  @close_heat_if_over()
}

fn Race.retire(edit self, name: Name) {
  edit latest = @heat else return
  if not latest.is_running() { return }
  latest.retire(name)
  @close_heat_if_over()
}

fn Race.leave_heat(edit self, name: Name) {
  edit latest = @heat else return
  if not latest.is_running() { return }
  latest.leave(name)
  @close_heat_if_over()
}

// Call this only if the heat was running until now, so that its result is sent once.
fn Race.close_heat_if_over(edit self) {
  latest = @heat else panic("there's no heat to close")
  if latest.is_running() { return }
  result = wording.heat(latest)
  for line in result.lines() { @tell_everyone(line) }

  @call_heat_if_due()
}
