// Runs the heats.
part of race

const countdown_seconds = 30
const warning_seconds = 5

// ## Entering

// Returns the lane that's taken.
pub fn Race.enter(edit self, name: Name, named: Lane?) -> Lane {
  if not @has_rear_notch(name) { fail Refusal.no_notch(:rear) }
  lane = @entries.add(name, named)
  @call_heat_if_due()
  lane
}

pub fn Race.withdraw(edit self, name: Name) {
  if not @entries.has(name) { fail Refusal.not_entered }
  @entries.remove(name)
}

// ## The start

fn Race.call_heat_if_due(edit self) {
  if @entries.by_lane.is_empty() or @countdown is not none { return }
  @countdown = countdown_seconds * ticks_per_second
  @tell_everyone("a heat starts in {countdown_seconds}s. To race, type: enter")
}

fn Race.count_down(edit self) {
  left = (@countdown else return) - 1
  if left == 0 {
    @countdown = none
    return @start_heat()
  }

  @countdown = left
  if left == warning_seconds * ticks_per_second {
    @tell_each(copy @entries.by_lane, "{warning_seconds}s to the heat")
  }
}

fn Race.start_heat(edit self) {
  entered = replace(edit @entries, Entries()).by_lane
  ready = entered.filter(entry => @has_rear_notch(entry.name))
  left_out = entered.filter(entry => not @has_rear_notch(entry.name))
  @tell_each(left_out, "you're left out of the heat, since your hull has no rear notch")
  if ready.size < 2 {
    return @tell_each(ready, "the heat is off, for want of rivals")
  }

  @lift_and_load(ready)
  @line_up(ready)
  @tell_each(ready, "GO! To go forward, type: rear")
}

fn Race.has_rear_notch(self, name: Name) -> Bool { @racers.at(name).boat.hull.has_rear_notch() }

fn Race.lift_and_load(edit self, entrants: [Entry]) {
  for entry in entrants { @racers.at_to_edit(entry.name).boat.lift_and_load() }
}

fn Race.line_up(edit self, entrants: [Entry]) {
  starts = launching.line_up(entrants.map(entry => entry.lane), @positions())
  for at, entry in entrants { @racers.at_to_edit(entry.name).boat.launch_at(starts[at]) }
}

fn Race.tell_each(edit self, entrants: [Entry], notice: Str) {
  for entry in entrants { @tell(entry.name, notice) }
}
