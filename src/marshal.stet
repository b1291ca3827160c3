// Runs the heats.
part of race

const countdown_seconds = 30
const warning_seconds = 5

// ## Entering

// Returns the lane that's taken.
pub fn Race.enter(edit self, name: Name, named: Lane?) -> Lane {
  claim every entry in @entries.by_lane { entry.name == name or (old @entries).by_lane.has(entry) }

  if not @has_rear_notch(name) { fail Refusal.no_notch(:rear) }
  lane = @entries.add(name, named)
  @call_heat_if_due()
  lane
}

pub fn Race.withdraw(edit self, name: Name) {
  claim not @entries.has(name)
  claim every entry in old @entries.by_lane { entry.name == name or @entries.by_lane.has(entry) }

  if not @entries.has(name) { fail Refusal.not_entered }
  @entries.remove(name)
}

// ## The start

fn Race.call_heat_if_due(edit self) {
  claim @has_same_boats_as(old self)

  if @entries.by_lane.is_empty() or @countdown is not none or @is_heat_running() { return }
  @countdown = countdown_seconds * ticks_per_second
  @tell_everyone(wording.heat_call(countdown_seconds))
}

fn Race.count_down(edit self) {
  left = (@countdown else return) - 1
  if left == 0 {
    @countdown = none
    return @start_heat()
  }

  @countdown = left
  if left == warning_seconds * ticks_per_second {
    @tell_each(copy @entries.by_lane, wording.heat_warning(warning_seconds))
  }
}

fn Race.start_heat(edit self) {
  claim @entries.by_lane.is_empty()
  claim (identical(@heat, old @heat) and @has_same_boats_as(old self))
    or @has_just_started(old self)
  claim every name: Name {
    @has_same_boat_as(old self, name) or ((old @entries).has(name) and @is_racing(name))
  }

  entered = replace(edit @entries, Entries()).by_lane
  ready = entered.filter(entry => @has_rear_notch(entry.name))
  left_out = entered.filter(entry => not @has_rear_notch(entry.name))
  @tell_each(left_out, wording.left_out_of_heat)
  if ready.size < 2 { return @tell_each(ready, wording.heat_off) }

  @lift_and_load(ready)
  @launch_level(ready)
  @heat = Heat(ready)
  @tell_each(ready, wording.heat_go)
  prove every entry in ready {
    @is_at_start(entry)
      and @is_clear_of_others(entry.name)
      and every other in ready { @is_level_with(other.name, entry.name) }
  }
}

fn Race.has_rear_notch(self, name: Name) -> Bool { @racers.at(name).boat.hull.has_rear_notch() }

fn Race.lift_and_load(edit self, entrants: [Entry]) {
  claim @has_touched_only(entrants, old self)
  claim every entry in entrants {
    @position_of(entry.name) is none and @soap_aboard(entry.name) == hull.capacity
  }

  for done, entry in entrants {
    invariant @has_touched_only(entrants, old self)
    invariant every each in entrants[..done] {
      @position_of(each.name) is none and @soap_aboard(each.name) == hull.capacity
    }

    @racers.at_to_edit(entry.name).boat.lift_and_load()
  }
}

fn Race.launch_level(edit self, entrants: [Entry]) {
  proved require entries.is_start_list(entrants)
  claim every entry in entrants { @is_clear_of_others(entry.name) }
  claim every entry in entrants {
    every other in entrants { @is_level_with(other.name, entry.name) }
  }

  claim @has_touched_only(entrants, old self)
  claim every entry in entrants {
    @is_at_start(entry) and @soap_aboard(entry.name) == old @soap_aboard(entry.name)
  }

  afloat = @positions()
  starts = heat_start.places(entrants.map(entry => entry.lane), afloat)
  proof pigeonhole_in_range(entrants, entry => entry.lane, 1, course.lane_count + 1)
  prove entrants.size <= course.lane_count and afloat.size <= @names().size
  for done, entry in entrants {
    invariant @has_touched_only(entrants, old self)
    invariant every each: Name { @soap_aboard(each) == old @soap_aboard(each) }
    invariant every at in 0..done {
      @is_at_start(entrants[at]) and @position_of(entrants[at].name) == starts[at]
    }

    spec before = self
    @racers.at_to_edit(entry.name).boat.launch_at(starts[done])
    prove @is_at_start(entry) and @position_of(entry.name) == starts[done]
    prove every at in 0..done {
      entrants[at].name != entry.name and @has_same_boat_as(before, entrants[at].name)
    }
  }

  proof same_names_are_as_many(self, old self)
  prove if @names().size <= max_racers {
    every at, start in starts {
      every other, theirs in starts { other == at or start.is_apart_from(theirs, clearance) }
    }
  }

  prove every name: Name {
    if @position_of(name) is some(theirs) {
      afloat.has(theirs)
        or any at, entry in entrants { entry.name == name and starts[at] == theirs }
    }
  }
}

fn Race.tell_each(edit self, entrants: [Entry], notice: Str) {
  claim @has_same_boats_as(old self)
  claim @names().size == old @names().size

  for entry in entrants { @tell(entry.name, notice) }
  proof same_names_are_as_many(self, old self)
}

// ## The race

fn Race.is_heat_running(self) -> Bool { @heat is some(latest) and latest.is_running() }

fn Race.follow_heat(edit self) {
  claim @has_same_boats_as(old self)
  claim old @heat is some(before)
    and @heat is some(after)
    and after.ticks == before.ticks + 1
    and after.starters.size == before.starters.size
    and every at, starter in before.starters {
      if starter.is_racing() {
        @gates_of(starter.name) is some(gates)
          and after.starters[at].has_reached(gates, after.ticks, starter)
      } else {
        after.starters[at] == starter
      }
    }

  edit running = @heat else panic("no heat is running")
  finishers = running.advance(name => @racers.get(name)?.boat.voyage?.progress.gates_passed)
  audience = running.starters.filter(starter => not starter.has_left)
  for finisher in finishers {
    for starter in audience { @tell(starter.name, wording.heat_finish(finisher)) }
  }

  @close_heat_if_over()
}

fn Race.retire(edit self, name: Name) {
  claim @has_same_boats_as(old self)
  claim @has_only_retired(name, old self)

  edit latest = @heat else return
  if not latest.is_running() { return }
  latest.retire(name)
  @close_heat_if_over()
}

// Call this only if the heat was running until now, so that its result is sent once.
fn Race.close_heat_if_over(edit self) {
  claim @has_same_boats_as(old self)

  latest = @heat else panic("there's no heat to close")
  if latest.is_running() { return }
  result = wording.heat_places(latest)
  for line in result.lines() { @tell_everyone(line) }

  @call_heat_if_due()
}

// ## The terms of the claims about heats

// Every entrant is at the pond. Whoever is racing is afloat, and has just the gates that their boat
// has passed since its launch.
spec fn Race.is_in_step(self) -> Bool {
  (every entry in @entries.by_lane { @racers.has(entry.name) })
    and if @heat is some(latest) and latest.is_running() {
      every starter in latest.starters {
        if starter.is_racing() { @gates_of(starter.name) == starter.gates_passed }
      }
    } else {
      true
    }
}

// This is none unless the racer's boat is afloat.
spec fn Race.gates_of(self, name: Name) -> Size? {
  @racers.get(name)?.boat.voyage?.progress.gates_passed
}

spec fn Race.has_same_boats_as(self, earlier: Race) -> Bool {
  every name: Name { @has_same_boat_as(earlier, name) }
}

// The start line runs north and south, so these boats are the same distance behind it.
spec fn Race.is_level_with(self, other: Name, name: Name) -> Bool {
  @position_of(name) is some(mine) and @position_of(other) is some(theirs) and mine.x == theirs.x
}

spec fn Race.is_racing(self, name: Name) -> Bool {
  @heat is some(latest)
    and latest.is_running()
    and any starter in latest.starters { starter.name == name and starter.is_racing() }
}

spec fn Race.has_only_retired(self, name: Name, earlier: Race) -> Bool {
  before = earlier.heat else return @heat is none
  @heat is some(after) and after.has_only_retired(name, before)
}

spec fn Race.has_touched_only(self, entrants: [Entry], earlier: Race) -> Bool {
  every name: Name {
    @racers.has(name) == earlier.racers.has(name)
      and (@has_same_boat_as(earlier, name) or any entry in entrants { entry.name == name })
  }
}

// Whether the boat is at rest behind the start line in its lane, with nothing of an earlier lap.
spec fn Race.is_at_start(self, entry: Entry) -> Bool {
  @racers.get(entry.name)?.boat.voyage is some(voyage)
    and course.is_start_in(entry.lane, voyage.motion.position)
    and voyage.motion.speed == 0
    and voyage.motion.spin == 0
    and not voyage.progress.has_started()
}

spec fn Race.has_just_started(self, earlier: Race) -> Bool {
  @heat is some(new) and new.ticks == 0 and every starter in new.starters {
    entry = Entry { name: starter.name, lane: starter.lane }
    starter.gates_passed == 0
      and earlier.entries.by_lane.has(entry)
      and @is_at_start(entry)
      and @is_clear_of_others(starter.name)
      and (every other in new.starters { @is_level_with(other.name, starter.name) })
      and @soap_aboard(starter.name) == hull.capacity
  }
}

spec fn Race.has_followed_moves_since(self, earlier: Race) -> Bool {
  earlier.heat is some(before)
    and @heat is some(after)
    and after.ticks == before.ticks + 1
    and after.starters.size == before.starters.size
    and every at, starter in before.starters {
      earns_gate = starter.is_racing()
        and @has_crossed_since(earlier, starter.name, course.gate_after(starter.gates_passed))
      after.starters[at].has_reached(starter.gates_passed + Int(earns_gate), after.ticks, starter)
    }
}

spec fn Race.has_crossed_since(self, earlier: Race, name: Name, gate: course.Gate) -> Bool {
  earlier.position_of(name) is some(from)
    and @position_of(name) is some(to)
    and gate.is_passed_between_ends(from, to)
}

proof fn same_names_are_as_many(one: Race, other: Race) {
  require every name: Name { one.racers.has(name) == other.racers.has(name) }
  claim one.names().size == other.names().size

  pigeonhole(one.names(), name => name, other.names())
  pigeonhole(other.names(), name => name, one.names())
}
