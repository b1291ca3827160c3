// Runs the heats.
part of race

// Returns the lane that's taken.
pub fn Race.enter(edit self, name: Name, named: Lane?) -> Lane {
  if not @racers.at(name).boat.hull.has_rear_notch() { fail Refusal.no_notch(:rear) }
  @entries.add(name, named)
}

pub fn Race.withdraw(edit self, name: Name) {
  if not @entries.has(name) { fail Refusal.not_entered }
  @entries.remove(name)
}
