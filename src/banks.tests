// Boats that have come to a stop against a bank. boat.tests tries dabs all along the shore.
import ./geometry
import ./helpers { motion_of, order_in, turn_between }
import ./race { Race, ticks_per_second }
import ./race_helpers { pond_with, run_for }

// Ready ann types those lines, and waits until her boat has stopped.
fn pond_after_typing(lines: Str, time: Duration) -> Race {
  var race = pond_with(["ann"])
  for line in lines.split(';') { race.give_order("ann", order_in(line)) }

  run_for(edit race, time)
  race
}

// How many degrees to the right she has turned, three seconds after the dab.
fn turn_after(take race: Race, dab: Str) -> Int {
  before = motion_of(race.boat("ann")).heading
  race.give_order("ann", order_in(dab))
  run_for(edit race, 3s)
  turn_between(before, motion_of(race.boat("ann")).heading) / geometry.degree
}

test "a boat that has stopped against a bank turns away from a dab on either side" {
  (lines, time) = each(("launch 6; left 25; rear 150", 30s), ("launch 6; right 200; rear 350", 60s))
  race = pond_after_typing(lines, time)
  expect turn_after(race, "left") > 0
  expect turn_after(race, "right") < 0
}

test "a boat that has stopped against a bank isn't driven backward by a dab at the rear" {
  var race = pond_after_typing("launch 1; left 200; rear 100", 30s)
  race.give_order("ann", order_in("rear"))
  for _ in 0..3 * ticks_per_second {
    race.advance()
    expect motion_of(race.boat("ann")).speed >= 0
  }
}

test "a boat that has stopped in open water turns by about 25 degrees" {
  race = pond_after_typing("launch 3; left 25; rear 150", 30s)
  expect turn_after(race, "left") == 24
}
