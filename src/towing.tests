import random
import ./boat { Order, glide_up_to }
import ./course { start_line }
import ./helpers { Crowd }
import ./hull { Units }
import ./laps { Lap, QueuedLap }
import ./motion { Motion }
import ./names { Name }
import ./race { Race, edit_boat }
import ./race_helpers {
  cross, cross_each, gates_passed, pond_after, run_for, status_of, steer_for, take_news, tow,
}
import ./spots { spot }

// ## Where a tow ends

// Where that many boats end up, if they're towed to the gate one after another.
fn towed_in_turn(gate: Gate, count: Size) -> List<Point> {
  var afloat = List<Point>()
  for _ in 0..count { afloat.push(place(gate, afloat)) }

  afloat
}

test "a tow ends in the middle of the gate, unless a boat is less than a cell from there" {
  gate = each(course.gates)
  expect place(gate, []) == gate.middle()
  expect place(gate, [gate.middle().moved(gate.heading(), 10_000)]) == gate.middle()
  expect place(gate, [gate.middle().moved(gate.heading(), 9_999)]) != gate.middle()
}

test "boats that are towed to one gate spread along its line, the outer side first" {
  expect towed_in_turn(start_line, 5)
    == [40_000, 30_000, 50_000, 20_000, 60_000].map(y => Point { x: 135_000, y })
  expect towed_in_turn(course.gates[1], 5)
    == [300_000, 310_000, 290_000, 320_000, 280_000].map(x => Point { x, y: 85_000 })
  expect towed_in_turn(course.gates[2], 3)
    == [140_000, 150_000, 130_000].map(y => Point { x: 185_000, y })
  expect towed_in_turn(course.gates[3], 5)
    == [60_000, 50_000, 70_000, 40_000, 80_000].map(x => Point { x, y: 95_000 })
}

test "each of a gate's spots is on the gate's water, and isn't behind its line" {
  gate = each(course.gates)
  for index in 0..spot_count {
    point = spot(:gate(gate), index)
    expect point.water_cell() is some(cell) and gate.cells().has(cell)
    expect gate.is_crossed(point.moved(gate.heading(), -5_000), point)
  }
}

test "a full pond can be towed to the narrowest gate, and no two boats share a spot" {
  afloat = towed_in_turn(course.gates[2], 500)
  for at, point in afloat {
    expect afloat[..at].all(other => point.squared_distance_to(other) >= 200 * 200)
  }
}

test "among boats that have drifted around a gate, a tow finds the same place, whatever their order" (
  crowd: Crowd,
  seed: u64,
) {
  var rng = random.new(seed)
  gate = course.gates[rng.below(4)]
  var afloat = List.filled_by(crowd, _ => {
    gate.beside_middle(past: rng.below(20_000) - 10_000, right: rng.below(60_000) - 30_000)
  })

  point = place(gate, afloat)
  expect point.water_cell() is some(cell) and gate.cells().has(cell)
  rng.shuffle(edit afloat)
  expect place(gate, afloat) == point
}

// ## Tows in a race

// The boat's rear notch lets out 50 units a second, for as much of that time as they last.
fn spend(edit race: Race, name: Name, units: Units, time: Duration) {
  race.give_order(name, :release(:rear, units))
  run_for(edit race, time)
}

test "a tow to the start line wipes the notches, and leaves the lap and the film alone" {
  var race = pond_after(["ann"], "S")
  spend(edit race, "ann", 980, 13600ms)
  race.give_order("ann", :release(:left, 20))
  expect status_of(race, "ann")
    .contains("7000 spare | left 20 (width 2), right 0 (width 1), rear 300")
  expect not race.boat("ann").can_load()
  film = race.film

  expect tow(edit race, "ann") == "you're back at gate S"
  status = status_of(race, "ann").lines().map(line => Text(line))
  expect status[0].starts_with("heading 90 (E) at 0.00 cells/s")
  expect status[1..] == [
    "soap: 7320 spare | left 0 (width 2), right 0 (width 1), rear 0 (width 2)",
    "gate 1: 17 cells, 15 degrees to your right | lap: 13.6s with 680 soap",
  ]
  expect race.film == film
  race.give_order("ann", :load)
  expect take_news(edit race, "ann") == []

  // Her old wake pushes her behind the line, so she then crosses it out of turn, as any boat might.
  race.advance()
  expect race.boat("ann").position() is some(drifted) and drifted.x < 135_000
  expect take_news(edit race, "ann") == []
  spend(edit race, "ann", 500, 5s)
  expect take_news(edit race, "ann")
    == ["* that doesn't count, since you haven't been through gate 1"]
}

test "sailing on from a tow isn't another crossing of the gate" {
  var race = pond_after(["ann"], each("S", "S1", "S12", "S123"))
  _ = tow(edit race, "ann")
  spend(edit race, "ann", 500, 5s)
  expect take_news(edit race, "ann") == []
}

test "a lap goes on through a tow, with its time and its soap" {
  var race = pond_after(["ann"], "S")

  // Two notches are needed, to use 3000 units in 50 seconds.
  race.give_order("ann", :release(:left, 1_000))
  spend(edit race, "ann", 2_000, 49600ms)
  cross_each(edit race, ["ann"], "12")
  expect status_of(race, "ann").ends_with("lap: 50.0s with 3000 soap")

  expect tow(edit race, "ann") == "you're back at gate 2"
  status = status_of(race, "ann")
  expect status.starts_with("heading 270 (W) at 0.00 cells/s")
  expect status.ends_with("gate 3: 13 cells, 20 degrees to your right | lap: 50.0s with 3000 soap")
  expect tow(edit race, "ann") == "you're back at gate 2" and status_of(race, "ann") == status
  expect race.give_order("ann", :load) fails :far_from_dock

  race.give_order("ann", :release(:left, 500))
  spend(edit race, "ann", 2_000, 44600ms)
  cross_each(edit race, ["ann"], "3S")
  expect race.take_unposted() == QueuedLap { name: "ann", lap: Lap { ticks: 475, soap: 5_500 } }
}

test "a tow goes back to the last gate that counted, and brings no news" {
  var race = pond_after(["ann"], "S13")
  expect tow(edit race, "ann") == "you're back at gate 1"
  expect status_of(race, "ann").starts_with("heading 180 (S) at 0.00 cells/s")
  expect status_of(race, "ann").contains("gate 2: 12 cells, 64 degrees to your right")
  run_for(edit race, 1s)
  expect take_news(edit race, "ann") == []
}

test "a tow from just short of the finish ends no lap, and one after it goes to the start line" {
  var race = pond_after(["ann"], "S")
  race.give_order("ann", :release(:rear, 10))
  cross_each(edit race, ["ann"], "123")
  _ = race.take_outbox("ann")
  edit_boat(edit race, "ann", boat => glide_up_to(edit boat, course.start_line))
  expect tow(edit race, "ann") == "you're back at gate 3"
  expect status_of(race, "ann").starts_with("heading 0 (N) at 0.00 cells/s")
  expect status_of(race, "ann").contains("gate S: 9 cells, 54 degrees to your right")
  run_for(edit race, 1s)
  expect race.take_unposted() is none and take_news(edit race, "ann") == []

  cross(edit race, ["ann"], 'S')
  run_for(edit race, 2s)
  expect tow(edit race, "ann") == "you're back at gate S"
    and status_of(race, "ann").contains("\ngate 1: ")
  spend(edit race, "ann", 500, 5s)
  expect race.take_unposted()?.name == "ann" and race.take_unposted() is none
  expect take_news(edit race, "ann").size == 1
}

test "a launch leaves no gate to be towed to, and a refused tow wipes nothing" {
  var race = pond_after(["ann"], "S12")
  for order in [Order.lift, :launch(none), :release(:rear, 300)] { race.give_order("ann", order) }

  status = status_of(race, "ann")
  expect tow(edit race, "ann") fails :not_started
  expect status_of(race, "ann") == status
}

test "a tow stops a boat that's spinning" {
  var race = pond_after(["ann"], "S1")
  race.give_order("ann", :release(:left, 200))
  run_for(edit race, 2s)
  expect race.boat("ann").voyage is some(voyage) and voyage.motion.spin != 0
  _ = tow(edit race, "ann")
  expect race.boat("ann").voyage?.motion == Motion.at_rest(Point { x: 300_000, y: 85_000 }, 18_000)
}

// If it were, a tow at each gate would take it round a lap with no soap.
test "an idle boat that's towed to a sailor's gate isn't carried to the next" {
  marks = each("S", "S1", "S12", "S123")
  var race = pond_after(["ann", "idler"], marks)
  for name in each(["ann", "idler"], ["idler", "ann"]) { _ = tow(edit race, name) }
  steer_for(edit race, "ann", 60s)

  expect gates_passed(race, "ann") > marks.size and gates_passed(race, "idler") == marks.size
}

test "in a crowded gate, a second tow at once leaves a boat where the first put it" {
  names = List.filled_by(each(2, 6, 40), number => Name("r{number}"))
  var race = pond_after(names, "S12")
  for name in names {
    _ = tow(edit race, name)
    first = race.boat(name).position()
    _ = tow(edit race, name)
    expect race.boat(name).position() == first
  }
}
