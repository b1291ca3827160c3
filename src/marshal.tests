// Heats, a tick at a time.
import ./boat { tow_to }
import ./motion { Motion }

const call = "* a heat starts in 30s. To race, type: enter"
const warning = "* 5s to the heat"
const go = "* GO! To go forward, type: rear"
const off = "* the heat is off, for want of rivals"

// The racers cut their notches, but don't load.
fn Race.get_ready(edit self, names: [Name]) {
  for name in names {
    @join(name)
    for order in [Order.cut(:rear, 2), :cut(:left, 2), :cut(:right, 1)] { @give_order(name, order) }
  }
}

fn pond_with_entrants(names: [Name]) -> Race {
  var race = Race {}
  race.get_ready(names)
  for name in names { _ = race.enter(name, none) }

  race
}

fn Race.wait(edit self, time: Duration) {
  for _ in 0..time.ms() / 200 { @advance() }
}

fn Race.news(edit self, name: Name) -> List<Text> {
  @take_outbox(name).text.lines().map(line => Text(line))
}

fn Race.is_ready_at(self, name: Name, column: Int, lane: Lane) -> Bool {
  var fresh = Boat()
  for order in [Order.cut(:rear, 2), :cut(:left, 2), :cut(:right, 1), :load] { fresh.obey(order) }

  boat = @boat(name)
  boat.hull == fresh.hull
    and boat.voyage is some(voyage)
    and not voyage.progress.has_started
    and voyage.motion
      == Motion.at_rest(Point { x: 10_000 * column + 5_000, y: 10_000 * lane + 5_000 }, 9_000)
}

test "everyone gets the call, and entrants get the warning at 25 seconds and GO at 30" {
  var race = Race {}
  race.join("cy")
  race.get_ready(["ann", "bo"])
  expect race.enter("ann", none) == 3 and race.enter("bo", none) == 4
  for name in ["ann", "bo", "cy"] { expect race.news(name) == [call] }

  race.wait(5s)
  expect wording.heats(race) == "no heat yet\nnext: ann (3), bo (4) in 25.0s"
  for (time, notice) in [(20s, warning), (5s, go)] {
    race.wait(time - 200ms)
    expect race.news("ann") == [] and race.boat("ann").voyage is none
    race.advance()
    expect race.news("ann") == [notice] and race.news("bo") == [notice]
  }

  expect race.is_ready_at("ann", 11, 3) and race.is_ready_at("bo", 11, 4)
  expect race.news("cy") == [] and race.boat("cy").hull == hull.Hull()
  expect wording.heats(race).lines()
    == ["heat at 0.0s", " 1. ann              no gate yet", " 1. bo               no gate yet"]
}

test "a heat with one fit entrant is off, and her boat sails on as if she hadn't entered" {
  var race = pond_with_entrants(["ann", "bo"]), plain = Race {}
  plain.get_ready(["ann"])
  for order in [Order.load, :launch(none), :release(:rear, 2_000)] {
    race.give_order("ann", order)
    plain.give_order("ann", order)
  }

  race.give_order("bo", :fold)
  race.wait(30s)
  plain.wait(30s)
  expect race.news("bo")
    == [call, warning, "* you're left out of the heat, since your hull has no rear notch"]
  expect race.news("ann").last() == off
  expect race.boat("ann").voyage?.progress.has_started == true
  expect wording.status(race.boat("ann"), race.film)
    == wording.status(plain.boat("ann"), plain.film)
  expect race.boat("bo").voyage is none and race.boat("bo").hull == hull.Hull()
  expect wording.heats(race) == "no heat yet"

  race.join("onlooker")
  for round in 0..1_000 {
    _ = race.enter("ann", none)
    race.withdraw("ann")
    if round % 20 == 0 { race.advance() }
  }

  expect wording.heats(race) == "no heat yet\nnext: in 20.0s"
  race.wait(1m)
  expect race.news("onlooker") == [call] and wording.heats(race) == "no heat yet"
}

test "an entrant who is left out doesn't stop the rest, and one who refolds in time starts" {
  var race = pond_with_entrants(["ann", "bo", "cy"])
  for name in ["bo", "cy"] { race.give_order(name, :fold) }
  race.wait(29800ms)
  race.give_order("cy", :cut(:rear, 1))
  race.advance()
  expect race.news("ann").last() == go and race.news("cy").last() == go
  expect race.news("bo").last() != go and race.boat("bo").voyage is none
  expect race.withdraw(each("ann", "bo")) fails :not_entered
}

test "a heat starts behind an idle boat, which stays where it is" {
  var race = pond_with_entrants(["ann", "bo"])
  race.join("cy")
  race.give_order("cy", :launch(4))
  before = race.boat("cy")
  race.wait(30s)
  expect race.is_ready_at("ann", 10, 3) and race.is_ready_at("bo", 10, 4)
  expect race.boat("cy").voyage?.motion == before.voyage?.motion
  expect race.boat("cy").hull == before.hull
}

test "a heat starts though idle boats fill one of its lanes" {
  var race = pond_with_entrants(["ann", "bo"])
  idlers = List.filled_by(each(4, 498), i => Name("idle-{i}"))
  for name in idlers {
    race.join(name)
    race.give_order(name, :launch(4))
  }

  race.wait(30s)
  if idlers.size == 4 { expect race.is_ready_at("ann", 11, 3) }
  start = race.boat("bo").position() else panic("bo is ashore")
  expect course.lane_of(start) == 4
  expect race.positions().count(other => start.squared_distance_to(other) < 200 * 200) == 1
}

test "entrants who wait in each other's places are all lifted before any is launched" {
  var race = pond_with_entrants(["ann", "bo"])
  race.give_order("ann", :launch(4))
  race.give_order("bo", :launch(3))
  race.wait(30s)
  expect race.is_ready_at("ann", 11, 3) and race.is_ready_at("bo", 11, 4)
}

test "an entrant who is out on a lap is brought back clean and full, and the film stays" {
  var race = pond_with_entrants(["ann", "bo"])
  for order in [Order.load, :launch(none), :release(:rear, 4_000)] { race.give_order("ann", order) }

  race.wait(29800ms)
  expect not race.boat("ann").can_load() and race.boat("ann").hull.notch(:rear).soap > 0
  var plain = copy race
  plain.withdraw("ann")
  race.advance()
  plain.advance()
  expect race.is_ready_at("ann", 11, 3) and race.film == plain.film
}

// ## The race

// At GO, with the news so far read.
fn heat_between(names: [Name]) -> Race {
  var race = pond_with_entrants(names)
  race.wait(30s)
  for name in names { expect race.news(name).last() == go }

  race
}

// Takes one tick, in which those boats cross the gate with that mark.
fn Race.cross(edit self, names: [Name], mark: Char) {
  gate = course.gates.first_where(each => each.mark == mark) else course.start_line
  for name in names { tow_to(edit @racers.at_to_edit(name).boat, gate) }

  @advance()
}

fn Race.cross_each(edit self, names: [Name], marks: Str) {
  for mark in marks.chars { @cross(names, mark) }
}

fn Race.wait_until(edit self, since_go: Duration) {
  @wait(since_go - 200ms * (@heat?.ticks else panic("no heat has started")))
}

fn Race.cross_at(edit self, since_go: Duration, names: [Name], mark: Char) {
  @wait_until(since_go - 200ms)
  @cross(names, mark)
}

fn Race.shown(self) -> List<Text> { wording.heats(self).lines().map(line => Text(line)) }

fn Race.heat_status(self, name: Name) -> Text? {
  last = try wording.racer_status(self, name).lines().last()
  if last.starts_with("heat") { last } else { none }
}

fn as_news(lines: [Text]) -> List<Text> { lines.map(line => "* {line}") }

test "gates that were passed before GO don't count, though a lap that ends on that tick is posted" {
  var race = pond_with_entrants(["ann", "bo"])
  race.give_order("ann", :launch(none))
  race.cross_each(["ann"], "S123")
  race.wait(29s)
  finishes = each(false, true)
  if finishes { race.cross(["ann"], 'S') } else { race.advance() }

  expect race.news("ann").last() == go and race.is_ready_at("ann", 11, 3)
  expect race.take_unposted()?.name == if finishes { "ann" } else { none }
  expect race.shown()[1] == " 1. ann              no gate yet"

  race.cross(["ann"], 'S')
  expect race.shown()[1] == " 1. ann              gate S at 0.2s"
  expect race.take_unposted() is none
}

test "a heat is timed from GO, and ends at 240 seconds for a boat that missed a gate" {
  var race = heat_between(["ann", "bo"])
  race.join("cy")
  race.cross_at(4s, ["ann", "bo"], 'S')
  race.cross_at(30s, ["ann", "bo"], '1')
  race.cross(["ann"], '2')
  race.cross(["ann", "bo"], '3')
  race.cross_at(81200ms, ["ann"], 'S')
  for name in ["ann", "bo"] {
    expect race.news(name).last() == "* ann finished the heat in 81.2s"
  }

  expect race.news("cy") == []
  expect race.take_unposted() == Standing { name: "ann", lap: Lap { ticks: 386, soap: 0 } }

  expect race.heat_status("bo") == "heat: place 2 of 2 at 81.2s"
  expect race.heat_status("ann") is none and race.heat_status("cy") is none

  race.give_order("ann", :lift)
  places: List<Text> = [
    " 1. ann              finished in 81.2s",
    " 2. bo               gate 1 at 30.0s",
  ]
  race.wait_until(239800ms)
  expect race.shown() == ["heat at 239.8s"] + places and race.news("cy") == []
  race.advance()
  result = race.shown()
  expect result == ["last heat"] + places and race.heat_status("bo") is none
  for name in ["ann", "bo", "cy"] { expect race.news(name) == as_news(result) }

  race.cross_each(["bo"], "23S")
  expect race.take_unposted()?.name == "bo"
  race.give_order("bo", :lift)
  race.leave("bo")
  race.wait(1m)
  expect race.shown() == result and race.news("ann") == [] and race.news("cy") == []
}

test "finishers on one tick share a place, and the retired stay retired" {
  var race = heat_between(["zed", "ann", "bo", "cy", "di"])
  race.cross_each(["zed", "ann", "bo", "cy", "di"], "S1")
  race.cross_each(["zed", "ann", "di"], "23")
  race.give_order("di", :lift)
  race.cross_at(45s, ["cy"], '2')
  race.cross_at(47s, ["bo"], '2')
  race.cross_at(80s, ["ann", "zed"], 'S')
  expect race.news("di").last_items(2)
    == ["* zed finished the heat in 80.0s", "* ann finished the heat in 80.0s"]
  places: List<Text> = [
    " 1. zed              finished in 80.0s",
    " 1. ann              finished in 80.0s",
    " 3. cy               gate 2 at 45.0s",
    " 4. bo               gate 2 at 47.0s",
    "  - di               retired",
  ]
  expect race.shown()[1..] == places

  race.give_order("di", :launch(none))
  race.cross_each(["di", "ann"], "S123S")
  expect race.shown()[1..] == places

  expect race.heat_status("di") is none
  expect race.heat_status("bo") == "heat: place 4 of 5 at 81.0s"

  race.leave("bo")
  race.get_ready(["bo"])
  race.give_order("bo", :launch(none))
  expect race.heat_status("bo") is none
  race.cross_each(["bo"], "S123S")
  expect race.shown()[4..] == ["  - di               retired", "  - bo               retired"]
}

test "whoever takes the name of a racer who has left hears of no finish" {
  var race = heat_between(["ann", "bo", "cy"])
  race.cross_each(["ann"], "S123S")
  for name in ["ann", "bo"] {
    race.leave(name)
    race.join(name)
  }

  race.cross_each(["cy"], "S123S")
  expect race.shown()[1] == " 1. ann              finished in 1.0s"
  for name in ["ann", "bo"] { expect race.news(name) == as_news(race.shown()) }
}

test "the next heat is called only when this one ends, and the result stays until it starts" {
  var race = heat_between(["ann", "bo"])
  race.get_ready(["cy"])
  expect race.enter("ann", none) == 3 and race.enter("cy", none) == 4
  race.give_order("bo", :lift)
  race.wait(1m)
  expect race.shown().last() == "next: ann (3), cy (4)" and race.news("cy") == []

  race.cross_each(["ann"], "S123S")
  result: List<Text> = [
    "last heat",
    " 1. ann              finished in 61.0s",
    "  - bo               retired",
  ]
  for name in ["ann", "bo", "cy"] {
    expect race.news(name).last_items(4) == as_news(result) + [call]
  }

  race.wait(29800ms)
  expect race.shown() == result + ["next: ann (3), cy (4) in 0.2s"]
  race.advance()
  expect race.shown()
    == ["heat at 0.0s", " 1. ann              no gate yet", " 1. cy               no gate yet"]
}

test "a heat ends as soon as its last racer retires, and one who leaves isn't entered in the next" {
  var race = heat_between(["ann", "bo"])
  _ = race.enter("bo", none)
  race.give_order("ann", :lift)
  leaves = each(false, true)
  if leaves { race.leave("bo") } else { race.give_order("bo", :lift) }

  result: List<Text> = ["last heat", "  - ann              retired", "  - bo               retired"]
  expect race.news("ann") == as_news(result) + if leaves { [] } else { [call] }

  // A heat that's off leaves that result showing.
  race.wait(30s)
  expect race.shown() == result and race.news("ann") == []
}
