// Heats, a tick at a time.
import ./motion { Motion }

const call = "* a heat starts in 30s. To race, type: enter"
const warning = "* 5s to the heat"
const go = "* GO! To go forward, type: rear"
const off = "* the heat is off, for want of rivals"

// The racers cut their notches, but don't load.
fn Race.get_ready(edit self, names: [Name]) {
  for name in names {
    @join(name)
    for order in [Order.cut(:rear, 2), :cut(:left, 2), :cut(:right, 1)] { @give_order(name, order) }
  }
}

fn pond_with_entrants(names: [Name]) -> Race {
  var race = Race {}
  race.get_ready(names)
  for name in names { _ = race.enter(name, none) }

  race
}

fn Race.wait(edit self, time: Duration) {
  for _ in 0..time.ms() / 200 { @advance() }
}

fn Race.news(edit self, name: Name) -> List<Text> {
  @take_outbox(name).text.lines().map(line => Text(line))
}

fn Race.is_ready_at(self, name: Name, column: Int, lane: Lane) -> Bool {
  var fresh = Boat()
  for order in [Order.cut(:rear, 2), :cut(:left, 2), :cut(:right, 1), :load] { fresh.obey(order) }

  boat = @boat(name)
  boat.hull == fresh.hull
    and boat.voyage is some(voyage)
    and not voyage.progress.has_started
    and voyage.motion
      == Motion.at_rest(Point { x: 10_000 * column + 5_000, y: 10_000 * lane + 5_000 }, 9_000)
}

test "everyone gets the call, and entrants get the warning at 25 seconds and GO at 30" {
  var race = Race {}
  race.join("cy")
  race.get_ready(["ann", "bo"])
  expect race.enter("ann", none) == 3 and race.enter("bo", none) == 4
  for name in ["ann", "bo", "cy"] { expect race.news(name) == [call] }

  race.wait(5s)
  expect wording.heats(race) == "no heat yet\nnext: ann (3), bo (4) in 25.0s"
  for (time, notice) in [(20s, warning), (5s, go)] {
    race.wait(time - 200ms)
    expect race.news("ann") == [] and race.boat("ann").voyage is none
    race.advance()
    expect race.news("ann") == [notice] and race.news("bo") == [notice]
  }

  expect race.is_ready_at("ann", 11, 3) and race.is_ready_at("bo", 11, 4)
  expect race.news("cy") == [] and race.boat("cy").hull == hull.Hull()
}

test "a heat with one fit entrant is off, and her boat sails on as if she hadn't entered" {
  var race = pond_with_entrants(["ann", "bo"]), plain = Race {}
  plain.get_ready(["ann"])
  for order in [Order.load, :launch(none), :release(:rear, 2_000)] {
    race.give_order("ann", order)
    plain.give_order("ann", order)
  }

  race.give_order("bo", :fold)
  race.wait(30s)
  plain.wait(30s)
  expect race.news("bo")
    == [call, warning, "* you're left out of the heat, since your hull has no rear notch"]
  expect race.news("ann").last() == off
  expect race.boat("ann").voyage?.progress.has_started == true
  expect wording.status(race.boat("ann"), race.film)
    == wording.status(plain.boat("ann"), plain.film)
  expect race.boat("bo").voyage is none and race.boat("bo").hull == hull.Hull()
  expect wording.heats(race) == "no heat yet"

  race.join("onlooker")
  for round in 0..1_000 {
    _ = race.enter("ann", none)
    race.withdraw("ann")
    if round % 20 == 0 { race.advance() }
  }

  expect wording.heats(race) == "no heat yet\nnext: in 20.0s"
  race.wait(1m)
  expect race.news("onlooker") == [call] and wording.heats(race) == "no heat yet"
}

test "an entrant who is left out doesn't stop the rest, and one who refolds in time starts" {
  var race = pond_with_entrants(["ann", "bo", "cy"])
  for name in ["bo", "cy"] { race.give_order(name, :fold) }
  race.wait(29800ms)
  race.give_order("cy", :cut(:rear, 1))
  race.advance()
  expect race.news("ann").last() == go and race.news("cy").last() == go
  expect race.news("bo").last() != go and race.boat("bo").voyage is none
  expect race.withdraw(each("ann", "bo")) fails :not_entered
}

test "a heat starts behind an idle boat, which stays where it is" {
  var race = pond_with_entrants(["ann", "bo"])
  race.join("cy")
  race.give_order("cy", :launch(4))
  before = race.boat("cy")
  race.wait(30s)
  expect race.is_ready_at("ann", 10, 3) and race.is_ready_at("bo", 10, 4)
  expect race.boat("cy").voyage?.motion == before.voyage?.motion
  expect race.boat("cy").hull == before.hull
}

test "a heat starts though idle boats fill one of its lanes" {
  var race = pond_with_entrants(["ann", "bo"])
  idlers = List.filled_by(each(4, 498), i => Name("idle-{i}"))
  for name in idlers {
    race.join(name)
    race.give_order(name, :launch(4))
  }

  race.wait(30s)
  if idlers.size == 4 { expect race.is_ready_at("ann", 11, 3) }
  start = race.boat("bo").position() else panic("bo is ashore")
  expect course.lane_of(start) == 4
  expect race.positions().count(other => start.squared_distance_to(other) < 200 * 200) == 1
}

test "entrants who wait in each other's places are all lifted before any is launched" {
  var race = pond_with_entrants(["ann", "bo"])
  race.give_order("ann", :launch(4))
  race.give_order("bo", :launch(3))
  race.wait(30s)
  expect race.is_ready_at("ann", 11, 3) and race.is_ready_at("bo", 11, 4)
}

test "an entrant who is out on a lap is brought back clean and full, and the film stays" {
  var race = pond_with_entrants(["ann", "bo"])
  for order in [Order.load, :launch(none), :release(:rear, 4_000)] { race.give_order("ann", order) }

  race.wait(29800ms)
  expect not race.boat("ann").can_load() and race.boat("ann").hull.notch(:rear).soap > 0
  var plain = copy race
  plain.withdraw("ann")
  race.advance()
  plain.advance()
  expect race.is_ready_at("ann", 11, 3) and race.film == plain.film
}
