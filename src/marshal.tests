// Heats, a tick at a time.
import random
import ./helpers { motion_of, ready_boat }
import ./motion { Motion }
import ./race_helpers {
  cross, cross_each, join_and_cut, not_posted, run_for, spend_side_by_side, take_news, tow,
}

const call = "* a heat starts in 30s. To race, type: enter"
const warning = "* 5s to the heat"
const go = "* GO! To go forward, type: rear"
const off = "* the heat is off, for want of rivals"

fn pond_with_entrants(names: [Name]) -> Race {
  var race = Race {}
  join_and_cut(edit race, names)
  for name in names { _ = race.enter(name, none) }

  race
}

fn Race.is_ready_at(self, name: Name, column: Int, lane: Lane) -> Bool {
  boat = @boat(name)
  boat.hull == ready_boat().hull
    and boat.voyage is some(voyage)
    and not voyage.progress.has_started()
    and voyage.motion
      == Motion.at_rest(Point { x: 10_000 * column + 5_000, y: 10_000 * lane + 5_000 }, 9_000)
}

test "everyone gets the call, and entrants get the warning at 25 seconds and GO at 30" {
  var race = Race {}
  race.join("cy")
  join_and_cut(edit race, ["ann", "bo"])
  expect race.enter("ann", none) == 3 and race.enter("bo", none) == 4
  for name in ["ann", "bo", "cy"] { expect take_news(edit race, name) == [call] }

  run_for(edit race, 5s)
  expect wording.heat_report(race) == "no heat yet\nnext: ann (3), bo (4) in 25.0s"
  for (time, notice) in [(20s, warning), (5s, go)] {
    run_for(edit race, time - 200ms)
    expect take_news(edit race, "ann") == [] and race.boat("ann").voyage is none
    race.advance()
    expect take_news(edit race, "ann") == [notice] and take_news(edit race, "bo") == [notice]
  }

  expect race.is_ready_at("ann", 11, 3) and race.is_ready_at("bo", 11, 4)
  expect take_news(edit race, "cy") == [] and race.boat("cy").hull == hull.Hull()
  expect wording.heat_report(race).lines()
    == ["heat at 0.0s", " 1. ann              no gate yet", " 1. bo               no gate yet"]
}

test "a heat with one fit entrant is off, and her boat sails on as if she hadn't entered" {
  var race = pond_with_entrants(["ann", "bo"]), plain = Race {}
  join_and_cut(edit plain, ["ann"])
  for order in [Order.load, :launch(none), :release(:rear, 2_000)] {
    race.give_order("ann", order)
    plain.give_order("ann", order)
  }

  race.give_order("bo", :fold)
  run_for(edit race, 30s)
  run_for(edit plain, 30s)
  expect take_news(edit race, "bo")
    == [call, warning, "* you're left out of the heat, since your hull has no rear notch"]
  expect take_news(edit race, "ann").last() == off
  expect race.boat("ann").voyage?.progress.has_started() == true
  expect wording.status(race.boat("ann"), race.film)
    == wording.status(plain.boat("ann"), plain.film)
  expect race.boat("bo").voyage is none and race.boat("bo").hull == hull.Hull()
  expect wording.heat_report(race) == "no heat yet"

  race.join("onlooker")
  for round in 0..1_000 {
    _ = race.enter("ann", none)
    race.withdraw("ann")
    if round % 20 == 0 { race.advance() }
  }

  expect wording.heat_report(race) == "no heat yet\nnext: in 20.0s"
  run_for(edit race, 1m)
  expect take_news(edit race, "onlooker") == [call] and wording.heat_report(race) == "no heat yet"
}

test "an entrant who is left out doesn't stop the rest, and one who refolds in time starts" {
  var race = pond_with_entrants(["ann", "bo", "cy"])
  for name in ["bo", "cy"] { race.give_order(name, :fold) }
  run_for(edit race, 29800ms)
  race.give_order("cy", :cut(:rear, 1))
  race.advance()
  expect take_news(edit race, "ann").last() == go and take_news(edit race, "cy").last() == go
  expect take_news(edit race, "bo").last() != go and race.boat("bo").voyage is none
  expect race.withdraw(each("ann", "bo")) fails :not_entered
}

test "a heat starts behind an idle boat, which stays where it is" {
  var race = pond_with_entrants(["ann", "bo"])
  race.join("cy")
  race.give_order("cy", :launch(4))
  before = race.boat("cy")
  run_for(edit race, 30s)
  expect race.is_ready_at("ann", 10, 3) and race.is_ready_at("bo", 10, 4)
  expect race.boat("cy").voyage?.motion == before.voyage?.motion
  expect race.boat("cy").hull == before.hull
}

test "a heat starts though idle boats fill one of its lanes" {
  var race = pond_with_entrants(["ann", "bo"])
  idlers = List.filled_by(each(4, 498), i => Name("idle-{i}"))
  for name in idlers {
    race.join(name)
    race.give_order(name, :launch(4))
  }

  run_for(edit race, 30s)
  start = race.boat("bo").position() else panic("bo is ashore")
  expect course.lane_of(start) == 4 and motion_of(race.boat("ann")).position.x == start.x
  expect race.positions().count(other => start.squared_distance_to(other) < 200 * 200) == 1
}

test "idle boats in one lane give its entrant no head start, and stay where they are" {
  var race = Race {}
  join_and_cut(edit race, ["ann", "bo"])
  idlers = List.filled_by(each(1, 4), i => Name("idle-{i}"))
  for name in idlers {
    race.join(name)
    race.give_order(name, :launch(4))
  }

  expect race.enter("ann", 1) == 1 and race.enter("bo", 4) == 4
  before = idlers.map(name => motion_of(race.boat(name)))
  run_for(edit race, 30s)
  (anns, bos) = (motion_of(race.boat("ann")).position, motion_of(race.boat("bo")).position)
  expect anns.x == bos.x and course.lane_of(anns) == 1 and course.lane_of(bos) == 4
  expect idlers.map(name => motion_of(race.boat(name))) == before
  if idlers.size == 1 {
    expect race.is_ready_at("ann", 10, 1) and race.is_ready_at("bo", 10, 4)
  }
}

test "six start level among 494 idle boats, each in its lane and off every other's spot" {
  names = List.filled_by(6, i => Name("r{i}"))
  var race = pond_with_entrants(names)
  run_for(edit race, 29800ms)
  lanes_used = each(1, 6)
  for i in 0..494 {
    race.join("idle-{i}")
    race.give_order("idle-{i}", :launch(i % lanes_used + 1))
  }

  race.advance()
  starts = names.map(name => motion_of(race.boat(name)).position)
  expect starts.map(start => course.lane_of(start)) == [3, 4, 2, 5, 1, 6]
  for start in starts {
    expect start.x == starts[0].x and course.is_by_dock(start)
    expect race.positions().count(other => start.squared_distance_to(other) < 200 * 200) == 1
  }
}

test "entrants who wait in each other's places are all lifted before any is launched" {
  var race = pond_with_entrants(["ann", "bo"])
  race.give_order("ann", :launch(4))
  race.give_order("bo", :launch(3))
  run_for(edit race, 30s)
  expect race.is_ready_at("ann", 11, 3) and race.is_ready_at("bo", 11, 4)
}

test "an entrant who is out on a lap is brought back clean and full, and the film stays" {
  var race = pond_with_entrants(["ann", "bo"])
  for order in [Order.load, :launch(none), :release(:rear, 4_000)] { race.give_order("ann", order) }

  run_for(edit race, 29800ms)
  expect not race.boat("ann").can_load() and race.boat("ann").hull.notch(:rear).soap > 0
  var plain = copy race
  plain.withdraw("ann")
  race.advance()
  plain.advance()
  expect race.is_ready_at("ann", 11, 3) and race.film == plain.film
}

// ## The race

// At GO, with the news so far read.
fn heat_between(names: [Name]) -> Race {
  var race = pond_with_entrants(names)
  run_for(edit race, 30s)
  for name in names { expect take_news(edit race, name).last() == go }

  race
}

fn Race.wait_until(edit self, since_go: Duration) {
  run_for(edit self, since_go - 200ms * (@heat?.ticks else panic("no heat has started")))
}

fn Race.cross_at(edit self, since_go: Duration, names: [Name], mark: Char) {
  @wait_until(since_go - 200ms)
  cross(edit self, names, mark)
}

fn Race.shown(self) -> List<Text> { wording.heat_report(self).lines().map(line => Text(line)) }

fn Race.heat_status(self, name: Name) -> Text? {
  last = try wording.racer_status(self, name).lines().last()
  if last.starts_with("heat") { last } else { none }
}

fn as_news(lines: [Text]) -> List<Text> { lines.map(line => "* {line}") }

test "gates that were passed before GO don't count, though a lap that ends on that tick is posted" {
  var race = pond_with_entrants(["ann", "bo"])
  for order in [Order.load, :launch(none), :release(:rear, 20)] { race.give_order("ann", order) }

  cross_each(edit race, ["ann"], "S123")
  run_for(edit race, 29s)
  finishes = each(false, true)
  if finishes { cross(edit race, ["ann"], 'S') } else { race.advance() }

  expect take_news(edit race, "ann").last() == go and race.is_ready_at("ann", 11, 3)
  expect race.take_unposted()?.name == if finishes { "ann" } else { none }
  expect race.shown()[1] == " 1. ann              no gate yet"

  cross(edit race, ["ann"], 'S')
  expect race.shown()[1] == " 1. ann              gate S at 0.2s"
  expect race.take_unposted() is none
}

test "a heat is timed from GO, and ends at 240 seconds for a boat that missed a gate" {
  var race = heat_between(["ann", "bo"])
  race.join("cy")
  race.cross_at(4s, ["ann", "bo"], 'S')
  race.cross_at(30s, ["ann", "bo"], '1')
  race.give_order("ann", :release(:rear, 10))
  cross(edit race, ["ann"], '2')
  cross(edit race, ["ann", "bo"], '3')
  race.cross_at(81200ms, ["ann"], 'S')
  for name in ["ann", "bo"] {
    expect take_news(edit race, name).last() == "* ann finished the heat in 81.2s"
  }

  expect take_news(edit race, "cy") == []
  expect race.take_unposted() == QueuedLap { name: "ann", lap: Lap { ticks: 386, soap: 10 } }

  expect race.heat_status("bo") == "heat: place 2 of 2 at 81.2s"
  expect race.heat_status("ann") is none and race.heat_status("cy") is none

  race.give_order("ann", :lift)
  places: List<Text> = [
    " 1. ann              finished in 81.2s",
    " 2. bo               gate 1 at 30.0s",
  ]
  race.wait_until(239800ms)
  expect race.shown() == ["heat at 239.8s"] + places and take_news(edit race, "cy") == []
  race.advance()
  result = race.shown()
  expect result == ["last heat"] + places and race.heat_status("bo") is none
  for name in ["ann", "bo", "cy"] { expect take_news(edit race, name) == as_news(result) }

  race.give_order("bo", :release(:rear, 10))
  cross_each(edit race, ["bo"], "23S")
  expect race.take_unposted()?.name == "bo"
  race.give_order("bo", :lift)
  race.leave("bo")
  run_for(edit race, 1m)
  expect race.shown() == result
    and take_news(edit race, "ann") == []
    and take_news(edit race, "cy") == []
}

test "a lap that isn't posted still finishes the heat, in the same place" {
  var race = heat_between(["ann", "bo"])
  cross_each(edit race, ["ann", "bo"], "S")
  spend_side_by_side(edit race, 1_000, 2_000, east: 10_000)
  cross_each(edit race, ["ann"], "123S")
  expect race.take_unposted() is none
  expect take_news(edit race, "ann").last_items(2)
    == [not_posted, "* ann finished the heat in 41.0s"]

  cross_each(edit race, ["bo"], "123S")
  expect race.take_unposted()?.name == "bo"
  expect race.shown()[1..]
    == [" 1. ann              finished in 41.0s", " 2. bo               finished in 41.8s"]
}

test "finishers on one tick share a place, and the retired stay retired" {
  var race = heat_between(["zed", "ann", "bo", "cy", "di"])
  cross_each(edit race, ["zed", "ann", "bo", "cy", "di"], "S1")
  cross_each(edit race, ["zed", "ann", "di"], "23")
  race.give_order("di", :lift)
  race.cross_at(45s, ["cy"], '2')
  race.cross_at(47s, ["bo"], '2')
  race.cross_at(80s, ["ann", "zed"], 'S')
  expect take_news(edit race, "di").last_items(2)
    == ["* zed finished the heat in 80.0s", "* ann finished the heat in 80.0s"]
  places: List<Text> = [
    " 1. zed              finished in 80.0s",
    " 1. ann              finished in 80.0s",
    " 3. cy               gate 2 at 45.0s",
    " 4. bo               gate 2 at 47.0s",
    "  - di               retired",
  ]
  expect race.shown()[1..] == places

  race.give_order("di", :launch(none))
  cross_each(edit race, ["di", "ann"], "S123S")
  expect race.shown()[1..] == places

  expect race.heat_status("di") is none
  expect race.heat_status("bo") == "heat: place 4 of 5 at 81.0s"

  race.leave("bo")
  join_and_cut(edit race, ["bo"])
  race.give_order("bo", :launch(none))
  expect race.heat_status("bo") is none
  cross_each(edit race, ["bo"], "S123S")
  expect race.shown()[4..] == ["  - di               retired", "  - bo               retired"]
}

test "whoever takes the name of a racer who has left hears of no finish" {
  var race = heat_between(["ann", "bo", "cy"])
  cross_each(edit race, ["ann"], "S123S")
  for name in ["ann", "bo"] {
    race.leave(name)
    race.join(name)
  }

  cross_each(edit race, ["cy"], "S123S")
  expect race.shown()[1] == " 1. ann              finished in 1.0s"
  for name in ["ann", "bo"] { expect take_news(edit race, name) == as_news(race.shown()) }
}

test "the next heat is called only when this one ends, and the result stays until it starts" {
  var race = heat_between(["ann", "bo"])
  join_and_cut(edit race, ["cy"])
  expect race.enter("ann", none) == 3 and race.enter("cy", none) == 4
  race.give_order("bo", :lift)
  run_for(edit race, 1m)
  expect race.shown().last() == "next: ann (3), cy (4)" and take_news(edit race, "cy") == []

  cross_each(edit race, ["ann"], "S123S")
  result: List<Text> = [
    "last heat",
    " 1. ann              finished in 61.0s",
    "  - bo               retired",
  ]
  for name in ["ann", "bo", "cy"] {
    expect take_news(edit race, name).last_items(4) == as_news(result) + [call]
  }

  run_for(edit race, 29800ms)
  expect race.shown() == result + ["next: ann (3), cy (4) in 0.2s"]
  race.advance()
  expect race.shown()
    == ["heat at 0.0s", " 1. ann              no gate yet", " 1. cy               no gate yet"]
}

test "a heat ends as soon as its last racer retires, and one who leaves isn't entered in the next" {
  var race = heat_between(["ann", "bo"])
  _ = race.enter("bo", none)
  race.give_order("ann", :lift)
  leaves = each(false, true)
  if leaves { race.leave("bo") } else { race.give_order("bo", :lift) }

  result: List<Text> = ["last heat", "  - ann              retired", "  - bo               retired"]
  expect take_news(edit race, "ann") == as_news(result) + if leaves { [] } else { [call] }

  // A heat that's off leaves that result showing.
  run_for(edit race, 30s)
  expect race.shown() == result and take_news(edit race, "ann") == []
}

test "a racer who is towed keeps her place, and finishes the heat" {
  var race = heat_between(["ann", "bo"])
  cross_each(edit race, ["ann", "bo"], "S")
  race.cross_at(30s, ["ann", "bo"], '1')
  race.cross_at(47s, ["ann"], '2')
  run_for(edit race, 10s)
  (places, bos) = (race.shown(), race.boat("bo"))
  expect tow(edit race, "ann") == "you're back at gate 2"
  expect race.shown() == places and places[1] == " 1. ann              gate 2 at 47.0s"
  expect race.boat("bo").voyage?.motion == bos.voyage?.motion and race.boat("bo").hull == bos.hull

  cross(edit race, ["ann"], '3')
  race.cross_at(90s, ["ann"], 'S')
  expect race.shown()[1] == " 1. ann              finished in 90.0s"
}

// ## A plain model of heats
// It follows the rules in README.md and NOTES.md, and uses none of the code that it checks.

// Each connection is a new guest, whatever their name.
data Guest { name: Name, has_notch: Bool = true, lane: Int? = none, news: List<Text> = [] }

// `times` has the time of each gate that's been passed.
data Runner { guest: Int, name: Name, lane: Int, times: List<Int> = [], has_retired: Bool = false }

data Model {
  guests: List<Guest> = [],
  runners: List<Runner> = [],
  now: Int = 0,
  due: Int? = none,
  began: Int? = none,  // This is none unless a heat is running.
}

fn tenths(ticks: Int) -> Text { "{ticks / 5}.{ticks % 5 * 2}s" }

fn Runner.is_racing(self) -> Bool { not @has_retired and @times.size < 5 }

fn Runner.beats(self, other: Runner) -> Bool {
  if @has_retired or other.has_retired { return not @has_retired }
  if @times.size != other.times.size { return @times.size > other.times.size }
  @times.last() is some(mine) and other.times.last() is some(theirs) and mine < theirs
}

fn Model.place(self, runner: Runner) -> Int { 1 + @runners.count(other => other.beats(runner)) }

fn Model.result(self) -> List<Text> {
  if @runners.is_empty() { return ["no heat yet"] }
  var lines: List<Text> = [@began.map(began => "heat at {tenths(@now - began)}") else "last heat"]
  for runner in @runners.sorted_by(each => (@place(each), each.lane)) {
    (place, name) = (@place(runner), runner.name.pad_end(16))
    lines.push(match runner.times {
      _ if runner.has_retired => "  - {name} retired"
      [] => " {place}. {name} no gate yet"
      [_, _, _, _, time] => " {place}. {name} finished in {tenths(time)}"
      [.., time] => " {place}. {name} gate {Char("S123"[runner.times.size - 1])} at {tenths(time)}"
    })
  }

  lines
}

fn Model.shown(self) -> List<Text> {
  entrants = @guests.filter_map(guest => guest.lane.map(lane => (lane, "{guest.name} ({lane})")))
  var words = List<Text>()
  if not entrants.is_empty() { words.push(entrants.sorted().map(pair => pair.1).join(", ")) }
  if @due is some(due) { words.push("in {tenths(due - @now)}") }
  @result() + if words.is_empty() { [] } else { ["next: {words.join(" ")}"] }
}

fn Model.status(self, guest: Int) -> Text? {
  began = try @began
  runner = try @runners.first_where(each => each.guest == guest and each.is_racing())
  "heat: place {@place(runner)} of {@runners.size} at {tenths(@now - began)}"
}

fn Model.enter(edit self, guest: Int, named: Int?) -> Int? {
  if @guests[guest].lane is not none or not @guests[guest].has_notch { return none }
  wanted: List<Int> = if named is some(lane) { [lane] } else { [3, 4, 2, 5, 1, 6] }
  lane = try wanted.filter(each => not @guests.any(other => other.lane == each)).first()
  @guests[guest].lane = lane
  lane
}

fn Model.retire(edit self, guest: Int) {
  for edit runner in @runners {
    if @began is not none and runner.guest == guest and runner.is_racing() {
      runner.has_retired = true
    }
  }
}

// The rules that apply after anything happens.
fn Model.settle(edit self) {
  var news = List<Text>()
  if @began is some(began)
      and (@now == began + 1_200 or not @runners.any(each => each.is_racing())) {
    @began = none
    news = as_news(@result())
  }

  if @began is none and @due is none and @guests.any(guest => guest.lane is not none) {
    @due = @now + 150
    news.push(call)
  }

  for edit guest in @guests { guest.news.extend(news) }
}

fn Model.tick(edit self, crossers: [Int], mark: Char) {
  @now += 1
  audience = @runners.map(runner => runner.guest)
  for edit runner in @runners {
    began = @began else break
    if not runner.is_racing() or not crossers.has(runner.guest) { continue }
    if Char("S123S"[runner.times.size]) == mark { runner.times.push(@now - began) }
    if runner.is_racing() { continue }
    for guest in audience {
      @guests[guest].news.push("* {runner.name} finished the heat in {tenths(@now - began)}")
    }
  }

  for edit guest in @guests {
    if @due == @now + 25 and guest.lane is not none { guest.news.push(warning) }
  }

  if @due == @now { @start() }
  @settle()
}

fn Model.start(edit self) {
  @due = none
  var ready = List<Runner>()
  for index, edit guest in @guests {
    lane = guest.lane.take() else continue
    if guest.has_notch {
      ready.push(Runner { guest: index, name: guest.name, lane })
    } else {
      guest.news.push("* you're left out of the heat, since your hull has no rear notch")
    }
  }

  for runner in ready {
    @guests[runner.guest].news.push(if ready.size < 2 { off } else { go })
  }

  if ready.size >= 2 {
    (@runners, @began) = (ready.sorted_by(runner => runner.lane), @now)
  }
}

type FieldSize = Int where 2 <= it <= 7

test "whatever racers do, heats agree with the model" (size: FieldSize, seed: u64) {
  var race = Race {}, model = Model {}, rng = random.new(seed)
  names = List.filled_by(size, seat => Name("r{seat}"))
  join_and_cut(edit race, names)
  model.guests = names.map(name => Guest { name })
  var guests = List.filled_by(size, seat => seat)  // Who holds each name.

  for _ in 0..300 {
    seat = rng.below(size)
    (name, guest) = (names[seat], guests[seat])
    match rng.below(56) {
      0..=9 => {
        named = Lane.of(rng.below(12))
        expect (some(race.enter(name, named)) catch _ { none }) == model.enter(guest, named)
      }
      10 => {
        if model.guests[guest].lane.take() is none {
          expect race.withdraw(name) fails :not_entered
        } else {
          race.withdraw(name)
        }
      }
      11 | 12 => {
        race.give_order(name, :lift) catch :ashore {}
        race.give_order(name, :fold)
        model.guests[guest].has_notch = rng.below(3) > 0
        if model.guests[guest].has_notch { race.give_order(name, :cut(:rear, 1)) }
        model.retire(guest)
      }
      13 => {
        race.leave(name)
        model.guests[guest].lane = none
        model.retire(guest)
        model.settle()
        join_and_cut(edit race, [name])
        guests[seat] = model.guests.size
        model.guests.push(Guest { name })
      }
      14..=16 => race.give_order(name, :launch(none)) catch :afloat {}
      17..=21 => {
        for _ in 0..rng.below(300) {
          race.advance()
          model.tick([], 'S')
        }
      }
      // A tow changes nothing in the model.
      22..=27 => race.give_order(name, :tow) catch :ashore | :not_started {}
      else => {
        mark = Char("S123"[rng.below(4)])
        seats = List
          .filled_by(size, each => each)
          .filter(each => race.boat(names[each]).voyage is not none and rng.below(3) > 0)
        cross(edit race, seats.map(each => names[each]), mark)
        model.tick(seats.map(each => guests[each]), mark)
      }
    }

    model.settle()
    expect race.shown() == model.shown()
    for each, holder in guests {
      expect race.heat_status(names[each]) == model.status(holder)
      expect take_news(edit race, names[each]).filter(line => not is_about_own_lap(line))
        == replace(edit model.guests[holder].news, [])
    }
  }
}

fn is_about_own_lap(line: Str) -> Bool {
  ["* you've crossed", "* gate", "* that doesn't", "* LAP", not_posted].any(
    start => line.starts_with(start)
  )
}
