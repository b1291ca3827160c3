// Whole races, sailed by pilots who type no faster than a person does.
import random
import tasks
import server/saved_state
import server/scenarios { run_command, set_disk_fault, start_command, stored_rows, wait }
import ./boat { glide_up_to, stop_at }
import ./board { database }
import ./chart
import ./helpers { boat_with, launched_boat, motion_of, sail_alone, steer, ticks_per_look }
import ./hull { Outlet }
import ./laps { Lap }
import ./officials
import ./race_helpers {
  cross, cross_each, gates_passed, not_posted, pond_after, pond_with, run_for, spend_side_by_side,
  status_of, steer_for, take_news, tow,
}
import ./surface
import ./motion

// These let other modules' tests set up what only a Race's own module can.

pub fn empty_pond(film: Film = Film()) -> Race { Race { film } }

pub fn edit_boat(edit race: Race, name: Name, change: fn(edit Boat)) {
  change(edit race.racers.at_to_edit(name).boat)
}

type Player = ann | bo
type Action = order(Player, Order) | rejoin(Player) | wait

test "whatever racers do, the pond accounts for each unit that leaves their boats" (
  actions: List<Action>,
) {
  var race = Race {}, seeped = 0
  for player in Player.all {
    race.racers.put(player.name, Racer { boat: launched_boat() })
  }

  for action in actions {
    match action {
      :order(player, order) => race.give_order(player.name, order) catch _ {}
      :rejoin(player) => {
        race.leave(player.name)
        race.join(player.name)
      }
      :wait => {
        before = soap_aboard(race)
        race.advance()
        seeped += before - soap_aboard(race)
      }
    }

    expect race.film.cells.sum() + race.film.skimmed + race.film.drained == seeped
  }
}

fn soap_aboard(race: Race) -> Int { race.names().sum(name => race.boat(name).hull.aboard()) }

test "two boats sail the same if their racers swap names" {
  var one = pond_with(["ann", "zed"]), other = pond_with(["ann", "zed"])
  seats: List<(Lane, Name, Name)> = [(3, "ann", "zed"), (4, "zed", "ann")]
  for (lane, name, swapped) in seats {
    for order in [Order.launch(lane), :release(:rear, 2_000)] {
      one.give_order(name, order)
      other.give_order(swapped, order)
    }
  }

  for _ in 0..30 * ticks_per_second {
    one.advance()
    other.advance()
    for (_, name, swapped) in seats { expect status_of(one, name) == status_of(other, swapped) }

    expect one.film == other.film
  }
}

type Lanes = List<Lane?> where 2 <= it.size <= 8

test "the same orders give the same race, whatever the names, and whoever joined first" (
  lanes: Lanes,
  seed: u64,
) {
  var rng = random.new(seed)
  names = List.filled_by(lanes.size, seat => Name("r{seat}"))
  aliases = List.filled_by(lanes.size, seat => Name("x{rng.below(1_000)}-{seat}"))
  var arrivals = copy aliases
  rng.shuffle(edit arrivals)

  var one = pond_with(names), other = pond_with(arrivals)
  for tick in 0..20 * ticks_per_second {
    for seat, lane in lanes {
      dab = Order.release(Outlet.all[rng.below(3)], rng.below(20) + 1)
      order: Order = if tick == 0 { :launch(lane) } else { dab }
      one.give_order(names[seat], order)
      other.give_order(aliases[seat], order)
    }

    one.advance()
    other.advance()
    expect one.film == other.film
    for seat, name in names {
      expect one.boat(name).voyage?.motion == other.boat(aliases[seat]).voyage?.motion
      expect one.take_outbox(name) == other.take_outbox(aliases[seat])
    }
  }
}

type Heaps = List<(u16, u32)> where it.size <= 8

// A tick that panicked would be undone, and would panic again each time that it was tried.
test "wild steering never stops the race, among heaps of soap of any size" (
  seed: u64,
  heaps: Heaps,
) {
  var race = Race {}, rng = random.new(seed)
  for (place, units) in heaps { race.film.add(chart.water[place % chart.water.size], units) }
  for lane in 1..=6 {
    race.racers.put("r{lane}", Racer { boat: boat_with([1, 1, 3], lane) })
  }

  for _ in 0..40 {
    for name in race.names() {
      outlet = Outlet.all[rng.below(3)]
      race.give_order(name, :load) catch :far_from_dock {}
      dab = Order.release(outlet, rng.below(300) + 1)
      race.give_order(name, dab) catch :too_little_soap(_) | :too_little_soap_far_out(_) {}
      expect wording.status(race.boat(name), race.film).starts_with("heading")
    }

    for _ in 0..10 { race.advance() }
  }

  expect race.tick == 400 and surface.draw(race, "r1").count("@") == 2  // One is in the legend.
}

test "soap outlasts the last racer, until the empty pond has cleared it" {
  var race = Race {}
  race.racers.put("ann", Racer { boat: launched_boat() })
  race.give_order("ann", :release(:rear, 500))
  for _ in 0..50 { race.advance() }

  left_behind = race.film
  race.leave("ann")
  expect race.film == left_behind and race.film.cells.sum() > 400
  for _ in 0..15_000 { race.advance() }

  expect race.film.cells.sum() == 0 and race.film.skimmed + race.film.drained == 500
}

// The boats are sailed twice: in a Race, and by hand on a film of their own.
test "a race of three agrees with a plain loop, and its laps wait in order though their racers leave" {
  var race = Race {}, film = Film(), finished = List<Standing>()
  for name in ["ann", "bo", "cy"] { race.join(name) }

  names = race.names()
  var boats = List.filled_by(3, index => boat_with([2, 2, 1], 2 * index + 1))
  for tick in 1..=600 * ticks_per_second {
    if tick % ticks_per_look == 1 {
      for index, edit boat in boats {
        steer(edit boat)
        race.racers.at_to_edit(names[index]).boat = boat
      }
    }

    race.advance()
    for boat in boats { boat.release_soap(edit film) }
    for index, edit boat in boats {
      name = names[index]
      if boat.advance(film) is some(:finished(lap, _)) { finished.push(Standing { name, lap }) }
      expect race.boat(name).voyage?.motion == boat.voyage?.motion
    }

    film.advance(tick)
    expect race.film == film
  }

  expect names.all(name => finished.any(standing => standing.name == name))
  for name in names { race.leave(name) }
  for standing in finished { expect race.take_unposted() == standing }

  expect race.take_unposted() is none
}

test "boats that finish on the same tick each have their lap sent, and only they are told" {
  var race = Race {}, boat = launched_boat(), film = Film()
  for tick in 0..120 * ticks_per_second {
    if tick % ticks_per_look == 0 { steer(edit boat) }
    for name in ["ann", "bo"] { race.racers.put(name, Racer { boat }) }
    if sail_alone(edit boat, edit film) is some(:finished(_, _)) { break }
  }

  race.join("cy")
  race.advance()
  expect List.filled_by(3, _ => race.take_unposted()).filter_map(sent => sent?.name).sorted()
    == ["ann", "bo"]
  for name in ["ann", "bo"] { expect race.take_outbox(name).text.count("LAP in") == 1 }

  expect not race.has_notices("cy")
}

test "a full pond can launch in one lane, and no two boats share a spot" {
  var race = Race {}, starts = List<Point>()
  for number in 0..500 {
    name = "r{number}"
    race.join(name)
    race.give_order(name, :launch(1))
    start = race.boat(name).position() else panic("the boat is ashore")
    expect 80_000 <= start.x < 130_000 and 10_000 <= start.y < 20_000
    expect starts.all(other => (start.x - other.x).pow(2) + (start.y - other.y).pow(2) >= 200 * 200)
    starts.push(start)
  }
}

test "on a full pond, a tick gives each boat one turn" {
  var race = Race {}, boat = launched_boat()
  boat.obey(:release(:rear, 500))
  for number in 0..500 { race.racers.put("r{number}", Racer { boat }) }

  race.advance()
  expect race.names().all(name => race.boat(name).hull.notch(:rear).soap == 490)
  expect race.film.released == 5_000
}

type LapCount = Int where 0 <= it <= 500
type Milliseconds = Int where 0 <= it <= 1_000

// A main that begins with laps in line, and stops its officials as the listener does at a shutdown.
fn officiate(waiting: [Standing], open_for: Duration) -> u8 {
  var race = Race {}
  for standing in waiting { race.send_to_board(standing) }

  with saved_state.Store = database.open_in("data", saved_state.Options {}),
      Pond = shared_state.new(race, Race.visit_tables) {
    database.upkeep()
      .run(() => tasks.cancel_when(officials.run, () => { _ = tasks.sleep(open_for) }))
  } catch _ {
    return 1
  }

  0
}

test "however many laps are in line, and whenever the pond closes, each is saved" (
  count: LapCount,
  sync_ms: Milliseconds,
  open_ms: Milliseconds,
) with scenarios {
  waiting = List.filled_by(count, i => Standing { name: "r{i}", lap: Lap { ticks: 400, soap: i } })
  scenarios.run(() => officiate(waiting, Duration.from_ms(open_ms)), autostart: false, () => {
    set_disk_fault(:slow(Duration.from_ms(sync_ms)))
    expect run_command("").exit_code == 0
    expect stored_rows("bests").map(row => row.key).sorted()
      == waiting.map(standing => Text(standing.name)).sorted()
  })
}

type Seconds = Int where 0 <= it <= 20
type Gaps = List<Seconds> where it.size <= 6
type Outage = full | failing | passing
type Outages = List<(Outage, Seconds)> where it.size <= 6

// r0, r1 and so on each finish a lap, that many seconds after the one before. This prints the news
// that they and an onlooker have had after three minutes.
fn finish_in_turn(gaps: [Seconds]) {
  names = List.filled_by(gaps.size, i => Name("r{i}")) + ["onlooker"]
  for name in names {
    shared_state.change(Pond, (race, _) => race.join(name)) catch _ {}
  }

  for i, gap in gaps {
    _ = tasks.sleep(1s * gap)
    standing = Standing { name: names[i], lap: Lap { ticks: 400, soap: i + 1 } }
    shared_state.change(Pond, (race, _) => race.send_to_board(standing))
  }

  _ = tasks.sleep(3m - 1s * gaps.sum())
  for name in names {
    for line in shared_state.change(Pond, (race, _) => take_news(edit race, name)) {
      Console.print("{name} {line}")
    }
  }
}

fn officiate_finishes(gaps: [Seconds]) -> u8 {
  with saved_state.Store = database.open_in("data", saved_state.Options {}), Pond = new() {
    database.upkeep().run(() => tasks.cancel_when(officials.run, () => finish_in_turn(gaps)))
  } catch _ {
    return 1
  }

  0
}

test "however the disk comes and goes, each lap is saved within ten seconds of its return, and announced once" (
  gaps: Gaps,
  outages: Outages,
) with scenarios {
  scenarios.run(() => officiate_finishes(gaps), autostart: false, () => {
    server = start_command("")
    wait(100ms)
    for (outage, seconds) in outages {
      set_disk_fault(
        match outage {
          :full => :full
          :failing => :error
          :passing => :ok
        },
        optional: true,
      )
      wait(1s * seconds)
    }

    set_disk_fault(:ok)
    wait(1s * max(gaps.sum() - outages.sum(pair => pair.1), 0) + 10s)
    expect stored_rows("bests").size == gaps.size

    expect server.wait_for_exit(3m) == 0
    news = server.stdout()
    for i in 0..gaps.size {
      expect news.count("onlooker * r{i} posted 80.0s with {i + 1} soap") == 1
      expect news.count("r{i} * your lap isn't saved yet") <= 1
    }

    expect not news.contains("onlooker * your") and not news.contains("doesn't beat")
  })
}

// ## Tows

// The boat's rear notch lets out 50 units a second, for as much of that time as they last.
fn Race.spend(edit self, name: Name, units: hull.Units, time: Duration) {
  @give_order(name, :release(:rear, units))
  run_for(edit self, time)
}

test "a tow to the start line wipes the notches, and leaves the lap and the film alone" {
  var race = pond_after(["ann"], "S")
  race.spend("ann", 980, 13600ms)
  race.give_order("ann", :release(:left, 20))
  expect status_of(race, "ann")
    .contains("7000 spare | left 20 (width 2), right 0 (width 1), rear 300")
  expect not race.boat("ann").can_load()
  film = race.film

  expect tow(edit race, "ann") == "you're back at gate S"
  status = status_of(race, "ann").lines().map(line => Text(line))
  expect status[0].starts_with("heading 90 (E) at 0.00 cells/s")
  expect status[1..] == [
    "soap: 7320 spare | left 0 (width 2), right 0 (width 1), rear 0 (width 2)",
    "gate 1: 17 cells, 15 degrees to your right | lap: 13.6s with 680 soap",
  ]
  expect race.film == film
  race.give_order("ann", :load)
  expect take_news(edit race, "ann") == []

  // Her old wake pushes her behind the line, so she then crosses it out of turn, as any boat might.
  race.advance()
  expect race.boat("ann").position() is some(drifted) and drifted.x < 135_000
  expect take_news(edit race, "ann") == []
  race.spend("ann", 500, 5s)
  expect take_news(edit race, "ann")
    == ["* that doesn't count, since you haven't been through gate 1"]
}

test "sailing on from a tow isn't another crossing of the gate" {
  var race = pond_after(["ann"], each("S", "S1", "S12", "S123"))
  _ = tow(edit race, "ann")
  race.spend("ann", 500, 5s)
  expect take_news(edit race, "ann") == []
}

test "a lap goes on through a tow, with its time and its soap" {
  var race = pond_after(["ann"], "S")

  // Two notches are needed, to use 3000 units in 50 seconds.
  race.give_order("ann", :release(:left, 1_000))
  race.spend("ann", 2_000, 49600ms)
  cross_each(edit race, ["ann"], "12")
  expect status_of(race, "ann").ends_with("lap: 50.0s with 3000 soap")

  expect tow(edit race, "ann") == "you're back at gate 2"
  status = status_of(race, "ann")
  expect status.starts_with("heading 270 (W) at 0.00 cells/s")
  expect status.ends_with("gate 3: 13 cells, 20 degrees to your right | lap: 50.0s with 3000 soap")
  expect tow(edit race, "ann") == "you're back at gate 2" and status_of(race, "ann") == status
  expect race.give_order("ann", :load) fails :far_from_dock

  race.give_order("ann", :release(:left, 500))
  race.spend("ann", 2_000, 44600ms)
  cross_each(edit race, ["ann"], "3S")
  expect race.take_unposted() == Standing { name: "ann", lap: Lap { ticks: 475, soap: 5_500 } }
}

test "a tow goes back to the last gate that counted, and brings no news" {
  var race = pond_after(["ann"], "S13")
  expect tow(edit race, "ann") == "you're back at gate 1"
  expect status_of(race, "ann").starts_with("heading 180 (S) at 0.00 cells/s")
  expect status_of(race, "ann").contains("gate 2: 12 cells, 64 degrees to your right")
  run_for(edit race, 1s)
  expect take_news(edit race, "ann") == []
}

test "a tow from just short of the finish ends no lap, and one after it goes to the start line" {
  var race = pond_after(["ann"], "S")
  race.give_order("ann", :release(:rear, 10))
  cross_each(edit race, ["ann"], "123")
  _ = race.take_outbox("ann")
  edit_boat(edit race, "ann", boat => glide_up_to(edit boat, course.start_line))
  expect tow(edit race, "ann") == "you're back at gate 3"
  expect status_of(race, "ann").starts_with("heading 0 (N) at 0.00 cells/s")
  expect status_of(race, "ann").contains("gate S: 9 cells, 54 degrees to your right")
  run_for(edit race, 1s)
  expect race.take_unposted() is none and take_news(edit race, "ann") == []

  cross(edit race, ["ann"], 'S')
  run_for(edit race, 2s)
  expect tow(edit race, "ann") == "you're back at gate S"
    and status_of(race, "ann").contains("\ngate 1: ")
  race.spend("ann", 500, 5s)
  expect race.take_unposted()?.name == "ann" and race.take_unposted() is none
  expect take_news(edit race, "ann").size == 1
}

test "a launch leaves no gate to be towed to, and a refused tow wipes nothing" {
  var race = pond_after(["ann"], "S12")
  for order in [Order.lift, :launch(none), :release(:rear, 300)] { race.give_order("ann", order) }

  status = status_of(race, "ann")
  expect tow(edit race, "ann") fails :not_started
  expect status_of(race, "ann") == status
}

test "a tow stops a boat that's spinning" {
  var race = pond_after(["ann"], "S1")
  race.give_order("ann", :release(:left, 200))
  run_for(edit race, 2s)
  expect race.boat("ann").voyage is some(voyage) and voyage.motion.spin != 0
  _ = tow(edit race, "ann")
  expect race.boat("ann").voyage?.motion
    == motion.Motion.at_rest(Point { x: 300_000, y: 85_000 }, 18_000)
}

// If it were, a tow at each gate would take it round a lap with no soap.
test "an idle boat that's towed to a sailor's gate isn't carried to the next" {
  marks = each("S", "S1", "S12", "S123")
  var race = pond_after(["ann", "idler"], marks)
  for name in each(["ann", "idler"], ["idler", "ann"]) { _ = tow(edit race, name) }
  steer_for(edit race, "ann", 60s)

  expect gates_passed(race, "ann") > marks.size and gates_passed(race, "idler") == marks.size
}

test "in a crowded gate, a second tow at once leaves a boat where the first put it" {
  names = List.filled_by(each(2, 6, 40), number => Name("r{number}"))
  var race = pond_after(names, "S12")
  for name in names {
    _ = tow(edit race, name)
    first = race.boat(name).position()
    _ = tow(edit race, name)
    expect race.boat(name).position() == first
  }
}

// ## Carried laps

// On one spot, her soap moves both boats alike.
test "a boat that another's soap carries round has its lap, but it isn't posted" {
  var race = pond_with(["ann"])
  race.join("idle")
  for name in ["idle", "ann"] { race.give_order(name, :launch(3)) }
  her_spot = motion_of(race.boat("ann")).position
  edit_boat(edit race, "idle", boat => stop_at(edit boat, her_spot))
  steer_for(edit race, "ann", 90s)

  anns = race.take_unposted() else panic("no lap was posted")
  expect anns.name == "ann" and race.take_unposted() is none
  news = take_news(edit race, "idle").last_items(2).map(line => Text(line.cut('!').0))
  expect news == ["* LAP in {wording.lap(Lap { ..anns.lap, soap: 0 })}", not_posted]
  expect not take_news(edit race, "ann").has(not_posted)
}

// The soap of a lap that's under way, as an onlooker would count it.
data Tally { own: Int = 0, nearby: Int = 0 }

// Takes one tick, and returns the soap that was each boat's own, and that was near it.
fn Race.tally_tick(edit self, names: [Name]) -> List<Tally> {
  before = names.map(name => @boat(name))
  @advance()
  let_out = List.filled_by(names.size, seat => {
    before[seat].hull.aboard() - @boat(names[seat]).hull.aboard()
  })

  var tallies = let_out.map(own => Tally { own })
  for seat, edit tally in tallies {
    for other, units in let_out {
      mine = before[seat].position() else continue
      theirs = before[other].position() else continue
      is_near = (mine.x - theirs.x).pow(2) + (mine.y - theirs.y).pow(2) < 20_000 * 20_000
      if other != seat and is_near { tally.nearby += units }
    }
  }

  tallies
}

type Fleet = Int where 1 <= it <= 5

test "whatever racers do, a lap is posted just if its own soap is over half of the soap nearby" (
  fleet: Fleet,
  seed: u64,
) {
  names = List.filled_by(fleet, seat => Name("r{seat}"))
  var race = pond_after(names, "S"), rng = random.new(seed), tallies = names.map(_ => Tally {})
  for _ in 0..200 {
    for name in names {
      match rng.below(40) {
        0..=3 => race.give_order(name, :release(Outlet.all[rng.below(3)], rng.below(30) + 1))
        4..=9 => race.give_order(name, :tow) catch :not_started {}
        10..=22 => {
          gate = race.boat(name).voyage?.progress.next_gate() else panic("the boat is ashore")
          edit_boat(edit race, name, boat => glide_up_to(edit boat, gate))
        }
        23 if rng.below(5) == 0 => {
          for order in [Order.lift, :load, :launch(none)] { race.give_order(name, order) }
        }
        else => {}
      }
    }

    gates = names.map(name => gates_passed(race, name))
    var earned = List<(Name, Int)>(), sent = List<(Name, Int)>()
    for seat, tick in race.tally_tick(names) {
      name = names[seat]
      (own, nearby) = (tallies[seat].own + tick.own, tallies[seat].nearby + tick.nearby)
      begins_lap = gates[seat] % 4 == 0 and gates_passed(race, name) > gates[seat]
      ends_lap = begins_lap and gates[seat] > 0
      tallies[seat] = if begins_lap { Tally {} } else { Tally { own, nearby } }
      if ends_lap and 2 * own > nearby { earned.push((name, own)) }
      expect take_news(edit race, name).count(line => line == not_posted)
        == Int(ends_lap and 2 * own <= nearby)
    }

    while race.take_unposted() is some(standing) { sent.push((standing.name, standing.lap.soap)) }

    expect sent.sorted() == earned
  }
}

// Takes ann through those gates, which end her lap, and returns its soap if it's posted.
fn Race.soap_posted_after(edit self, marks: Str) -> Size? {
  cross_each(edit self, ["ann"], marks)
  posted = @take_unposted()
  news = take_news(edit self, "ann")
  lap_line = news.find_last_where(line => line.starts_with("* LAP")) else panic("no lap ended")
  expect news[lap_line + 1..] == if posted is none { [not_posted] } else { [] }
  expect not take_news(edit self, "bo").has(not_posted)
  posted?.lap.soap
}

test "a lap of 1000 soap is posted with 1999 nearby, but not with 2000, even after a tow" {
  var race = pond_after(["ann", "bo"], "S")
  (nearby, posted) = each((1_999, some(1_000)), (2_000, none))
  spend_side_by_side(edit race, 1_000, nearby, east: 19_999)
  if each(false, true) { _ = tow(edit race, "ann") }
  expect race.soap_posted_after("123S") == posted

  spend_side_by_side(edit race, 1_000, 0, east: 19_999)
  expect race.soap_posted_after("123S") == 1_000
  expect race.soap_posted_after("123S") is none
}

test "soap from before the start line isn't nearby, and nor is soap from exactly two cells away" {
  var race = pond_after(["ann", "bo"], "")
  spend_side_by_side(edit race, 0, 2_000, east: 5_000)
  cross(edit race, ["ann"], 'S')
  (east, south) = each((20_000, 0), (12_000, 16_000))
  spend_side_by_side(edit race, 1_000, 2_000, east, south)
  expect race.soap_posted_after("123S") == 1_000
}
