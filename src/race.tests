// Ticks, with several boats on the pond.
import random
import ./chart
import ./helpers { boat_with, launched_boat, sail_alone, steer, ticks_per_look }
import ./hull { Outlet }
import ./race_helpers { pond_with, status_of }
import ./surface

// These let other modules' tests set up what only a Race's own module can.

pub fn empty_pond(film: Film = Film()) -> Race { Race { film } }

pub fn edit_boat(edit race: Race, name: Name, change: fn(edit Boat)) {
  change(edit race.racers.at_to_edit(name).boat)
}

pub fn queue_lap(edit race: Race, queued: QueuedLap) { race.send_to_board(queued) }

type Player = ann | bo
type Action = order(Player, Order) | rejoin(Player) | wait

test "whatever racers do, the pond accounts for each unit that leaves their boats" (
  actions: List<Action>,
) {
  var race = Race {}, seeped = 0
  for player in Player.all {
    race.racers.put(player.name, Racer { boat: launched_boat() })
  }

  for action in actions {
    match action {
      :order(player, order) => race.give_order(player.name, order) catch _ {}
      :rejoin(player) => {
        race.leave(player.name)
        race.join(player.name)
      }
      :wait => {
        before = soap_aboard(race)
        race.advance()
        seeped += before - soap_aboard(race)
      }
    }

    expect race.film.cells.sum() + race.film.skimmed + race.film.drained == seeped
  }
}

fn soap_aboard(race: Race) -> Int { race.names().sum(name => race.boat(name).hull.aboard()) }

test "two boats sail the same if their racers swap names" {
  var one = pond_with(["ann", "zed"]), other = pond_with(["ann", "zed"])
  seats: List<(Lane, Name, Name)> = [(3, "ann", "zed"), (4, "zed", "ann")]
  for (lane, name, swapped) in seats {
    for order in [Order.launch(lane), :release(:rear, 2_000)] {
      one.give_order(name, order)
      other.give_order(swapped, order)
    }
  }

  for _ in 0..30 * ticks_per_second {
    one.advance()
    other.advance()
    for (_, name, swapped) in seats { expect status_of(one, name) == status_of(other, swapped) }

    expect one.film == other.film
  }
}

type Lanes = List<Lane?> where 2 <= it.size <= 8

test "the same orders give the same race, whatever the names, and whoever joined first" (
  lanes: Lanes,
  seed: u64,
) {
  var rng = random.new(seed)
  names = List.filled_by(lanes.size, seat => Name("r{seat}"))
  aliases = List.filled_by(lanes.size, seat => Name("x{rng.below(1_000)}-{seat}"))
  var arrivals = copy aliases
  rng.shuffle(edit arrivals)

  var one = pond_with(names), other = pond_with(arrivals)
  for tick in 0..20 * ticks_per_second {
    for seat, lane in lanes {
      dab = Order.release(Outlet.all[rng.below(3)], rng.below(20) + 1)
      order: Order = if tick == 0 { :launch(lane) } else { dab }
      one.give_order(names[seat], order)
      other.give_order(aliases[seat], order)
    }

    one.advance()
    other.advance()
    expect one.film == other.film
    for seat, name in names {
      expect one.boat(name).voyage?.motion == other.boat(aliases[seat]).voyage?.motion
      expect one.take_outbox(name) == other.take_outbox(aliases[seat])
    }
  }
}

type Heaps = List<(u16, u32)> where it.size <= 8

// A tick that panicked would be undone, and would panic again each time that it was tried.
test "wild steering never stops the race, among heaps of soap of any size" (
  seed: u64,
  heaps: Heaps,
) {
  var race = Race {}, rng = random.new(seed)
  for (place, units) in heaps { race.film.add(chart.water[place % chart.water.size], units) }
  for lane in 1..=6 {
    race.racers.put("r{lane}", Racer { boat: boat_with([1, 1, 3], lane) })
  }

  for _ in 0..40 {
    for name in race.names() {
      outlet = Outlet.all[rng.below(3)]
      race.give_order(name, :load) catch :far_from_dock {}
      dab = Order.release(outlet, rng.below(300) + 1)
      race.give_order(name, dab) catch :too_little_soap(_) | :too_little_soap_far_out(_) {}
      expect wording.status(race.boat(name), race.film).starts_with("heading")
    }

    for _ in 0..10 { race.advance() }
  }

  expect race.tick == 400 and surface.draw(race, "r1").count("@") == 2  // One is in the legend.
}

test "soap outlasts the last racer, until the empty pond has cleared it" {
  var race = Race {}
  race.racers.put("ann", Racer { boat: launched_boat() })
  race.give_order("ann", :release(:rear, 500))
  for _ in 0..50 { race.advance() }

  left_behind = race.film
  race.leave("ann")
  expect race.film == left_behind and race.film.cells.sum() > 400
  for _ in 0..15_000 { race.advance() }

  expect race.film.cells.sum() == 0 and race.film.skimmed + race.film.drained == 500
}

// The boats are sailed twice: in a Race, and by hand on a film of their own.
test "a race of three agrees with a plain loop, and its laps wait in order though their racers leave" {
  var race = Race {}, film = Film(), sailed = List<QueuedLap>()
  for name in ["ann", "bo", "cy"] { race.join(name) }

  names = race.names()
  var boats = List.filled_by(3, index => boat_with([2, 2, 1], 2 * index + 1))
  for tick in 1..=600 * ticks_per_second {
    if tick % ticks_per_look == 1 {
      for index, edit boat in boats {
        steer(edit boat)
        race.racers.at_to_edit(names[index]).boat = boat
      }
    }

    race.advance()
    for boat in boats { boat.release_soap(edit film) }
    for index, edit boat in boats {
      name = names[index]
      if boat.advance(film, nearby_in_tick: 0) is some(:finished(lap, _)) {
        sailed.push(QueuedLap { name, lap })
      }

      expect race.boat(name).voyage?.motion == boat.voyage?.motion
    }

    film.advance(tick)
    expect race.film == film
  }

  expect names.all(name => sailed.any(queued => queued.name == name))
  for name in names { race.leave(name) }
  for queued in sailed { expect race.take_unposted() == queued }

  expect race.take_unposted() is none
}

test "boats that finish on the same tick each have their lap sent, and only they are told" {
  var race = Race {}, boat = launched_boat(), film = Film()
  for tick in 0..120 * ticks_per_second {
    if tick % ticks_per_look == 0 { steer(edit boat) }
    for name in ["ann", "bo"] { race.racers.put(name, Racer { boat }) }
    if sail_alone(edit boat, edit film) is some(:finished(_, _)) { break }
  }

  race.join("cy")
  race.advance()
  expect List.filled_by(3, _ => race.take_unposted()).filter_map(sent => sent?.name).sorted()
    == ["ann", "bo"]
  for name in ["ann", "bo"] { expect race.take_outbox(name).text.count("LAP in") == 1 }

  expect not race.has_notices("cy")
}

test "a full pond can launch in one lane, and no two boats share a spot" {
  var race = Race {}, starts = List<Point>()
  for number in 0..500 {
    name = "r{number}"
    race.join(name)
    race.give_order(name, :launch(1))
    start = race.boat(name).position() else panic("the boat is ashore")
    expect 80_000 <= start.x < 130_000 and 10_000 <= start.y < 20_000
    expect starts.all(other => (start.x - other.x).pow(2) + (start.y - other.y).pow(2) >= 200 * 200)
    starts.push(start)
  }
}

test "on a full pond, a tick gives each boat one turn" {
  var race = Race {}, boat = launched_boat()
  boat.obey(:release(:rear, 500))
  for number in 0..500 { race.racers.put("r{number}", Racer { boat }) }

  race.advance()
  expect race.names().all(name => race.boat(name).hull.notch(:rear).soap == 490)
  expect race.film.released == 5_000
}
