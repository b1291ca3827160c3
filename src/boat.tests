import random
import ./chart
import ./current
import ./geometry { Heading }
import ./helpers { launched_boat, motion_of, sail_alone, turn_between }
import ./motion { gliding }
import ./skimmers

test "a hull is cut ashore, and soap is released afloat" {
  var boat = launched_boat()
  expect boat.obey(each(Order.fold, :cut(:left, 2), :launch(1))) fails :afloat
  boat.obey(:lift)
  expect boat.obey(each(Order.lift, :release(:rear, 1))) fails :ashore
  boat.obey(:fold)
  expect boat.hull == Hull() and boat.voyage is none
}

test "a boat that has left the dock can't be loaded until it's lifted out" {
  var boat = launched_boat(), film = Film()
  boat.obey(:release(:rear, 2_000))
  boat.obey(:load)
  for _ in 0..80 { _ = sail_alone(edit boat, edit film) }

  expect film.cells.sum() == 800
  expect boat.obey(:load) fails :far_from_dock
  expect boat.obey(:release(:rear, 8_000)) fails :too_little_soap_far_out(6_000)
  boat.obey(:lift)
  expect boat.hull.spare == 7_200
  boat.obey(:load)
  expect boat.hull.spare == 8_000
}

test "a boat that releases nothing on clean water stays where it is" {
  var boat = launched_boat(), film = Film()
  for _ in 0..20 { _ = sail_alone(edit boat, edit film) }

  expect boat.voyage?.motion
    == Motion.at_rest(Point { x: 115_000, y: 35_000 }, 90 * geometry.degree)
  expect boat.hull == launched_boat().hull and film == Film()
}

test "orders in mid-lap are taken, and leave the boat where it is" {
  var boat = launched_boat(), film = Film()
  boat.obey(:release(:rear, 500))
  expect List.filled_by(30, _ => sail_alone(edit boat, edit film)).has(:started)
  before = boat.voyage else panic("the boat is ashore")
  boat.obey(each(Order.wipe, :load, :release(:left, 50)))
  expect boat.voyage?.motion == before.motion
  expect boat.voyage?.progress.so_far == before.progress.so_far
}

test "wiping or lifting a boat empties every notch" {
  var boat = launched_boat()
  for outlet in Outlet.all { boat.obey(:release(outlet, 100)) }

  boat.obey(each(Order.wipe, :lift))
  expect boat.hull == launched_boat().hull
}

test "lifting a boat out gives up its lap" {
  var boat = launched_boat(), film = Film()
  boat.obey(:release(:rear, 300))
  expect List.filled_by(30, _ => sail_alone(edit boat, edit film)).has(:started)
  boat.obey(:lift)
  boat.obey(:launch(3))
  expect boat.voyage?.progress.has_started() == false
}

// Leaves the boat gliding just short of the gate, so that its next move goes through.
pub fn glide_up_to(edit boat: Boat, gate: course.Gate) {
  heading = gate.heading()
  edit voyage = boat.voyage else panic("the boat is ashore")
  voyage.motion = gliding(gate.middle().moved(heading, -10), heading)
}

pub fn stop_at(edit boat: Boat, position: Point) {
  edit voyage = boat.voyage else panic("the boat is ashore")
  voyage.motion = Motion.at_rest(position, voyage.motion.heading)
}

pub fn face(edit boat: Boat, heading: Heading) {
  edit voyage = boat.voyage else panic("the boat is ashore")
  voyage.motion = Motion.at_rest(voyage.motion.position, heading)
}

// ## Dabs from rest, on clean water

// A boat at rest, the width of the notch that it will use, and the pond's tick.
data Start { position: Point, heading: Heading, width: Width, tick: Size }

fn Start.boat_after_dab(self, outlet: Outlet, units: Units) -> Boat {
  var boat = Boat()
  for order in [Order.cut(outlet, @width), :load, :launch(none), :release(outlet, units)] {
    boat.obey(order)
  }

  boat.voyage = Voyage { motion: Motion.at_rest(@position, @heading) }
  boat
}

fn Start.is_near_clearing(self) -> Bool {
  cells = skimmers.cells_at(@tick) + skimmers.cells_at(@tick + 5) + current.outflow
  cells.any(cell => @position.cells_to(geometry.center_of(cell)) < 2)
}

// Whether each tick of the second after a dab of the default size goes the way that `help` says.
fn Start.obeys_dab(self, outlet: Outlet) -> Bool {
  var boat = @boat_after_dab(outlet, if outlet is :rear { 500 } else { 50 }), film = Film()
  for tick in @tick + 1..=@tick + 5 {
    before = motion_of(boat)
    _ = sail_alone(edit boat, edit film)
    film.advance(tick)
    turn = turn_between(before.heading, motion_of(boat).heading)
    gain = match outlet {
      :left => turn
      :right => -turn
      :rear => motion_of(boat).speed
    }

    if gain <= 0 { return false }
  }

  true
}

const shore: List<chart.Cell> = chart.water.filter(cell => {
  [-chart.columns, 0, chart.columns].any(row => {
    [-1, 0, 1].any(column => not chart.is_water(cell + row + column))
  })
})

// Boats come to rest at the very edge of a cell, so half of these are at one.
fn any_start_in(cells: [chart.Cell], edit rng: random.Rng) -> Start {
  center = geometry.center_of(cells[rng.below(cells.size)])
  offsets = List.filled_by(2, _ => (rng.below(20_000) - 10_000).clamp(-5_000, 4_999))
  Start {
    position: Point { x: center.x + offsets[0], y: center.y + offsets[1] },
    heading: rng.below(36_000),
    width: rng.below(3) + 1,
    tick: rng.below(1_000_000),
  }
}

test "anywhere on clean water, a dab from rest works the way that help says" (seed: u64) {
  var rng = random.new(seed)
  for cells in [shore, chart.water] {
    for _ in 0..50 {
      start = any_start_in(cells, edit rng)
      if start.is_near_clearing() { continue }
      for outlet in Outlet.all { expect start.obeys_dab(outlet) }
    }
  }
}

test "a dab works the right way in every corner along the shore, facing any way" {
  (east, south) = (each(-5_000, 4_999), each(-5_000, 4_999))
  for cell in shore {
    center = geometry.center_of(cell)
    position = Point { x: center.x + east, y: center.y + south }
    for angle in 0..360 by 15 {
      start = Start { position, heading: angle * geometry.degree, width: cell % 3 + 1, tick: cell }
      if start.is_near_clearing() { continue }
      for outlet in Outlet.all { expect start.obeys_dab(outlet) }
    }
  }
}

// Whether there's no land less than that far from the point.
fn is_offshore(point: Point, distance: Int) -> Bool {
  (column, row) = (point.x / 10_000, point.y / 10_000)
  for x in 10_000 * (column - 2)..=10_000 * (column + 2) by 10_000 {
    for y in 10_000 * (row - 2)..=10_000 * (row + 2) by 10_000 {
      nearest = Point { x: point.x.clamp(x, x + 9_999), y: point.y.clamp(y, y + 9_999) }
      if not nearest.is_on_water() and point.squared_distance_to(nearest) < distance * distance {
        return false
      }
    }
  }

  true
}

test "soap at the rear alone takes a boat off any bank" (seed: u64) {
  var rng = random.new(seed)
  start = any_start_in(shore, edit rng)
  var boat = start.boat_after_dab(:rear, 8_000), film = Film()
  for tick in start.tick + 1..=start.tick + 1_000 {
    _ = sail_alone(edit boat, edit film)
    film.advance(tick)
    if is_offshore(motion_of(boat).position, 10_000) { return }
  }

  panic("the boat is held by the bank")
}

// If this changed, new laps couldn't be compared with those that are posted.
test "boats that keep two cells from every bank keep their exact moves" {
  var rng = random.new(1), moves = 0, checksum = 0
  for _ in 0..3_000 {
    start = any_start_in(chart.water, edit rng)
    var boat = start.boat_after_dab(Outlet.all[rng.below(3)], 200), film = Film()
    for tick in start.tick + 1..=start.tick + 25 {
      if not is_offshore(motion_of(boat).position, 20_000) { break }
      _ = sail_alone(edit boat, edit film)
      film.advance(tick)
      after = motion_of(boat)
      moves += 1
      checksum = (31 * checksum + after.position.x + 7 * after.position.y + after.heading) % 999_983
    }
  }

  expect moves == 28_069 and checksum == 128_685
}
