import ./helpers { launched_boat, sail_alone }
import ./motion { gliding }

test "a hull is cut ashore, and soap is released afloat" {
  var boat = launched_boat()
  expect boat.obey(each(Order.fold, :cut(:left, 2), :launch(1))) fails :afloat
  boat.obey(:lift)
  expect boat.obey(each(Order.lift, :release(:rear, 1))) fails :ashore
  boat.obey(:fold)
  expect boat.hull == Hull() and boat.voyage is none
}

test "a boat that has left the dock can't be loaded until it's lifted out" {
  var boat = launched_boat(), film = Film()
  boat.obey(:release(:rear, 2_000))
  boat.obey(:load)
  for _ in 0..80 { _ = sail_alone(edit boat, edit film) }

  expect film.cells.sum() == 800
  expect boat.obey(:load) fails :far_from_dock
  expect boat.obey(:release(:rear, 8_000)) fails :too_little_soap_far_out(6_000)
  boat.obey(:lift)
  expect boat.hull.spare == 7_200
  boat.obey(:load)
  expect boat.hull.spare == 8_000
}

test "a boat that releases nothing on clean water stays where it is" {
  var boat = launched_boat(), film = Film()
  for _ in 0..20 { _ = sail_alone(edit boat, edit film) }

  expect boat.voyage?.motion
    == Motion.at_rest(Point { x: 115_000, y: 35_000 }, 90 * geometry.degree)
  expect boat.hull == launched_boat().hull and film == Film()
}

test "orders in mid-lap are taken, and leave the boat where it is" {
  var boat = launched_boat(), film = Film()
  boat.obey(:release(:rear, 500))
  expect List.filled_by(30, _ => sail_alone(edit boat, edit film)).has(:started)
  before = boat.voyage else panic("the boat is ashore")
  boat.obey(each(Order.wipe, :load, :release(:left, 50)))
  expect boat.voyage?.motion == before.motion
  expect boat.voyage?.progress.so_far == before.progress.so_far
}

test "wiping or lifting a boat empties every notch" {
  var boat = launched_boat()
  for outlet in Outlet.all { boat.obey(:release(outlet, 100)) }

  boat.obey(each(Order.wipe, :lift))
  expect boat.hull == launched_boat().hull
}

test "lifting a boat out gives up its lap" {
  var boat = launched_boat(), film = Film()
  boat.obey(:release(:rear, 300))
  expect List.filled_by(30, _ => sail_alone(edit boat, edit film)).has(:started)
  boat.obey(:lift)
  boat.obey(:launch(3))
  expect boat.voyage?.progress.has_started == false
}

// Leaves the boat gliding just short of the gate, so that its next move goes through.
pub fn glide_up_to(edit boat: Boat, gate: course.Gate) {
  heading = geometry.degree * match gate.way {
    :north => 0
    :east => 90
    :south => 180
    :west => 270
  }

  edit voyage = boat.voyage else panic("the boat is ashore")
  voyage.motion = gliding(gate.middle().moved(heading, -10), heading)
}

pub fn stop_at(edit boat: Boat, position: Point) {
  edit voyage = boat.voyage else panic("the boat is ashore")
  voyage.motion = Motion.at_rest(position, voyage.motion.heading)
}
