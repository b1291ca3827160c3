// What several modules' tests use to set up and sail one boat, outside any race.
import ./boat { Boat, Order }
import ./chart
import ./film { Film }
import ./geometry { Heading, Point, degree }
import ./hull { Outlet }
import ./laps { Event }
import ./motion { Motion }
import ./protocol
import ./race { ticks_per_second }

// How many other boats can be afloat.
pub type Crowd = Int where 0 <= it < 500

pub fn center(column: Int, row: Int) -> Point { geometry.center_of(chart.cell_at(column, row)) }

pub fn even_film(thickness: Size) -> Film {
  var film = Film()
  for cell in chart.water { film.add(cell, thickness) }

  film
}

// The notches that a newcomer is told to cut. A boat is "ready" once it has these and is loaded.
pub const first_cuts: List<Order> = [:cut(:rear, 2), :cut(:left, 2), :cut(:right, 1)]

pub fn ready_boat() -> Boat {
  var boat = Boat()
  for order in first_cuts { boat.obey(order) }

  boat.obey(:load)
  boat
}

pub fn launched_boat() -> Boat {
  var boat = ready_boat()
  boat.obey(:launch(3))
  boat
}

// The widths are left, right and rear.
pub fn boat_with(widths: [Int], lane: Int) -> Boat {
  var boat = Boat()
  for outlet in Outlet.all { boat.obey(:cut(outlet, widths[Int(outlet)])) }
  boat.obey(:launch(lane))
  boat
}

pub fn order_in(line: Str) -> Order {
  :order(order) = protocol.parse(line) else panic("that isn't an order")
  order
}

pub fn motion_of(boat: Boat) -> Motion { boat.voyage?.motion else panic("the boat is ashore") }

// Both halves of a tick, for a boat that has the film to itself.
pub fn sail_alone(edit boat: Boat, edit film: Film) -> Event? {
  boat.release_soap(edit film)
  boat.advance(film, nearby_in_tick: 0)
}

// The shorter way round, which is positive to the right.
pub fn turn_between(from: Heading, to: Heading) -> Int {
  geometry.turned(to, 180 * degree - from) - 180 * degree
}

// A pilot types no faster than a person does.
pub const ticks_per_look = 3 * ticks_per_second

// Keeps the rear notch wet, and steers for the middle of the next gate, whatever the film is like.
pub fn steer(edit boat: Boat) {
  if boat.can_load() { boat.obey(:load) }
  if boat.hull.spare < 500 {
    boat.obey(:lift)
    boat.obey(:load)
    boat.obey(:launch(3))
  }

  if boat.hull.notch(:rear).soap < 300 { boat.obey(:release(:rear, 300)) }
  voyage = boat.voyage else panic("the pilot's boat is ashore")
  turn =
    voyage.motion.position.degrees_to(voyage.motion.heading, voyage.progress.next_gate().middle())
  outlet: Outlet = if turn > 0 { :left } else { :right }
  if turn.abs() > 10 and boat.hull.notch(outlet).soap == 0 {
    boat.obey(:release(outlet, min(2 * turn.abs(), 150)))
  }
}
