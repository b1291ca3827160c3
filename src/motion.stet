// How the film moves a hull. Soap weakens the water's surface tension, so a hull is pulled toward
// whichever side of it is cleaner. patch.stet says which water each side touches.
import ./chart { Cell }
import ./film { Film }
import ./geometry { Heading, Point, cell_size, degree }
import ./patch { Patch, is_near }

const clean_tension = 10_000
const halving_thickness = 100  // This many units on a cell halve its tension.

// On each tick, a pull is divided by these, and added to the speed or the spin.
const mass = 15
const turning_mass = 10

pub table Side | angle: Int {
  bow          | 0
  right        | 90 * degree
  rear         | 180 * degree
  left         | 270 * degree
}

table opposite(side: Side) -> Side {
  :bow   => :rear
  :right => :left
  :rear  => :bow
  :left  => :right
}

// Speed is along the heading, and spin is to the right. Both are per tick.
pub type Motion {
  pub readonly position: Point,
  pub readonly heading: Heading,
  pub readonly speed: Int = 0,
  pub readonly spin: Int = 0,
}
  // A boat never leaves the water.
  claim @position.is_on_water()

pub fn Motion.at_rest(position: Point, heading: Heading) -> Motion {
  require position.is_on_water()

  Motion { position, heading }
}

pub fn Motion.cell(self) -> Cell { @position.water_cell() else panic("a boat is on land") }

spec fn Motion.is_in_even(self, film: Film) -> Bool {
  @position.water_cell() is some(under) and every cell: Cell {
    if is_near(@position, cell) { film.cells[cell] == film.cells[under] }
  }
}

pub spec fn Motion.has_soaped_only_nearby(self, before: Film, after: Film) -> Bool {
  every cell: Cell {
    is_near(@position, cell) or after.cells[cell] == before.cells[cell]
  }
}

pub proof fn distant_soap_does_nothing(hull: Motion, one: Film, other: Film) {
  require every cell: Cell {
    if is_near(hull.position, cell) { one.cells[cell] == other.cells[cell] }
  }

  claim if hull.advanced(one) returns on_one and hull.advanced(other) returns on_other {
    on_one == on_other
  }

  // The hull feels the film only through the tension at its four sides.
  prove every side: Side {
    if hull.tension(one, side) returns in_one and hull.tension(other, side) returns in_other {
      in_one == in_other
    }
  }
}

// Moves the hull for one tick.
pub fn Motion.advanced(self, film: Film) -> Motion {
  // A film that's even around the hull doesn't pull it, however thick it is, and whatever lies
  // elsewhere.
  claim if @is_in_even(film) { result == @pulled(0, 0) }

  // So the hull only slows down, and one at rest stays as it is.
  claim if @is_in_even(film) { result.speed == 0 or result.speed.abs() < @speed.abs() }
  claim if @is_in_even(film) { result.spin == 0 or result.spin.abs() < @spin.abs() }
  claim if @is_in_even(film) and @speed == 0 and @spin == 0 { result == self }

  // If it isn't spinning already, only a bank in its way can turn it.
  claim if @is_in_even(film) and @spin == 0 and result.heading != @heading {
    any distance in -@speed.abs()..@speed.abs() {
      not @position.moved(@heading, distance).is_on_water()
    }
  }

  thrust = @tension(film, :bow) - @tension(film, :rear)
  torque = @tension(film, :right) - @tension(film, :left)
  @pulled(thrust, torque)
}

fn Motion.pulled(self, thrust: Int, torque: Int) -> Motion {
  speed = @speed * 15 / 16 + thrust / mass
  spin = @spin / 2 + torque / turning_mass
  heading = geometry.turned(@heading, spin)
  ahead = @position.moved(heading, speed)
  if ahead.is_on_water() { return Motion { position: ahead, heading, speed, spin } }
  Motion {
    position: slide_along_bank(@position, ahead),
    heading: glance_off_bank(@position, heading, speed),
    speed: speed * 7 / 8,
    spin,
  }
}

// A bank knocks the bow toward open water. Otherwise a boat would stay there, in its own soap,
// until no dab could turn it. One that backs into a bank can sail off as it is, and a knock could
// undo its steering.
fn glance_off_bank(position: Point, heading: Heading, speed: Int) -> Heading {
  if speed < 0 { return heading }
  is_left_open = is_open(position, heading, -85 * degree)
  is_right_open = is_open(position, heading, 85 * degree)
  geometry.turned(heading, if is_left_open and not is_right_open { -speed / 2 } else { speed / 2 })
}

fn is_open(position: Point, heading: Heading, angle: Int) -> Bool {
  position.moved(geometry.turned(heading, angle), 2 * cell_size).is_on_water()
}

fn slide_along_bank(from: Point, toward: Point) -> Point {
  along_row = Point { x: toward.x, y: from.y }
  if along_row.is_on_water() { return along_row }
  along_column = Point { x: from.x, y: toward.y }
  if along_column.is_on_water() { along_column } else { from }
}

fn Motion.tension(self, film: Film, side: Side) -> Int {
  claim if @is_in_even(film) { result == tension_of(film.cells[@cell()] * cell_size) }

  tension_of(@patch(side).fine_thickness(film))
}

// Each unit weakens the water less than the one before, so a dab does little in a thick film.
fn tension_of(fine_thickness: Int) -> Int {
  halving = halving_thickness * cell_size
  clean_tension * halving / (halving + fine_thickness)
}

// How many units there are on a cell's worth of water at that side, to the nearest one.
pub fn Motion.thickness(self, film: Film, side: Side) -> Int {
  (@patch(side).fine_thickness(film) + cell_size / 2) / cell_size
}

pub fn Motion.release(self, edit film: Film, side: Side, units: Size) {
  claim film.released == old film.released + units
  claim film.has_lost_nothing_since(old film)
  claim @has_soaped_only_nearby(old film, film)

  @patch(side).add_soap(edit film, units, across: @patch(opposite(side)))
}

fn Motion.patch(self, side: Side) -> Patch {
  Patch(@position, geometry.turned(@heading, side.angle))
}
