// How the film moves a hull. Soap weakens the water's surface tension, so a hull is pulled toward
// whichever side of it is cleaner.
import ./chart { Cell }
import ./film { Film }
import ./geometry { Heading, Point, cell_size, degree }

// How far from its center a hull feels the film, and releases its soap.
const reach = cell_size * 8 / 10

const clean_tension = 10_000
const halving_thickness = 100  // This many units on a cell halve its tension.

// On each tick, a pull is divided by these, and added to the speed or the spin.
const mass = 15
const turning_mass = 10

pub table Side | angle: Int {
  bow          | 0
  right        | 90 * degree
  rear         | 180 * degree
  left         | 270 * degree
}

table opposite(side: Side) -> Side {
  :bow   => :rear
  :right => :left
  :rear  => :bow
  :left  => :right
}

// Speed is along the heading, and spin is to the right. Both are per tick.
pub type Motion {
  pub readonly position: Point,
  pub readonly heading: Heading,
  pub readonly speed: Int = 0,
  pub readonly spin: Int = 0,
}
  // A boat never leaves the water.
  claim @position.is_on_water()

pub fn Motion.at_rest(position: Point, heading: Heading) -> Motion {
  require position.is_on_water()

  Motion { position, heading }
}

pub fn Motion.cell(self) -> Cell { @position.water_cell() else panic("a boat is on land") }

// The water around a hull is the cells whose centers are less than two cells from its own, both
// from east to west and from north to south. There are 16 at most.
spec fn Motion.is_near(self, cell: Cell) -> Bool {
  center = geometry.center_of(cell)
  chart.is_water(cell)
    and (center.x - @position.x).abs() < 2 * cell_size
    and (center.y - @position.y).abs() < 2 * cell_size
}

spec fn Motion.is_in_even(self, film: Film) -> Bool {
  @position.water_cell() is some(under) and every cell: Cell {
    if @is_near(cell) { film.cells[cell] == film.cells[under] }
  }
}

pub spec fn Motion.has_soaped_only_nearby(self, before: Film, after: Film) -> Bool {
  every cell: Cell { @is_near(cell) or after.cells[cell] == before.cells[cell] }
}

pub proof fn distant_soap_does_nothing(hull: Motion, one: Film, other: Film) {
  require every cell: Cell {
    if hull.is_near(cell) { one.cells[cell] == other.cells[cell] }
  }

  claim if hull.advanced(one) returns on_one and hull.advanced(other) returns on_other {
    on_one == on_other
  }

  // The hull feels the film only through the tension at its four sides.
  prove every side: Side {
    if hull.tension(one, side) returns in_one and hull.tension(other, side) returns in_other {
      in_one == in_other
    }
  }
}

// Moves the hull for one tick.
pub fn Motion.advanced(self, film: Film) -> Motion {
  // A film that's even around the hull doesn't pull it, however thick it is, and whatever lies
  // elsewhere.
  claim if @is_in_even(film) { result == @pulled(0, 0) }

  // So the hull only slows down, and one at rest stays as it is.
  claim if @is_in_even(film) { result.speed == 0 or result.speed.abs() < @speed.abs() }
  claim if @is_in_even(film) { result.spin == 0 or result.spin.abs() < @spin.abs() }
  claim if @is_in_even(film) and @speed == 0 and @spin == 0 { result == self }

  // If it isn't spinning already, only a bank in its way can turn it.
  claim if @is_in_even(film) and @spin == 0 and result.heading != @heading {
    any distance in -@speed.abs()..@speed.abs() {
      not @position.moved(@heading, distance).is_on_water()
    }
  }

  thrust = @tension(film, :bow) - @tension(film, :rear)
  torque = @tension(film, :right) - @tension(film, :left)
  @pulled(thrust, torque)
}

fn Motion.pulled(self, thrust: Int, torque: Int) -> Motion {
  speed = @speed * 15 / 16 + thrust / mass
  spin = @spin / 2 + torque / turning_mass
  heading = geometry.turned(@heading, spin)
  ahead = @position.moved(heading, speed)
  if ahead.is_on_water() { return Motion { position: ahead, heading, speed, spin } }
  Motion {
    position: slide_along_bank(@position, ahead),
    heading: glance_off_bank(@position, heading, speed),
    speed: speed * 7 / 8,
    spin,
  }
}

// A bank knocks the bow toward open water. Otherwise a boat would stay there, in its own soap,
// until no dab could turn it. One that backs into a bank can sail off as it is, and a knock could
// undo its steering.
fn glance_off_bank(position: Point, heading: Heading, speed: Int) -> Heading {
  if speed < 0 { return heading }
  is_left_open = is_open(position, heading, -85 * degree)
  is_right_open = is_open(position, heading, 85 * degree)
  geometry.turned(heading, if is_left_open and not is_right_open { -speed / 2 } else { speed / 2 })
}

fn is_open(position: Point, heading: Heading, angle: Int) -> Bool {
  position.moved(geometry.turned(heading, angle), 2 * cell_size).is_on_water()
}

fn slide_along_bank(from: Point, toward: Point) -> Point {
  along_row = Point { x: toward.x, y: from.y }
  if along_row.is_on_water() { return along_row }
  along_column = Point { x: from.x, y: toward.y }
  if along_column.is_on_water() { along_column } else { from }
}

fn Motion.tension(self, film: Film, side: Side) -> Int {
  claim if @is_in_even(film) { result == tension_of(film.cells[@cell()] * cell_size) }

  tension_of(@patch(side).fine_thickness(film))
}

// Each unit weakens the water less than the one before, so a dab does little in a thick film.
fn tension_of(fine_thickness: Int) -> Int {
  halving = halving_thickness * cell_size
  clean_tension * halving / (halving + fine_thickness)
}

// How many units there are on a cell's worth of water at that side, to the nearest one.
pub fn Motion.thickness(self, film: Film, side: Side) -> Int {
  (@patch(side).fine_thickness(film) + cell_size / 2) / cell_size
}

pub fn Motion.release(self, edit film: Film, side: Side, units: Size) {
  claim film.released == old film.released + units
  claim film.has_lost_nothing_since(old film)
  claim @has_soaped_only_nearby(old film, film)

  (patch, across) = (@patch(side), @patch(opposite(side)))
  if patch.meets_land or across.meets_land { return patch.add_away_from(across, edit film, units) }

  lower = share(units, patch.south)
  upper = units - lower
  (upper_right, lower_right) = (share(upper, patch.east), share(lower, patch.east))
  film.add(patch.upper_left, upper - upper_right)
  film.add(patch.upper_right, upper_right)
  film.add(patch.lower_left, lower - lower_right)
  film.add(patch.lower_right, lower_right)
}

// The four cells around a point, and how far east and south it is from the first one's center.
// Weighing them by nearness makes a boat handle much the same wherever it is on the grid.
data Patch {
  upper_left: Cell,
  upper_right: Cell,
  lower_left: Cell,
  lower_right: Cell,
  east: Offset,
  south: Offset,
  meets_land: Bool,
}

type Offset = Int where 0 <= it < cell_size

// The water under the hull stands in for any land, so a bank can't pull a boat or soak up soap.
fn Motion.patch(self, side: Side) -> Patch {
  claim @is_near(result.upper_left) and @is_near(result.upper_right)
  claim @is_near(result.lower_left) and @is_near(result.lower_right)

  under = @cell()
  point = @footing().moved(geometry.turned(@heading, side.angle), reach)
  (x, y) = (point.x - cell_size / 2, point.y - cell_size / 2)
  corners = [
    Point { x, y }.water_cell(),
    Point { x: x + cell_size, y }.water_cell(),
    Point { x, y: y + cell_size }.water_cell(),
    Point { x: x + cell_size, y: y + cell_size }.water_cell(),
  ]

  Patch {
    upper_left: corners[0] else under,
    upper_right: corners[1] else under,
    lower_left: corners[2] else under,
    lower_right: corners[3] else under,
    east: x.floor_mod(cell_size),
    south: y.floor_mod(cell_size),
    meets_land: corners.has(none),
  }
}

// The point that a hull's sides are measured from. It's the hull's center, moved toward the middle
// of its cell until it's half a cell from land. Any nearer, and both sides would feel the same
// water.
fn Motion.footing(self) -> Point {
  middle = geometry.center_of(@cell())
  (east, south) = (@position.x - middle.x, @position.y - middle.y)
  next = Point { x: middle.x + east.sign() * cell_size, y: middle.y + south.sign() * cell_size }
  is_row_open = Point { x: next.x, y: middle.y }.is_on_water()
  is_column_open = Point { x: middle.x, y: next.y }.is_on_water()
  if is_row_open and is_column_open and not next.is_on_water() {
    back = min(east.abs(), south.abs())
    return Point { x: @position.x - east.sign() * back, y: @position.y - south.sign() * back }
  }

  Point {
    x: if is_row_open { @position.x } else { middle.x },
    y: if is_column_open { @position.y } else { middle.y },
  }
}

// Beside a bank, opposite sides of a hull share much of their water, and soap that the far side
// felt more would pull the wrong way. So each cell gets soap by how much more this side feels it.
fn Patch.add_away_from(self, across: Patch, edit film: Film, units: Size) {
  claim film.released == old film.released + units
  claim film.has_lost_nothing_since(old film)
  claim every cell: Cell {
    @corners().has(cell) or film.cells[cell] == old film.cells[cell]
  }

  cells = Set.of(@corners()).keys()
  leads = cells.map(cell => max(@weight(cell) - across.weight(cell), 0))
  shares = leads.map(lead => if lead == 0 { 0 } else { units * lead / leads.sum() })
  for at, cell in cells {
    invariant film.released == old film.released + shares[..at].sum()
    invariant every other: Cell {
      cells.has(other) or film.cells[other] == old film.cells[other]
    }

    film.add(cell, shares[at])
  }

  best = leads.find_max_by(lead => lead) else panic("a patch has no cells")
  film.add(cells[best], units - shares.sum())
}

fn Patch.corners(self) -> [Cell; 4] { [@upper_left, @upper_right, @lower_left, @lower_right] }

// How much of the film at the patch's point comes from that cell, out of `cell_size` squared.
fn Patch.weight(self, cell: Cell) -> Int {
  upper = blend(Int(cell == @upper_left), Int(cell == @upper_right), @east)
  lower = blend(Int(cell == @lower_left), Int(cell == @lower_right), @east)
  blend(upper, lower, @south)
}

// The film's thickness at the patch's point, multiplied by `cell_size` to keep its fraction.
fn Patch.fine_thickness(self, film: Film) -> Int {
  upper = blend(film.cells[@upper_left], film.cells[@upper_right], @east)
  lower = blend(film.cells[@lower_left], film.cells[@lower_right], @east)
  blend(upper, lower, @south) / cell_size
}

fn blend(near: Int, far: Int, offset: Offset) -> Int { near * cell_size + (far - near) * offset }

fn share(units: Size, offset: Offset) -> Size { (units * offset + cell_size / 2) / cell_size }
