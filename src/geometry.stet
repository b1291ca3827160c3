// Places and directions on the pond, finer than its cells.
import ./chart { Cell }

pub const cell_size = 10_000
pub const degree = 100
const full_turn = 360 * degree

// x runs east and y runs south, from the chart's top left corner.
pub data Point { x: Int, y: Int }

// A compass heading, which is measured clockwise from north.
pub type Heading = Int where 0 <= it < full_turn

pub fn center_of(cell: Cell) -> Point {
  Point {
    x: cell % chart.columns * cell_size + cell_size / 2,
    y: cell / chart.columns * cell_size + cell_size / 2,
  }
}

// Returns none if the point is on land, or off the chart.
pub fn Point.water_cell(self) -> Cell? {
  (column, row) = (@x.floor_div(cell_size), @y.floor_div(cell_size))
  if not (0 <= column < chart.columns and 0 <= row < chart.rows) { return none }
  cell = chart.cell_at(column, row)
  if chart.is_water(cell) { cell } else { none }
}

pub fn Point.is_on_water(self) -> Bool { @water_cell() is not none }

pub fn Point.moved(self, heading: Heading, distance: Int) -> Point {
  claim (result.x - @x).abs() <= distance.abs() and (result.y - @y).abs() <= distance.abs()

  angle = (F64(heading) / F64(degree)).to_radians()
  Point {
    x: @x + distance * part_of_cell(angle.sin()) / cell_size,
    y: @y - distance * part_of_cell(angle.cos()) / cell_size,
  }
}

fn part_of_cell(fraction: F64) -> Int {
  (fraction * F64(cell_size)).round().to_int(-cell_size, cell_size)
    else panic("a sine is out of range")
}

// A positive angle turns to the right.
pub fn turned(heading: Heading, angle: Int) -> Heading { (heading + angle).floor_mod(full_turn) }

pub fn Point.squared_distance_to(self, other: Point) -> Int {
  (east, south) = (other.x - @x, other.y - @y)
  east * east + south * south
}

pub fn Point.cells_to(self, other: Point) -> Int { @squared_distance_to(other).isqrt() / cell_size }

// Whether the points are at least that far apart, in a straight line.
pub spec fn Point.is_apart_from(self, other: Point, distance: Int) -> Bool {
  (east, south) = (other.x - @x, other.y - @y)
  east * east + south * south >= distance * distance
}

// The whole degrees by which to turn from `heading` to face `other`. Left is negative.
pub fn Point.degrees_to(self, heading: Heading, other: Point) -> Int {
  exact = F64(other.x - @x).atan2(F64(@y - other.y)).to_degrees()
  bearing = exact.round().to_int() else panic("an angle isn't finite")
  (bearing - heading / degree + 180).floor_mod(360) - 180
}

// The nearest of the eight compass points, counted clockwise from north.
pub fn octant(heading: Heading) -> Int { turned(heading, full_turn / 16) / (full_turn / 8) }

expect Point { x: 0, y: 0 }.moved(0, 50) == Point { x: 0, y: -50 }
expect Point { x: 0, y: 0 }.moved(120 * degree, 1_000) == Point { x: 866, y: 500 }
expect turned(10 * degree, -20 * degree) == 350 * degree
expect not Point { x: -1, y: 80_000 }.is_on_water()
expect Point { x: 0, y: 0 }.cells_to(Point { x: 30_000, y: -40_000 }) == 5
expect Point { x: 0, y: 0 }.degrees_to(350 * degree, Point { x: 9, y: -9 }) == 55
expect Point { x: 0, y: 0 }.degrees_to(10 * degree, Point { x: -9, y: 0 }) == -100
