// How a hull meets the grid: which cells one side of it feels, and which get that side's soap.
import ./chart { Cell }
import ./film { Film }
import ./geometry { Heading, Point, cell_size }

// How far from its center a hull feels the film, and releases its soap.
const reach = cell_size * 8 / 10

type Offset = Int where 0 <= it < cell_size

// One for each corner of a patch: the upper left, upper right, lower left and lower right.
type Corners<T> = [T; 4]

// The four cells around a point, and how far east and south it is from the first one's center.
// Weighing them by nearness makes a boat handle much the same wherever it is on the grid.
pub type Patch {
  pub readonly corners: Corners<Cell>,
  east: Offset,
  south: Offset,
  meets_land: Bool,
}

// The water around a hull is the cells whose centers are less than two cells from its own, both
// from east to west and from north to south. There are 16 at most.
pub spec fn is_near(center: Point, cell: Cell) -> Bool {
  middle = geometry.center_of(cell)
  chart.is_water(cell)
    and (middle.x - center.x).abs() < 2 * cell_size
    and (middle.y - center.y).abs() < 2 * cell_size
}

// The patch that lies that way from a hull's center. The water under the hull stands in for any
// land, so a bank can't pull a boat or soak up soap, and one cell may be at several corners.
pub fn Patch.new(center: Point, direction: Heading) -> Patch {
  claim every cell in result.corners { is_near(center, cell) }

  under = center.water_cell() else panic("a boat is on land")
  point = footing(center, under).moved(direction, reach)
  (x, y) = (point.x - cell_size / 2, point.y - cell_size / 2)
  water = [
    Point { x, y }.water_cell(),
    Point { x: x + cell_size, y }.water_cell(),
    Point { x, y: y + cell_size }.water_cell(),
    Point { x: x + cell_size, y: y + cell_size }.water_cell(),
  ]

  Patch {
    corners: [water[0] else under, water[1] else under, water[2] else under, water[3] else under],
    east: x.floor_mod(cell_size),
    south: y.floor_mod(cell_size),
    meets_land: water.has(none),
  }
}

// The point that a hull's sides are measured from. It's the hull's center, moved toward the middle
// of its cell until it's half a cell from land. Any nearer, and both sides would feel the same
// water.
fn footing(center: Point, under: Cell) -> Point {
  middle = geometry.center_of(under)
  (east, south) = (center.x - middle.x, center.y - middle.y)
  next = Point { x: middle.x + east.sign() * cell_size, y: middle.y + south.sign() * cell_size }
  is_row_open = Point { x: next.x, y: middle.y }.is_on_water()
  is_column_open = Point { x: middle.x, y: next.y }.is_on_water()

  // Off a corner of land that juts out, only the diagonal cell is land. Half a cell's gap in either
  // direction is enough there, so back away diagonally until the first of them is reached.
  if is_row_open and is_column_open and not next.is_on_water() {
    back = min(east.abs(), south.abs())
    return Point { x: center.x - east.sign() * back, y: center.y - south.sign() * back }
  }

  Point {
    x: if is_row_open { center.x } else { middle.x },
    y: if is_column_open { center.y } else { middle.y },
  }
}

// ## Feeling the film

// The film's thickness at the patch's point, multiplied by `cell_size` to keep its fraction.
pub fn Patch.fine_thickness(self, film: Film) -> Int {
  @blended(cell => film.cells[cell]) / cell_size
}

// How much of the film at the patch's point comes from that cell, out of `cell_size` squared.
fn Patch.weight(self, cell: Cell) -> Int { @blended(corner => Int(corner == cell)) }

// The corners' values, weighed by nearness, and multiplied by `cell_size` squared.
fn Patch.blended(self, value: fn(Cell) -> Int) -> Int {
  upper = blend(value(@corners[0]), value(@corners[1]), @east)
  lower = blend(value(@corners[2]), value(@corners[3]), @east)
  blend(upper, lower, @south)
}

fn blend(near: Int, far: Int, offset: Offset) -> Int { near * cell_size + (far - near) * offset }

// ## Letting out soap

// `across` is the patch on the opposite side of the hull.
pub fn Patch.add_soap(self, edit film: Film, units: Size, across: Patch) {
  claim film.released == old film.released + units
  claim film.has_lost_nothing_since(old film)
  claim every cell: Cell {
    @corners.has(cell) or film.cells[cell] == old film.cells[cell]
  }

  is_by_bank = @meets_land or across.meets_land
  shares = if is_by_bank { @shares_away_from(across, units) } else { @shares_by_nearness(units) }
  for at in 0..4 { film.add(@corners[at], shares[at]) }
}

fn Patch.shares_by_nearness(self, units: Size) -> Corners<Int> {
  claim result.sum() == units

  lower = share(units, @south)
  upper = units - lower
  (upper_right, lower_right) = (share(upper, @east), share(lower, @east))
  [upper - upper_right, upper_right, lower - lower_right, lower_right]
}

fn share(units: Size, offset: Offset) -> Size { (units * offset + cell_size / 2) / cell_size }

// Beside a bank, opposite sides of a hull share much of their water, and soap that the far side
// felt more would pull the wrong way. So each cell gets soap by its lead, which is how much more
// this side feels it.
fn Patch.shares_away_from(self, across: Patch, units: Size) -> Corners<Int> {
  claim result.sum() == units

  var leads = [0; 4]
  for at, cell in @corners {
    is_repeat = @corners[..at].has(cell)  // A cell's weight already counts all of its corners.
    if not is_repeat { leads[at] = max(@weight(cell) - across.weight(cell), 0) }
  }

  var shares = [0; 4]
  for at, lead in leads {
    if lead > 0 { shares[at] = units * lead / leads.sum() }
  }

  // The shares are rounded down. What's left over goes to the first cell with the largest lead,
  // where it does most to push the right way. If no cell leads, the first corner gets it all.
  best = leads.find_max_by(lead => lead) else panic("a patch has no corners")
  shares[best] += units - shares.sum()
  shares
}
