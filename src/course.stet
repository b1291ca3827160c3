// Where the race is run.
import ./chart
import ./geometry { Heading, Point, cell_size, degree }

// The dock runs along the north bank, and a boat can be reached from it anywhere in that channel.
pub const first_dock_column = 8
pub const last_dock_column = 20
pub const lane_count = 6

// A lane is a row of the north channel.
pub type Lane = Int where 1 <= it <= lane_count

pub const launch_heading = 90 * degree

pub fn lane_of(point: Point) -> Int { point.y / cell_size }

pub fn is_by_dock(point: Point) -> Bool {
  first_dock_column <= point.x / cell_size <= last_dock_column and point.y / cell_size <= lane_count
}

// Whether the point is in that lane, by the dock and behind the start line.
pub spec fn is_start_in(lane: Lane, point: Point) -> Bool {
  is_by_dock(point) and point.x < start_line.line * cell_size and lane_of(point) == lane
}

pub type Way = east | south | west | north

// A gate runs down the middle of the column `line`, from row `first` through row `last`. If boats
// go through it north or south, then `line` is a row, and the others are columns.
pub data Gate { mark: Char, way: Way, line: u8, first: u8, last: u8 }

pub const start_line = Gate { mark: 'S', way: :east, line: 13, first: 1, last: 6 }

// A lap goes clockwise through these, and back to the first. A gate's number is its index here.
pub const gates = [
  start_line,
  Gate { mark: '1', way: :south, line: 8, first: 27, last: 32 },
  Gate { mark: '2', way: :west, line: 18, first: 12, last: 15 },
  Gate { mark: '3', way: :north, line: 9, first: 3, last: 8 },
]

// How far a boat has got is always told by one count, `gates_passed`. It's the gates that the boat
// has passed in order since its launch, counting the start line each time.
pub fn next_gate_number(gates_passed: Size) -> Size { gates_passed % gates.size }

pub fn last_gate(gates_passed: Size) -> Gate? {
  claim result == if gates_passed > 0 { gate_after(gates_passed - 1) } else { none }

  if gates_passed == 0 { none } else { gates[next_gate_number(gates_passed - 1)] }
}

// The gate that comes next for a boat which has passed that many.
pub spec fn gate_after(passed: Int) -> Gate {
  match passed.floor_mod(4) {
    0 => start_line
    1 => gates[1]
    2 => gates[2]
    else => gates[3]
  }
}

// A boat crosses a gate by moving from behind its line to on or past it, between its ends. What
// counts is where the move meets the line, and not where it stops.
pub fn Gate.is_crossed(self, from: Point, to: Point) -> Bool {
  claim result == @is_passed_between_ends(from, to)

  (start, end) = (@place_of(from), @place_of(to))
  start.past < 0 <= end.past
    and not meets_line_before(start, end, Int(@first) * cell_size)
    and meets_line_before(start, end, (Int(@last) + 1) * cell_size)
}

// How far a point is past a gate's line, and its x or y along that line.
data Place { past: Int, along: Int }

fn Gate.place_of(self, point: Point) -> Place {
  line = Int(@line) * cell_size + cell_size / 2
  match @way {
    :east => Place { past: point.x - line, along: point.y }
    :west => Place { past: line - point.x, along: point.y }
    :south => Place { past: point.y - line, along: point.x }
    :north => Place { past: line - point.y, along: point.x }
  }
}

// Both sides are multiplied by the distance that's moved across the line, so nothing is rounded.
fn meets_line_before(start: Place, end: Place, along: Int) -> Bool {
  (end.along - start.along) * -start.past < (along - start.along) * (end.past - start.past)
}

// The rule as it's seen from the boat, which reaches the line with one of the gate's ends on each
// side. Like a cell, a gate includes its north or west edge, and not the other.
pub spec fn Gate.is_passed_between_ends(self, from: Point, to: Point) -> Bool {
  line = @line * cell_size + cell_size / 2
  (first, last) = (@first * cell_size, (@last + 1) * cell_size)
  match @way {
    :east => from.x < line <= to.x and side(from, to, line, first) <= 0 < side(from, to, line, last)
    :west => from.x > line >= to.x and side(from, to, line, first) >= 0 > side(from, to, line, last)
    :south =>
      from.y < line <= to.y and side(from, to, first, line) >= 0 > side(from, to, last, line)
    :north =>
      from.y > line >= to.y and side(from, to, first, line) <= 0 < side(from, to, last, line)
  }
}

// Positive if (x, y) is to the right of the move, and negative if it's to the left.
spec fn side(from: Point, to: Point, x: Int, y: Int) -> Int {
  (to.x - from.x) * (y - from.y) - (to.y - from.y) * (x - from.x)
}

// The way through the gate.
pub fn Gate.heading(self) -> Heading {
  degree * match @way {
    :north => 0
    :east => 90
    :south => 180
    :west => 270
  }
}

// The point that's that far past the gate's middle, and that far to the right of it, for a boat
// that's going through.
pub fn Gate.beside_middle(self, past: Int, right: Int) -> Point {
  Point { x, y } = @middle()
  match @way {
    :north => Point { x: x + right, y: y - past }
    :east => Point { x: x + past, y: y + right }
    :south => Point { x: x - right, y: y + past }
    :west => Point { x: x - past, y: y - right }
  }
}

pub fn Gate.width(self) -> Int { (Int(@last) - @first + 1) * cell_size }

pub fn Gate.cells(self) -> List<chart.Cell> {
  List.filled_by(@last - @first + 1, i => match @way {
    :east | :west => chart.cell_at(@line, @first + i)
    :north | :south => chart.cell_at(@first + i, @line)
  })
}

// Whether the point is between the gate's ends, and on its line or less than half a cell past it.
pub spec fn Gate.holds(self, point: Point) -> Bool {
  place = @place_of(point)
  0 <= place.past < cell_size / 2 and @first * cell_size <= place.along < (@last + 1) * cell_size
}

pub spec fn Gate.has_middle(self, point: Point) -> Bool {
  place = @place_of(point)
  place.past == 0 and 2 * place.along == (@first + @last + 1) * cell_size
}

pub fn Gate.middle(self) -> Point {
  claim @has_middle(result)

  line = Int(@line) * cell_size + cell_size / 2
  along = Int(@first) * cell_size + @width() / 2
  match @way {
    :east | :west => Point { x: line, y: along }
    :north | :south => Point { x: along, y: line }
  }
}
