// Where the race is run.
import ./chart
import ./geometry { Point, cell_size, degree }
import ./motion { Motion }

// The dock runs along the north bank, and a boat can be reached from it anywhere in that channel.
pub const first_dock_column = 8
pub const last_dock_column = 20
pub const lane_count = 6

// A lane is a row of the north channel.
pub type Lane = Int where 1 <= it <= lane_count

pub fn launch(lane: Lane) -> Motion {
  Motion.at_rest(geometry.center_of(chart.cell_at(11, lane)), 90 * degree)
}

pub fn is_by_dock(point: Point) -> Bool {
  first_dock_column <= point.x / cell_size <= last_dock_column and point.y / cell_size <= lane_count
}

pub type Way = east | south | west | north

// A gate runs down the middle of the column `line`, from row `first` through row `last`. If boats
// go through it north or south, then `line` is a row, and the others are columns.
pub data Gate { mark: Char, way: Way, line: u8, first: u8, last: u8 }

// A lap goes clockwise from the start line, through the gates, and back to it.
pub const start_line = Gate { mark: 'S', way: :east, line: 13, first: 1, last: 6 }

pub const gates = [
  Gate { mark: '1', way: :south, line: 8, first: 27, last: 32 },
  Gate { mark: '2', way: :west, line: 18, first: 12, last: 15 },
  Gate { mark: '3', way: :north, line: 9, first: 3, last: 8 },
]

// A boat crosses a gate by moving from behind its line to on or past it, between its ends.
pub fn Gate.is_crossed(self, from: Point, to: Point) -> Bool {
  line = Int(@line) * cell_size + cell_size / 2
  match @way {
    :east => from.x < line <= to.x and @spans(to.y)
    :west => from.x > line >= to.x and @spans(to.y)
    :south => from.y < line <= to.y and @spans(to.x)
    :north => from.y > line >= to.y and @spans(to.x)
  }
}

fn Gate.spans(self, place: Int) -> Bool { @first <= place / cell_size <= @last }

pub fn Gate.cells(self) -> List<chart.Cell> {
  List.filled_by(@last - @first + 1, i => match @way {
    :east | :west => chart.cell_at(@line, @first + i)
    :north | :south => chart.cell_at(@first + i, @line)
  })
}

pub fn Gate.middle(self) -> Point {
  cells = @cells()
  (first, last) = (geometry.center_of(cells[0]), geometry.center_of(cells[cells.size - 1]))
  Point { x: (first.x + last.x) / 2, y: (first.y + last.y) / 2 }
}

test "a gate is crossed on just the cells that it covers, and only once by a boat that stops on it" {
  for gate in gates[..] + [start_line] {
    heading = geometry.turned(90 * degree, Int(gate.way) * 90 * degree)
    for cell in chart.water {
      center = geometry.center_of(cell)
      expect gate.is_crossed(center.moved(heading, -9), center) == gate.cells().has(cell)
      expect not gate.is_crossed(center, center.moved(heading, 9))
      expect not gate.is_crossed(center.moved(heading, 9), center.moved(heading, -9))
    }
  }
}

expect is_by_dock(launch(each(1..=lane_count)).position)
expect not is_by_dock(geometry.center_of(chart.cell_at(11, 12)))
