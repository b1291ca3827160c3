// Clean water wells up at the springs and runs to the outflow. It carries the film, but not boats.
import ./chart { Cell, cell_at }

pub const springs: List<Cell> = [cell_at(8, 3), cell_at(27, 5), cell_at(26, 12)]
pub const outflow: List<Cell> = [cell_at(9, 16), cell_at(10, 16), cell_at(11, 16)]

// Flows are measured in parts of a cell's surface per tick, and this many make the whole cell.
pub const whole = 1_024
pub type Parts = Int where 0 <= it < whole

const spring_flow = 200
pub const outflow_per_cell: Parts = spring_flow * springs.size / outflow.size

pub data Stream { from: Cell, to: Cell, flow: Parts }

// How the water crosses each border. It never changes, so it's worked out when the program is
// built.
pub const streams: List<Stream> = find_streams()

fn find_streams() -> List<Stream> {
  levels = water_levels()
  chart.borders.map(((first, second)) => {
    drop = levels[first] - levels[second]
    flow = drop.abs().round().to_int() else panic("a water level isn't finite")
    (from, to) = if drop > 0.0 { (first, second) } else { (second, first) }
    Stream { from, to, flow }
  })
}

// Finds the levels at which each cell passes on just as much water as it gets, when the flow across
// a border equals the drop in level. This is successive over-relaxation, with the outflow at 0.
fn water_levels() -> List<F64> {
  var levels = List.filled(chart.cell_count, 0.0)
  upstream = chart.water.filter(cell => not outflow.has(cell))
  neighbors = upstream.map(cell => chart.neighbors(cell))
  for _ in 0..300 {
    for index, cell in upstream {
      inflow = if springs.has(cell) { F64(spring_flow) } else { 0.0 }
      balanced = (neighbors[index].sum(next => levels[next]) + inflow) / F64(neighbors[index].size)
      levels[cell] += 1.95 * (balanced - levels[cell])
    }
  }

  levels
}

test "water comes only from the springs, and goes only down the outflow" {
  var gains = List.filled(chart.cell_count, 0)
  for spring in springs { gains[spring] = spring_flow }
  for stream in streams {
    gains[stream.from] -= stream.flow
    gains[stream.to] += stream.flow
  }

  // Each of a cell's four flows is rounded by up to half a part.
  expect chart.water.all(cell => outflow.has(cell) or gains[cell].abs() <= 2)
}
