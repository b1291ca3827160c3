// Skimmers go back and forth along straight lanes, and leave clean water behind them.
import ./chart { Cell }

const ticks_per_cell = 5

data Lane { column: Int, row: Int, east: Int = 0, south: Int = 0, length: Int }

const lanes: List<Lane> = [
  Lane { column: 16, row: 2, east: 1, length: 13 },
  Lane { column: 32, row: 4, south: 1, length: 9 },
  Lane { column: 8, row: 13, east: 1, length: 20 },
  Lane { column: 3, row: 4, south: 1, length: 8 },
]

pub fn cells_at(tick: Size) -> List<Cell> { lanes.map(lane => lane.cell_at(tick)) }

fn Lane.cell_at(self, tick: Size) -> Cell {
  traveled = tick / ticks_per_cell % (2 * @length)
  along = @length - (traveled - @length).abs()
  chart.cell_at(@column + @east * along, @row + @south * along)
}

test "a skimmer stays on the water, and moves a cell at a time" {
  for lane in lanes {
    for step in 0..=2 * lane.length {
      here = lane.cell_at(step * ticks_per_cell)
      expect chart.neighbors(here).has(lane.cell_at((step + 1) * ticks_per_cell))
    }
  }
}
