// Skimmers go back and forth along straight tracks, and leave clean water behind them.
import ./chart { Cell }

const ticks_per_cell = 5

data Track { column: Int, row: Int, east: Int = 0, south: Int = 0, length: Int }

const tracks: List<Track> = [
  Track { column: 16, row: 2, east: 1, length: 13 },
  Track { column: 32, row: 4, south: 1, length: 9 },
  Track { column: 8, row: 13, east: 1, length: 20 },
  Track { column: 3, row: 4, south: 1, length: 8 },
]

pub fn cells_at(tick: Size) -> List<Cell> { tracks.map(track => track.cell_at(tick)) }

fn Track.cell_at(self, tick: Size) -> Cell {
  traveled = tick / ticks_per_cell % (2 * @length)
  along = @length - (traveled - @length).abs()
  chart.cell_at(@column + @east * along, @row + @south * along)
}

test "a skimmer stays on the water, and moves a cell at a time" {
  for track in tracks {
    for step in 0..=2 * track.length {
      here = track.cell_at(step * ticks_per_cell)
      expect chart.neighbors(here).has(track.cell_at((step + 1) * ticks_per_cell))
    }
  }
}
