// The film of soap on the water, counted in whole units. Only this module can change it.
import ./chart { Cell }
import ./current { Parts, whole }
import ./skimmers

// On each tick, this much of the difference between two neighbors crosses their border.
const spread_rate: Parts = 10

pub type Film {
  pub readonly cells: List<Size> = List.filled(chart.cell_count, 0),
  pub readonly released: Size = 0,
  pub readonly skimmed: Size = 0,
  pub readonly drained: Size = 0,
}
  claim @cells.size == chart.cell_count

  // No soap appears or vanishes.
  claim @cells.sum() + @skimmed + @drained == @released

  // Soap never washes up on land, where nothing would clear it.
  claim every cell: Cell { chart.is_water(cell) or @cells[cell] == 0 }

  // Only a tick takes soap off any cell.
  claim every pub method except [advance] { @has_lost_nothing_since(old self) }

pub spec fn Film.has_lost_nothing_since(self, earlier: Film) -> Bool {
  @skimmed == earlier.skimmed
    and @drained == earlier.drained
    and every cell: Cell { @cells[cell] >= earlier.cells[cell] }
}

pub fn Film.new() -> Film { Film {} }

pub fn Film.add(edit self, cell: Cell, units: Size) {
  require chart.is_water(cell)
  claim @released == old @released + units

  @cells[cell] += units
  @released += units
}

// Does all that the pond does to the film in one tick.
pub fn Film.advance(edit self, tick: Size) {
  claim @released == old @released
  claim @cells.sum() <= (old @cells).sum()

  // Once the water has carried the film along, a skimmer takes all that's under it, and the outflow
  // may take some. No other cell loses any.
  claim every cell: Cell {
    spec carried = (old self).carried(tick).cells[cell]
    if skimmers.cells_at(tick).has(cell) {
      @cells[cell] == 0
    } else if current.outflow.has(cell) {
      @cells[cell] <= carried
    } else {
      @cells[cell] == carried
    }
  }

  self = @carried(tick)
  for cell in skimmers.cells_at(tick) { @skim(cell) }
  for cell in current.outflow { @drain(cell, tick) }
}

fn Film.carried(take self, tick: Size) -> Film {
  // Spreading and drifting only move soap around.
  claim result.cells.sum() == (old @cells).sum()

  @spread(tick)
  @drift(tick)
  self
}

fn Film.spread(edit self, tick: Size) {
  claim identical(self, Film { ..old self, cells: @cells })

  for index, (first, second) in chart.borders {
    difference = @cells[first] - @cells[second]
    units = portion(difference.abs(), spread_rate, rounding_at(tick, index))
    if difference > 0 { @move(first, second, units) } else { @move(second, first, units) }
  }
}

fn Film.drift(edit self, tick: Size) {
  claim identical(self, Film { ..old self, cells: @cells })

  for index, stream in current.streams {
    rounding = rounding_at(tick, chart.borders.size + index)
    @move(stream.from, stream.to, portion(@cells[stream.from], stream.flow, rounding))
  }
}

fn Film.skim(edit self, cell: Cell) {
  @skimmed += @cells[cell]
  @cells[cell] = 0
}

fn Film.drain(edit self, cell: Cell, tick: Size) {
  units = portion(@cells[cell], current.outflow_per_cell, rounding_at(tick, cell))
  @drained += units
  @cells[cell] -= units
}

fn Film.move(edit self, from: Cell, to: Cell, units: Size) {
  proved require units <= @cells[from]
  proved require chart.are_neighbors(from, to)

  @cells[from] -= units
  @cells[to] += units
}

// Returns `parts` in `whole` of the units. The larger `rounding` is, the likelier it rounds up.
fn portion(units: Size, parts: Parts, rounding: Parts) -> Size {
  claim result <= units

  (units * parts + rounding) / whole
}

// If portions were always rounded down, a thin film would never move. So each border's rounding
// goes through every value in turn, in an order of its own, and is fair on average.
fn rounding_at(tick: Size, border: Size) -> Parts {
  (tick % whole * 633 + border * border * 37 + border * 251) % whole
}
