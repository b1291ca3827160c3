// The film of soap on the water, counted in whole units. Only this module can change it.
import ./chart { Cell }

// On each tick, two neighboring cells even out this many parts in `whole` of their difference.
const spread_rate = 10
const whole = 1_024

pub type Film {
  pub readonly cells: List<Size> = List.filled(chart.cell_count, 0),
  pub readonly released: Size = 0,
}
  claim @cells.size == chart.cell_count

  // No soap appears or vanishes.
  claim @cells.sum() == @released

pub fn Film.new() -> Film { Film {} }

pub fn Film.add(edit self, cell: Cell, units: Size) {
  require chart.is_water(cell)
  claim @released == old @released + units

  @cells[cell] += units
  @released += units
}

// Spreads the film for one tick.
pub fn Film.spread(edit self, tick: Size) {
  claim @released == old @released

  for index, (first, second) in chart.borders {
    difference = @cells[first] - @cells[second]
    units = portion(difference.abs(), spread_rate, rounding_at(tick, index))
    if difference > 0 { @move(first, second, units) } else { @move(second, first, units) }
  }
}

fn Film.move(edit self, from: Cell, to: Cell, units: Size) {
  proved require units <= @cells[from]

  @cells[from] -= units
  @cells[to] += units
}

type Parts = Int where 0 <= it < whole

// Returns `parts` in `whole` of the units. The larger `rounding` is, the likelier it rounds up.
fn portion(units: Size, parts: Parts, rounding: Parts) -> Size {
  claim result <= units

  (units * parts + rounding) / whole
}

// If portions were always rounded down, a thin film would never move. So each border's rounding
// goes through every value in turn, in an order of its own, and is fair on average.
fn rounding_at(tick: Size, border: Size) -> Parts {
  (tick % whole * 633 + border * border * 37 + border * 251) % whole
}
