// Where a tow puts a boat.
import ./course { Gate }
import ./geometry { Point, cell_size }
import ./spots { Area, clearest_spot, is_clear, is_free, spot_count }

// `afloat` has the center of each other boat that's on the water.
pub fn place(gate: Gate, afloat: [Point]) -> Point {
  proved require Area.gate(gate).is_wide_enough()
  claim gate.holds(result)
  claim if afloat.size < spot_count { is_clear(result, afloat) }
  claim if is_middle_free(gate, afloat) { gate.has_middle(result) }

  // The left comes first, since it's the outside of the course, and so is no shortcut.
  for cells in [0, -1, 1, -2, 2] {
    right = cells * cell_size
    point = gate.beside_middle(past: 0, right)
    if 2 * right.abs() < gate.width() and is_free(point, afloat) { return point }
  }

  clearest_spot(:gate(gate), afloat)
}

pub spec fn is_middle_free(gate: Gate, afloat: [Point]) -> Bool {
  every boat in afloat { gate.middle().is_apart_from(boat, cell_size) }
}
