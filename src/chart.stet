// The shape of the pond, as a grid of square cells. Columns count east, and rows count south.

pub const columns = 36
pub const rows = 18
pub const cell_count = columns * rows

// `#` is land. It goes all the way around, so every cell of water has four neighbors.
const drawing: Text = [
  "####################################",
  "########....................########",
  "#####..........................#####",
  "###..............................###",
  "##................................##",
  "#..................................#",
  "#..................................#",
  "#...........############...........#",
  "#.........################.........#",
  "#.........################.........#",
  "#...........############...........#",
  "#..................................#",
  "#..................................#",
  "##................................##",
  "###..............................###",
  "#####..........................#####",
  "########....................########",
  "####################################",
].join("")

// Cells are numbered row by row.
pub type Cell = Int where 0 <= it < cell_count

pub fn cell_at(column: Int, row: Int) -> Cell {
  require 0 <= column < columns and 0 <= row < rows

  row * columns + column
}

pub fn is_water(cell: Cell) -> Bool { drawing[cell] != '#' }

pub const water: List<Cell> =
  List.filled_by(cell_count, cell => Cell(cell)).filter(cell => is_water(cell))

// The cells of water that share a side with this one.
pub fn neighbors(cell: Cell) -> List<Cell> {
  require is_water(cell)

  [-columns, -1, 1, columns].map(step => Cell(cell + step)).filter(next => is_water(next))
}

pub fn are_neighbors(one: Cell, other: Cell) -> Bool {
  is_water(one) and is_water(other) and ((one - other).abs() == 1 or (one - other).abs() == columns)
}

// Each pair of neighbors, once.
pub const borders: List<(Cell, Cell)> = water.flat_map(cell => {
  neighbors(cell).filter(next => next > cell).map(next => (cell, next))
})

expect drawing.size == cell_count
expect not is_water(cell_at(each(0..columns), each(0, rows - 1)))
expect not is_water(cell_at(each(0, columns - 1), each(0..rows)))
