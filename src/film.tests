test "a dab spreads evenly, and lingers where it fell" {
  var film = Film()
  middle = chart.cell_at(30, 8)
  film.add(middle, 1_000)
  for tick in 0..50 { film.spread(tick) }

  expect film.cells.sum() == 1_000
  expect film.cells.max() == film.cells[middle] and 190 <= film.cells[middle] <= 240
  for next in chart.neighbors(middle) { expect 85 <= film.cells[next] <= 110 }
}

test "even a thin film spreads" {
  var film = Film()
  film.add(chart.cell_at(30, 8), 5)
  for tick in 0..500 { film.spread(tick) }

  expect film.cells.max() == 1
}

test "an even film stays even" {
  var film = Film()
  thickness = each(1, 50, 100_000)
  for cell in chart.water { film.add(cell, thickness) }
  for tick in 0..20 { film.spread(tick) }

  expect chart.water.all(cell => film.cells[cell] == thickness)
}

test "soap stays on the water" (dabs: List<(u16, u16)>, start: u32) {
  var film = Film()
  for (place, units) in dabs { film.add(chart.water[place % chart.water.size], units) }
  for tick in 0..5 { film.spread(start + tick) }

  expect chart.water.sum(cell => film.cells[cell]) == dabs.sum(dab => Int(dab.1))
}
