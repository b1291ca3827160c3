import ./geometry
import ./helpers { even_film }

test "a dab spreads evenly, and lingers where it fell" {
  var film = Film()
  middle = chart.cell_at(30, 8)
  film.add(middle, 1_000)
  for tick in 0..50 { film.spread(tick) }

  expect film.cells.sum() == 1_000
  expect film.cells.max() == film.cells[middle] and 190 <= film.cells[middle] <= 240
  for next in chart.neighbors(middle) { expect 85 <= film.cells[next] <= 110 }
}

test "even a thin film spreads" {
  var film = Film()
  film.add(chart.cell_at(30, 8), 5)
  for tick in 0..500 { film.spread(tick) }

  expect film.cells.max() == 1
}

test "an even film stays even" {
  thickness = each(1, 50, 100_000)
  var film = even_film(thickness)
  for tick in 0..20 { film.spread(tick) }

  expect chart.water.all(cell => film.cells[cell] == thickness)
}

test "soap stays on the water" (dabs: List<(u16, u16)>, start: u32) {
  var film = Film()
  for (place, units) in dabs { film.add(chart.water[place % chart.water.size], units) }
  for tick in 0..5 { film.advance(start + tick) }

  expect chart.water.sum(cell => film.cells[cell]) + film.skimmed + film.drained
    == dabs.sum(dab => Int(dab.1))
}

test "a skimmer takes all that's under it, and the outflow a part" {
  var film = even_film(1_024)
  film.advance(0)
  expect chart.water.filter(cell => film.cells[cell] == 0) == skimmers.cells_at(0).sorted()
  expect film.skimmed > 0 and film.drained > 0
}

test "a heap of any size loses nothing, unless it's by a skimmer or the outflow" {
  units = each(1, 2_500, 4_000_000)
  exits = (skimmers.cells_at(70) + current.outflow).map(cell => geometry.center_of(cell))
  var film = Film()
  for cell in chart.water {
    if exits.all(exit => exit.cells_to(geometry.center_of(cell)) >= 7) { film.add(cell, units) }
  }

  film.advance(70)
  expect film.released >= 50 * units and film.cells.sum() == film.released
}

test "the outflow drains as much surface as the springs add" {
  var film = even_film(1_024)
  for cell in current.outflow { film.drain(cell, 0) }

  expect film.drained == 3 * 200
}

test "a spring opens a patch of clean water" {
  var film = even_film(100)
  for tick in 0..100 { film.advance(tick) }

  for spring in current.springs { expect film.cells[spring] < 10 }
  expect film.cells[chart.cell_at(18, 5)] > 80
}

test "left alone, a spoiled pond becomes perfectly clean" {
  var film = even_film(50)
  for tick in 0..15_000 { film.advance(tick) }

  expect film.cells.sum() == 0
}

test "no last unit is trapped, wherever and whenever it starts" {
  var film = even_film(1)
  start = 67 * each(0..16)
  for tick in 0..15_000 { film.advance(start + tick) }

  expect film.cells.sum() == 0
}
