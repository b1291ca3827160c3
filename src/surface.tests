import ./boat { face }
import ./helpers { even_film }
import ./race { edit_boat, empty_pond }
import ./race_helpers { pond_after }

// How each cell reads on the map, under that many units of soap.
fn cells_drawn(units: Size) -> List<Text> {
  rows = draw(empty_pond(even_film(units)), none).lines()[..chart.rows].join("")
  List.filled_by(chart.cell_count, cell => Text(rows[2 * cell..2 * cell + 2]))
}

test "the film shows beside a gate's mark" {
  on_start_line = [0, 3, 4, 9, 10].map(units => cells_drawn(units)[chart.cell_at(13, 3)])
  expect on_start_line == ["S ", "S.", "S,", "S,", "S:"]
  expect cells_drawn(4)[chart.cell_at(10, 5)] == ",,"
  expect draw(empty_pond(), none).contains("soap: . 1  ,, 4  :: 10")
}

test "each shade can be told from the others, wherever the map shows the film" {
  maps = [0, 1, 4, 10, 20, 50, 100].map(units => cells_drawn(units))
  for cell in chart.water {
    readings = Set.of(maps.map(cells => cells[cell])).keys()
    expect readings.size == maps.size or readings is ["()" | "[]" | "VV"]
  }
}

test "a racer's own boat points the way that it's heading" {
  (heading, drawn) =
    each((83, "@>"), (40, "@/"), (347, "@^"), (326, "\\@"), (281, "<@"), (244, "/@"))
  var race = pond_after(["ann"], "")
  edit_boat(edit race, "ann", boat => face(edit boat, heading * geometry.degree))
  expect draw(race, "ann").lines()[3][22..24] == drawn
}
