import ./helpers { even_film }

const east = 90 * degree

fn hull_at(column: Int, row: Int, heading: Heading = east) -> Motion {
  Motion.at_rest(geometry.center_of(chart.cell_at(column, row)), heading)
}

// Releases ten units on each tick, into a film that otherwise stays still.
fn after_releasing(take hull: Motion, side: Side, ticks: Int, thickness: Size = 0) -> Motion {
  var film = even_film(thickness)
  for _ in 0..ticks {
    hull.release(edit film, side, 10)
    hull = hull.advanced(film)
  }

  hull
}

test "soap at the rear drives a hull straight ahead" {
  start = hull_at(10, 3)
  hull = after_releasing(start, :rear, 30)
  expect hull.heading == east and hull.position.y == start.position.y
  expect (hull.position.x - start.position.x) / cell_size == 4
}

test "soap at one side turns a hull toward the other, by the same amount either way" {
  right_turn = after_releasing(hull_at(10, 3), :left, 5).heading - east
  left_turn = east - after_releasing(hull_at(10, 3), :right, 5).heading
  expect right_turn / degree == 10 and right_turn == left_turn
}

test "the soapier the water, the less speed the same soap gives" {
  speeds = [400, 50, 10, 0].map(thickness => {
    after_releasing(hull_at(10, 3), :rear, 30, thickness).speed
  })

  for i in 1..speeds.size { expect speeds[i - 1] < speeds[i] }
}

test "another boat's soap pushes a hull away, even backward" {
  var film = Film()
  film.add(chart.cell_at(11, 3), 50)
  expect hull_at(10, 3).advanced(film).speed < 0
  expect hull_at(12, 3).advanced(film).speed > 0
  expect hull_at(14, 3).advanced(film) == hull_at(14, 3)
}

test "an even film moves nothing, even beside a bank" {
  film = even_film(each(0, 7, 5_000))
  for cell in chart.water {
    for angle in 0..360 by 25 {
      heading = angle * degree
      hull = Motion.at_rest(geometry.center_of(cell).moved(heading, 4_999), heading)
      expect hull.advanced(film) == hull
    }
  }
}

test "a hull coasts through an even patch as on clean water, though soap is heaped just beyond it" {
  var film = even_film(each(0, 40))
  for (column, row) in [(8, 3), (13, 3), (10, 1), (11, 5)] {
    film.add(chart.cell_at(column, row), 9_000)
  }

  hull = Motion { position: Point { x: 109_000, y: 35_000 }, heading: east, speed: 1_600 }
  expect hull.advanced(film)
    == Motion { position: Point { x: 110_500, y: 35_000 }, heading: east, speed: 1_500 }
}

test "a hull slides along a bank that it meets, and is turned away from it" {
  sliding = after_releasing(hull_at(10, 1, 60 * degree), :rear, 40)
  expect sliding.position.x > 12 * cell_size and sliding.heading > 85 * degree
  mirrored = after_releasing(hull_at(25, 1, 300 * degree), :rear, 40)
  expect mirrored.position.x < 24 * cell_size and mirrored.heading < 275 * degree
}

test "a hull that hits the island head on gets free, and doesn't go through" {
  start = hull_at(18, 4, 180 * degree)
  hull = after_releasing(start, :rear, 60)
  expect hull.position.y < 7 * cell_size
  expect (hull.position.x - start.position.x).abs() > cell_size
}

// Ten seconds after it was on lane 1's mark, on clean water. A speed of 1000 is half a cell a
// second.
fn after_coasting(heading: Heading, speed: Int) -> Motion {
  var hull = Motion { ..hull_at(11, 1, heading), speed }
  for _ in 0..50 { hull = hull.advanced(Film()) }

  hull
}

test "a bank turns a hull that sails into it, but not one that backs into it" {
  (backward, forward) = (after_coasting(180 * degree, -1_000), after_coasting(0, 1_000))
  expect backward.heading == 180 * degree and backward.speed == 0
  expect backward.position.x == 115_000 and backward.position.y - cell_size < cell_size / 100
  expect forward.heading / degree == 16
}

pub fn gliding(position: Point, heading: Heading) -> Motion {
  Motion { position, heading, speed: 500 }
}
