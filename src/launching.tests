import random
import ./helpers { Crowd, center }

expect course.is_by_dock(place(each(1..=course.lane_count), []))

test "a place is free from exactly one cell away, in a straight line" {
  mark = center(11, 3)
  (east, south) = each((10_000, 0), (0, -10_000), (6_000, -8_000))
  expect place(none, [Point { x: mark.x + east, y: mark.y + south }]) == mark

  nearer = Point { x: mark.x + east - east.sign(), y: mark.y + south - south.sign() }
  expect place(none, [nearer]) == center(11, 4)
  expect place(3, [nearer]) == center(10, 3)
}

test "a boat takes the first free place behind its mark, even ahead of one that isn't" {
  expect place(5, [center(11, 5), center(9, 5)]) == center(10, 5)
  expect place(5, [center(11, 5), center(10, 5), center(8, 5)]) == center(9, 5)
}

test "with every mark taken, a launch stays in lane 3, however full that is" {
  marks = preferred_lanes.map(lane => center(11, lane))
  expect course.lane_of(place(none, marks + [center(10, 3), center(9, 3), center(8, 3)])) == 3
}

test "a boat that finds its four places taken keeps well clear, if there's room" {
  lane = each(1..=course.lane_count)
  afloat = List.filled_by(4, behind => center(11 - behind, lane))
  start = place(lane, afloat)
  expect afloat.all(boat => start.cells_to(boat) >= 1)
}

test "among boats that have drifted anywhere, a launch finds water, whatever their order" (
  named: Lane?,
  crowd: Crowd,
  seed: u64,
) {
  var rng = random.new(seed)
  var afloat = List.filled_by(crowd, _ => {
    Point { x: 70_000 + rng.below(70_000), y: 10_000 + rng.below(60_000) }
  })

  start = place(named, afloat)
  expect start.is_on_water()
  rng.shuffle(edit afloat)
  expect place(named, afloat) == start
}
