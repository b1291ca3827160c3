import random
import ./helpers { Crowd, center }

test "a heat starts level, in the first column where all its places are free" {
  cases: List<(List<Point>, Int)> = [
    ([], 11),
    ([center(11, 2), center(11, 5)], 11),
    ([center(11, 4)], 10),
    ([center(11, 3), center(10, 4), center(8, 6)], 9),
    ([center(11, 3), center(10, 4), center(9, 6)], 8),
  ]

  (afloat, column) = each(cases)
  expect places([3, 4, 6], afloat) == [center(column, 3), center(column, 4), center(column, 6)]
}

test "if no column is free, a heat starts level where there's most room, in mid-lane if it can" {
  afloat = [center(11, 3), center(10, 4), center(9, 3), center(8, 4)]
  expect places([3, 4], afloat).map(start => (start.x, start.y))
    == [(129_540, 34_999), (129_540, 44_999)]
}

test "a heat's boat keeps clear of those in lower lanes, which are launched first" {
  // These leave most room along the border between the two lanes.
  afloat =
    List.filled_by(12, i => Point { x: 80_000 + 10_000 * (i / 2), y: 30_000 + i % 2 * 20_000 })
  [lower, higher] = places([3, 4], afloat) else panic("there should be two starts")
  expect lower.x == higher.x and higher.y - lower.y > 5_000
}

// Each start is in its lane and level with the rest, and no other boat is on its spot.
fn is_fair_start(lanes: [Lane], afloat: [Point]) -> Bool {
  starts = places(lanes, afloat)
  starts.map(start => course.lane_of(start)) == lanes.map(lane => Int(lane))
    and starts.all(start => {
      start.x == starts[0].x
        and 80_000 <= start.x < 135_000
        and (afloat + starts).count(boat => start.squared_distance_to(boat) < 200 * 200) == 1
    })
}

test "boats that are placed to block every strip but one leave a heat that one" {
  open = each(0, 27, spots_along - 1)
  afloat = List
    .filled_by(spot_count, index => index)
    .filter(index => index / spots_per_cell != open)
    .map(index => spot(:lane(index / spots_per_cell % 6 + 1), index))
  expect is_fair_start([1, 2, 3, 4, 5, 6], afloat)
}

test "among boats that have drifted anywhere, a heat starts level, whatever their order" (
  crowd: Crowd,
  seed: u64,
) {
  var rng = random.new(seed)
  lanes = launching.preferred_lanes.filter(_ => rng.below(2) == 0).sorted()
  var afloat = List.filled_by(crowd, _ => {
    Point { x: 70_000 + rng.below(70_000), y: 10_000 + rng.below(60_000) }
  })

  expect is_fair_start(lanes, afloat)
  starts = places(lanes, afloat)
  rng.shuffle(edit afloat)
  expect places(lanes, afloat) == starts
}
