import random

fn center(column: Int, row: Int) -> Point { geometry.center_of(chart.cell_at(column, row)) }

expect course.is_by_dock(place(each(1..=course.lane_count), []))

test "a place is free from exactly one cell away, in a straight line" {
  mark = center(11, 3)
  (east, south) = each((10_000, 0), (0, -10_000), (6_000, -8_000))
  expect place(none, [Point { x: mark.x + east, y: mark.y + south }]) == mark

  nearer = Point { x: mark.x + east - east.sign(), y: mark.y + south - south.sign() }
  expect place(none, [nearer]) == center(11, 4)
  expect place(3, [nearer]) == center(10, 3)
}

test "a boat takes the first free place behind its mark, even ahead of one that isn't" {
  expect place(5, [center(11, 5), center(9, 5)]) == center(10, 5)
  expect place(5, [center(11, 5), center(10, 5), center(8, 5)]) == center(9, 5)
}

test "with every mark taken, a launch stays in lane 3, however full that is" {
  marks = preferred_lanes.map(lane => center(11, lane))
  expect course.lane_of(place(none, marks + [center(10, 3), center(9, 3), center(8, 3)])) == 3
}

test "a boat that finds its four places taken keeps well clear, if there's room" {
  lane = each(1..=course.lane_count)
  afloat = List.filled_by(4, behind => center(11 - behind, lane))
  start = place(lane, afloat)
  expect afloat.all(boat => start.cells_to(boat) >= 1)
}

type Crowd = Int where 0 <= it < 500

test "among boats that have drifted anywhere, a launch finds water, whatever their order" (
  named: Lane?,
  crowd: Crowd,
  seed: u64,
) {
  var rng = random.new(seed)
  var afloat = List.filled_by(crowd, _ => {
    Point { x: 70_000 + rng.below(70_000), y: 10_000 + rng.below(60_000) }
  })

  start = place(named, afloat)
  expect start.is_on_water()
  rng.shuffle(edit afloat)
  expect place(named, afloat) == start
}

test "a heat starts level, in the first column where all its places are free" {
  cases: List<(List<Point>, Int)> = [
    ([], 11),
    ([center(11, 2), center(11, 5)], 11),
    ([center(11, 4)], 10),
    ([center(11, 3), center(10, 4), center(8, 6)], 9),
    ([center(11, 3), center(10, 4), center(9, 6)], 8),
  ]

  (afloat, column) = each(cases)
  expect line_up([3, 4, 6], afloat) == [center(column, 3), center(column, 4), center(column, 6)]
}

test "if no column is free, a heat starts level where there's most room, in mid-lane if it can" {
  afloat = [center(11, 3), center(10, 4), center(9, 3), center(8, 4)]
  expect line_up([3, 4], afloat).map(start => (start.x, start.y))
    == [(129_540, 34_999), (129_540, 44_999)]
}

test "a heat's boat keeps clear of those in lower lanes, which are launched first" {
  // These leave most room along the border between the two lanes.
  afloat =
    List.filled_by(12, i => Point { x: 80_000 + 10_000 * (i / 2), y: 30_000 + i % 2 * 20_000 })
  [lower, higher] = line_up([3, 4], afloat) else panic("there should be two starts")
  expect lower.x == higher.x and higher.y - lower.y > 5_000
}

// Each start is in its lane and level with the rest, and no other boat is on its spot.
fn is_fair_start(lanes: [Lane], afloat: [Point]) -> Bool {
  starts = line_up(lanes, afloat)
  starts.map(start => course.lane_of(start)) == lanes.map(lane => Int(lane))
    and starts.all(start => {
      start.x == starts[0].x
        and 80_000 <= start.x < 135_000
        and (afloat + starts).count(boat => start.squared_distance_to(boat) < 200 * 200) == 1
    })
}

test "boats that are placed to block every line of spots but one leave a heat that one" {
  open = each(0, 27, spots_along - 1)
  afloat = List
    .filled_by(spot_count, index => index)
    .filter(index => index / spots_per_cell != open)
    .map(index => spot(:lane(index / spots_per_cell % 6 + 1), index))
  expect is_fair_start([1, 2, 3, 4, 5, 6], afloat)
}

test "among boats that have drifted anywhere, a heat starts level, whatever their order" (
  crowd: Crowd,
  seed: u64,
) {
  var rng = random.new(seed)
  lanes = preferred_lanes.filter(_ => rng.below(2) == 0).sorted()
  var afloat = List.filled_by(crowd, _ => {
    Point { x: 70_000 + rng.below(70_000), y: 10_000 + rng.below(60_000) }
  })

  expect is_fair_start(lanes, afloat)
  starts = line_up(lanes, afloat)
  rng.shuffle(edit afloat)
  expect line_up(lanes, afloat) == starts
}

// ## Tows

const every_gate: List<Gate> = [start_line] + course.gates[..]

// Where that many boats end up, if they're towed to the gate one after another.
fn towed_in_turn(gate: Gate, count: Size) -> List<Point> {
  var afloat = List<Point>()
  for _ in 0..count { afloat.push(place_in_gate(gate, afloat)) }

  afloat
}

test "a tow ends in the middle of the gate, unless a boat is less than a cell from there" {
  gate = each(every_gate)
  expect place_in_gate(gate, []) == gate.middle()
  expect place_in_gate(gate, [gate.middle().moved(gate.heading(), 10_000)]) == gate.middle()
  expect place_in_gate(gate, [gate.middle().moved(gate.heading(), 9_999)]) != gate.middle()
}

test "boats that are towed to one gate spread along its line, the outer side first" {
  expect towed_in_turn(start_line, 5)
    == [40_000, 30_000, 50_000, 20_000, 60_000].map(y => Point { x: 135_000, y })
  expect towed_in_turn(course.gates[0], 5)
    == [300_000, 310_000, 290_000, 320_000, 280_000].map(x => Point { x, y: 85_000 })
  expect towed_in_turn(course.gates[1], 3)
    == [140_000, 150_000, 130_000].map(y => Point { x: 185_000, y })
  expect towed_in_turn(course.gates[2], 5)
    == [60_000, 50_000, 70_000, 40_000, 80_000].map(x => Point { x, y: 95_000 })
}

test "each of a gate's spots is on the gate's water, and isn't behind its line" {
  gate = each(every_gate)
  for index in 0..spot_count {
    point = spot(:gate(gate), index)
    expect point.water_cell() is some(cell) and gate.cells().has(cell)
    expect gate.is_crossed(point.moved(gate.heading(), -5_000), point)
  }
}

test "a full pond can be towed to the narrowest gate, and no two boats share a spot" {
  afloat = towed_in_turn(course.gates[1], 500)
  for at, point in afloat {
    expect afloat[..at].all(other => point.squared_distance_to(other) >= 200 * 200)
  }
}

test "among boats that have drifted around a gate, a tow finds the same place, whatever their order" (
  crowd: Crowd,
  seed: u64,
) {
  var rng = random.new(seed)
  gate = every_gate[rng.below(4)]
  var afloat = List.filled_by(crowd, _ => {
    gate.beside_middle(past: rng.below(20_000) - 10_000, right: rng.below(60_000) - 30_000)
  })

  point = place_in_gate(gate, afloat)
  expect point.water_cell() is some(cell) and gate.cells().has(cell)
  rng.shuffle(edit afloat)
  expect place_in_gate(gate, afloat) == point
}
