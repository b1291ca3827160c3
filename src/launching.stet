// Where a launch or a tow puts a boat. Boats on one spot would be moved alike, by each other's
// soap.
import ./chart
import ./course { Gate, Lane, first_dock_column, start_line }
import ./geometry { Point, cell_size }

pub const preferred_lanes: List<Lane> = [3, 4, 2, 5, 1, 6]
const mark_column = 11
const max_cells_behind = 3

// A crowded area is divided into a grid of spots, and there have to be more spots than racers. A
// lane's go from the dock's first column up to the start line's. A gate's fill the half cell past
// its line, so that a towed boat doesn't cross it again.
type Area = lane(Lane) | gate(Gate)

const spots_per_cell = 11
const spot_size = cell_size / spots_per_cell
const spots_along = (Int(start_line.line) - first_dock_column) * spots_per_cell
pub const spot_count = spots_along * spots_per_cell

// `afloat` has the center of each boat that's on the water, in any order.
pub fn place(named: Lane?, afloat: [Point]) -> Point {
  claim course.is_by_dock(result) and result.x < start_line.line * cell_size
  claim if named is some(lane) { course.lane_of(result) == lane }
  claim if afloat.size < spot_count { is_clear(result, afloat) }

  lane = named else choose_lane(afloat)
  for cells in 0..=max_cells_behind {
    point = behind_mark(lane, cells)
    if is_free(point, afloat) { return point }
  }

  clearest_spot(:lane(lane), afloat)
}

// Where a tow ends. `afloat` has the center of each other boat that's on the water.
pub fn place_in_gate(gate: Gate, afloat: [Point]) -> Point {
  proved require Area.gate(gate).is_wide_enough()
  claim gate.holds(result)
  claim if afloat.size < spot_count { is_clear(result, afloat) }
  claim if is_middle_free(gate, afloat) { gate.has_middle(result) }

  // The left comes first, since it's the outside of the course, and so is no shortcut.
  for cells in [0, -1, 1, -2, 2] {
    right = cells * cell_size
    point = gate.beside_middle(past: 0, right)
    if 2 * right.abs() < gate.width() and is_free(point, afloat) { return point }
  }

  clearest_spot(:gate(gate), afloat)
}

// Where a heat's boats start, in the order of their lanes, which go from lowest to highest.
pub fn line_up(lanes: [Lane], afloat: [Point]) -> List<Point> {
  proved require are_ascending(lanes)
  claim result.size == lanes.size
  claim every at, start in result { is_start_in(lanes[at], start) }

  // No boat is ahead of another, however many are afloat.
  claim every start in result { start.x == result[0].x }

  // Each keeps clear of the boats that are afloat, and of the heat's others.
  claim if afloat.size + lanes.size <= spot_count {
    every at, start in result { is_clear(start, afloat) and is_clear(start, result[..at]) }
  }

  for cells in 0..=max_cells_behind {
    level = lanes.map(lane => behind_mark(lane, cells))
    if level.all(point => is_free(point, afloat)) { return level }
  }

  // Otherwise they take the line of spots that has most room for the most crowded of them.
  proof some_line_is_clear(lanes, afloat)
  var best = line_up_at(0, lanes, afloat)
  for along in 1..spots_along {
    invariant is_lined_up(best, lanes)
    invariant every earlier in 0..along {
      if is_line_clear(earlier, lanes, afloat) {
        every start in best { is_clear(start, afloat) }
      }
    }

    starts = line_up_at(along, lanes, afloat)
    if least_room(starts, afloat) > least_room(best, afloat) { best = starts }
  }

  best
}

// A line is the spots that are equally far along, in every lane. Each boat takes one of its lane's.
fn line_up_at(along: Int, lanes: [Lane], afloat: [Point]) -> List<Point> {
  require 0 <= along < spots_along
  proved require are_ascending(lanes)
  claim is_lined_up(result, lanes)
  claim if is_line_clear(along, lanes, afloat) {
    every start in result { is_clear(start, afloat) }
  }

  var starts = List<Point>(), taken = copy afloat
  for done, lane in lanes {
    invariant starts.size == done and taken == afloat + starts
    invariant every at, start in starts {
      is_on_line(start, lanes[at], along) and is_clear(start, starts[..at])
    }

    // A lower lane's start is too far off to crowd any of this one's spots.
    prove every point: Point {
      if is_on_line(point, lane, along) { is_clear(point, starts) }
    } by {
      clear_of_lower_lanes(point, lane, starts)
    }

    prove if has_clear_spot(lane, along, afloat) { has_clear_spot(lane, along, taken) }
    start = place_on_line(lane, along, taken)
    starts.push(start)
    taken.push(start)
  }

  starts
}

fn place_on_line(lane: Lane, along: Int, afloat: [Point]) -> Point {
  require 0 <= along < spots_along
  claim is_on_line(result, lane, along)
  claim if has_clear_spot(lane, along, afloat) { is_clear(result, afloat) }

  first = along * spots_per_cell
  middle = spot(:lane(lane), first + spots_per_cell / 2)
  if is_free(middle, afloat) { return middle }
  spot(:lane(lane), clearest_of(:lane(lane), first, first + spots_per_cell, afloat))
}

fn least_room(points: [Point], afloat: [Point]) -> Int {
  claim (result >= clearance * clearance) == every point in points { is_clear(point, afloat) }

  var room = Int.max_value()
  for point in points { room = min(room, room_at(point, afloat)) }

  room
}

pub spec fn are_ascending(lanes: [Lane]) -> Bool {
  every at, lane in lanes {
    every other in 0..at { lanes[other] < lane }
  }
}

// Whether the starts are level, in those lanes, and clear of each other.
spec fn is_lined_up(starts: [Point], lanes: [Lane]) -> Bool {
  starts.size == lanes.size and every at, start in starts {
    is_start_in(lanes[at], start) and start.x == starts[0].x and is_clear(start, starts[..at])
  }
}

pub spec fn is_start_in(lane: Lane, point: Point) -> Bool {
  course.is_by_dock(point)
    and point.x < start_line.line * cell_size
    and course.lane_of(point) == lane
}

pub spec fn is_middle_free(gate: Gate, afloat: [Point]) -> Bool {
  every boat in afloat { gate.middle().is_apart_from(boat, cell_size) }
}

fn choose_lane(afloat: [Point]) -> Lane {
  preferred_lanes.first_where(lane => is_free(behind_mark(lane, 0), afloat)) else preferred_lanes[0]
}

fn behind_mark(lane: Lane, cells: Int) -> Point {
  geometry.center_of(chart.cell_at(mark_column - cells, lane))
}

fn is_free(point: Point, afloat: [Point]) -> Bool {
  afloat.all(boat => point.squared_distance_to(boat) >= cell_size * cell_size)
}

// The spot that's farthest from its nearest boat.
fn clearest_spot(area: Area, afloat: [Point]) -> Point {
  proved require area.is_wide_enough()
  claim if area is :lane(lane) { is_start_in(lane, result) }
  claim if area is :gate(gate) { gate.holds(result) }
  claim if afloat.size < spot_count { is_clear(result, afloat) }

  proof some_spot_is_clear(area, afloat)
  spot(area, clearest_of(area, 0, spot_count, afloat))
}

// The index of the one, among the spots from `first` up to `end`.
fn clearest_of(area: Area, first: Int, end: Int, afloat: [Point]) -> Int {
  require 0 <= first < end <= spot_count
  claim first <= result < end
  claim if any index in first..end { is_clear(spot(area, index), afloat) } {
    is_clear(spot(area, result), afloat)
  }

  var best = first, most_room = 0
  for index in first..end {
    invariant if most_room >= clearance * clearance {
      is_clear(spot(area, best), afloat)
    } else {
      every earlier in first..index { not is_clear(spot(area, earlier), afloat) }
    }

    room = room_at(spot(area, index), afloat)
    if room > most_room { (best, most_room) = (index, room) }
  }

  best
}

// The square of the distance to the nearest boat.
fn room_at(point: Point, afloat: [Point]) -> Int {
  claim (result >= clearance * clearance) == is_clear(point, afloat)

  var room = Int.max_value()
  for boat in afloat { room = min(room, point.squared_distance_to(boat)) }

  room
}

fn spot(area: Area, index: Int) -> Point {
  require 0 <= index < spot_count

  (along, across) = (index / spots_per_cell, index % spots_per_cell)
  match area {
    :lane(lane) => Point {
      x: first_dock_column * cell_size + along * spot_size + spot_size / 2,
      y: lane * cell_size + across * spot_size + spot_size / 2,
    }
    :gate(gate) => gate.beside_middle(
      past: across * (spot_size / 2),
      right: (along - spots_along / 2) * (gate.width() / spots_along),
    )
  }
}

// ## Why there's always room

const clearance = cell_size / 50

pub spec fn is_clear(point: Point, afloat: [Point]) -> Bool {
  every boat in afloat { point.is_apart_from(boat, clearance) }
}

// In a narrower gate, one boat could crowd two spots.
spec fn Area.is_wide_enough(self) -> Bool {
  if self is :gate(gate) { gate.width() >= 3 * cell_size } else { true }
}

// A boat can't crowd two spots, so it takes as many boats as spots to crowd them all.
proof fn some_spot_is_clear(area: Area, afloat: [Point]) {
  require area.is_wide_enough()
  claim if afloat.size < spot_count {
    any index in 0..spot_count { is_clear(spot(area, index), afloat) }
  }

  if every index in 0..spot_count { not is_clear(spot(area, index), afloat) } {
    prove every index in 0..spot_count {
      every other in 0..index { crowder(area, index, afloat) != crowder(area, other, afloat) }
    } by {
      crowds_one_spot(area, index, other, afloat[crowder(area, index, afloat)])
    }

    pigeonhole_in_range(
      range_list(0, spot_count),
      index => crowder(area, index, afloat),
      0,
      afloat.size,
    )
  }
}

// Whether the point is that many spots along the lane, and more than a clearance inside its edges.
spec fn is_on_line(point: Point, lane: Lane, along: Int) -> Bool {
  point.x == first_dock_column * cell_size + along * spot_size + spot_size / 2
    and lane * cell_size + clearance < point.y < (lane + 1) * cell_size - clearance
}

proof fn clear_of_lower_lanes(point: Point, lane: Lane, starts: [Point]) {
  claim if point.y >= lane * cell_size + clearance
      and (every start in starts { start.y <= lane * cell_size }) {
    is_clear(point, starts)
  }
}

spec fn has_clear_spot(lane: Lane, along: Int, afloat: [Point]) -> Bool {
  0 <= along < spots_along and any index in along * spots_per_cell..(along + 1) * spots_per_cell {
    is_clear(spot(:lane(lane), index), afloat)
  }
}

spec fn is_line_clear(along: Int, lanes: [Lane], afloat: [Point]) -> Bool {
  every lane in lanes { has_clear_spot(lane, along, afloat) }
}

// To block a line, boats have to crowd all its spots in one lane. So it takes as many boats to
// block every line as it does to crowd a whole lane.
proof fn some_line_is_clear(lanes: [Lane], afloat: [Point]) {
  claim if afloat.size < spot_count {
    any along in 0..spots_along { is_line_clear(along, lanes, afloat) }
  }

  if every along in 0..spots_along { not is_line_clear(along, lanes, afloat) } {
    prove every index in 0..spot_count { 0 <= blocker(index, lanes, afloat) < afloat.size } by {
      blocker_crowds(index, lanes, afloat)
    }

    prove every index in 0..spot_count {
      every other in 0..index {
        blocker(index, lanes, afloat) != blocker(other, lanes, afloat)
      }
    } by {
      spec boat = afloat[blocker(index, lanes, afloat)]
      crowding_is_near(spot(blocked_lane(index, lanes, afloat), index), boat)
      crowding_is_near(spot(blocked_lane(other, lanes, afloat), other), boat)
    }

    pigeonhole_in_range(
      range_list(0, spot_count),
      index => blocker(index, lanes, afloat),
      0,
      afloat.size,
    )
  }
}

// A lane in which that spot's line is blocked.
spec fn blocked_lane(index: Int, lanes: [Lane], afloat: [Point]) -> Area {
  along = index / spots_per_cell
  :lane(lanes.first_where(lane => not has_clear_spot(lane, along, afloat)) else 1)
}

spec fn blocker(index: Int, lanes: [Lane], afloat: [Point]) -> Int {
  crowder(blocked_lane(index, lanes, afloat), index, afloat)
}

proof fn blocker_crowds(index: Int, lanes: [Lane], afloat: [Point]) {
  require 0 <= index < spot_count and not is_line_clear(index / spots_per_cell, lanes, afloat)
  claim afloat.get(blocker(index, lanes, afloat)) is some(boat)
    and not spot(blocked_lane(index, lanes, afloat), index).is_apart_from(boat, clearance)
}

spec fn crowder(area: Area, index: Int, afloat: [Point]) -> Int {
  if not (0 <= index < spot_count) { return -1 }
  afloat.find_where(boat => not spot(area, index).is_apart_from(boat, clearance)) else -1
}

proof fn crowds_one_spot(area: Area, one: Int, other: Int, boat: Point) {
  require area.is_wide_enough() and 0 <= other < one < spot_count
  claim spot(area, one).is_apart_from(boat, clearance)
    or spot(area, other).is_apart_from(boat, clearance)

  // It would have to be near both, and spots are more than two clearances apart.
  crowding_is_near(spot(area, one), boat)
  crowding_is_near(spot(area, other), boat)
}

proof fn crowding_is_near(point: Point, boat: Point) {
  claim point.is_apart_from(boat, clearance)
    or ((point.x - boat.x).abs() < clearance and (point.y - boat.y).abs() < clearance)
}
