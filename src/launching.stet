// Where a launch or a tow puts a boat. Boats on one spot would be moved alike, by each other's
// soap.
import ./chart
import ./course { Gate, Lane, first_dock_column, start_line }
import ./geometry { Point, cell_size }

pub const preferred_lanes: List<Lane> = [3, 4, 2, 5, 1, 6]
const mark_column = 11
const max_cells_behind = 3

// A crowded area is divided into a grid of spots, and there have to be more spots than racers. A
// lane's go from the dock's first column up to the start line's. A gate's fill the half cell past
// its line, so that a towed boat doesn't cross it again.
type Area = lane(Lane) | gate(Gate)

const spots_per_cell = 11
const spot_size = cell_size / spots_per_cell
const spots_along = (Int(start_line.line) - first_dock_column) * spots_per_cell
pub const spot_count = spots_along * spots_per_cell

// `afloat` has the center of each boat that's on the water, in any order.
pub fn place(named: Lane?, afloat: [Point]) -> Point {
  claim course.is_by_dock(result) and result.x < start_line.line * cell_size
  claim if named is some(lane) { course.lane_of(result) == lane }
  claim if afloat.size < spot_count { is_clear(result, afloat) }

  lane = named else choose_lane(afloat)
  for cells in 0..=max_cells_behind {
    point = behind_mark(lane, cells)
    if is_free(point, afloat) { return point }
  }

  clearest_spot(:lane(lane), afloat)
}

// Where a tow ends. `afloat` has the center of each other boat that's on the water.
pub fn place_in_gate(gate: Gate, afloat: [Point]) -> Point {
  proved require Area.gate(gate).is_wide_enough()
  claim gate.holds(result)
  claim if afloat.size < spot_count { is_clear(result, afloat) }
  claim if is_middle_free(gate, afloat) { gate.has_middle(result) }

  // The left comes first, since it's the outside of the course, and so is no shortcut.
  for cells in [0, -1, 1, -2, 2] {
    right = cells * cell_size
    point = gate.beside_middle(past: 0, right)
    if 2 * right.abs() < gate.width() and is_free(point, afloat) { return point }
  }

  clearest_spot(:gate(gate), afloat)
}

// Where a heat's boats start, in the order of their lanes, which go from lowest to highest.
pub fn line_up(lanes: [Lane], afloat: [Point]) -> List<Point> {
  proved require every at, lane in lanes {
    every other in 0..at { lanes[other] < lane }
  }

  claim result.size == lanes.size
  claim every at, start in result { is_start_in(lanes[at], start) }

  // No boat is ahead of another, however many are afloat.
  claim every start in result { start.x == result[0].x }

  // Each keeps clear of the boats that are afloat, and of the heat's others.
  claim if afloat.size + lanes.size <= spot_count {
    every at, start in result { is_clear(start, afloat) and is_clear(start, result[..at]) }
  }

  for cells in 0..=max_cells_behind {
    level = lanes.map(lane => behind_mark(lane, cells))
    if level.all(point => is_free(point, afloat)) { return level }
  }

  var starts = List<Point>(), taken = copy afloat
  for done, lane in lanes {
    invariant starts.size == done and taken == afloat + starts

    start = place(lane, taken)
    starts.push(start)
    taken.push(start)
  }

  starts
}

pub spec fn is_start_in(lane: Lane, point: Point) -> Bool {
  course.is_by_dock(point)
    and point.x < start_line.line * cell_size
    and course.lane_of(point) == lane
}

pub spec fn is_middle_free(gate: Gate, afloat: [Point]) -> Bool {
  every boat in afloat { gate.middle().is_apart_from(boat, cell_size) }
}

fn choose_lane(afloat: [Point]) -> Lane {
  preferred_lanes.first_where(lane => is_free(behind_mark(lane, 0), afloat)) else preferred_lanes[0]
}

fn behind_mark(lane: Lane, cells: Int) -> Point {
  geometry.center_of(chart.cell_at(mark_column - cells, lane))
}

fn is_free(point: Point, afloat: [Point]) -> Bool {
  afloat.all(boat => point.squared_distance_to(boat) >= cell_size * cell_size)
}

// The spot that's farthest from its nearest boat.
fn clearest_spot(area: Area, afloat: [Point]) -> Point {
  proved require area.is_wide_enough()
  claim if area is :lane(lane) { is_start_in(lane, result) }
  claim if area is :gate(gate) { gate.holds(result) }
  claim if afloat.size < spot_count { is_clear(result, afloat) }

  proof some_spot_is_clear(area, afloat)
  var best = 0, most_room = 0
  for index in 0..spot_count {
    invariant if most_room >= clearance * clearance {
      is_clear(spot(area, best), afloat)
    } else {
      every earlier in 0..index { not is_clear(spot(area, earlier), afloat) }
    }

    room = room_at(spot(area, index), afloat)
    if room > most_room { (best, most_room) = (index, room) }
  }

  spot(area, best)
}

// The square of the distance to the nearest boat.
fn room_at(point: Point, afloat: [Point]) -> Int {
  claim (result >= clearance * clearance) == is_clear(point, afloat)

  var room = Int.max_value()
  for boat in afloat { room = min(room, point.squared_distance_to(boat)) }

  room
}

fn spot(area: Area, index: Int) -> Point {
  require 0 <= index < spot_count

  (along, across) = (index / spots_per_cell, index % spots_per_cell)
  match area {
    :lane(lane) => Point {
      x: first_dock_column * cell_size + along * spot_size + spot_size / 2,
      y: lane * cell_size + across * spot_size + spot_size / 2,
    }
    :gate(gate) => gate.beside_middle(
      past: across * (spot_size / 2),
      right: (along - spots_along / 2) * (gate.width() / spots_along),
    )
  }
}

// ## Why there's always room

const clearance = cell_size / 50

pub spec fn is_clear(point: Point, afloat: [Point]) -> Bool {
  every boat in afloat { point.is_apart_from(boat, clearance) }
}

// In a narrower gate, one boat could crowd two spots.
spec fn Area.is_wide_enough(self) -> Bool {
  if self is :gate(gate) { gate.width() >= 3 * cell_size } else { true }
}

// A boat can't crowd two spots, so it takes as many boats as spots to crowd them all.
proof fn some_spot_is_clear(area: Area, afloat: [Point]) {
  require area.is_wide_enough()
  claim if afloat.size < spot_count {
    any index in 0..spot_count { is_clear(spot(area, index), afloat) }
  }

  if every index in 0..spot_count { not is_clear(spot(area, index), afloat) } {
    prove every index in 0..spot_count {
      every other in 0..index { crowder(area, index, afloat) != crowder(area, other, afloat) }
    } by {
      crowds_one_spot(area, index, other, afloat[crowder(area, index, afloat)])
    }

    pigeonhole_in_range(
      range_list(0, spot_count),
      index => crowder(area, index, afloat),
      0,
      afloat.size,
    )
  }
}

spec fn crowder(area: Area, index: Int, afloat: [Point]) -> Int {
  if not (0 <= index < spot_count) { return -1 }
  afloat.find_where(boat => not spot(area, index).is_apart_from(boat, clearance)) else -1
}

proof fn crowds_one_spot(area: Area, one: Int, other: Int, boat: Point) {
  require area.is_wide_enough() and 0 <= other < one < spot_count
  claim spot(area, one).is_apart_from(boat, clearance)
    or spot(area, other).is_apart_from(boat, clearance)

  // It would have to be near both, and spots are more than two clearances apart.
  crowding_is_near(spot(area, one), boat)
  crowding_is_near(spot(area, other), boat)
}

proof fn crowding_is_near(point: Point, boat: Point) {
  claim point.is_apart_from(boat, clearance)
    or ((point.x - boat.x).abs() < clearance and (point.y - boat.y).abs() < clearance)
}
