// Where a launch or a heat puts a boat.
import ./chart
import ./course { Lane, first_dock_column, is_start_in, start_line }
import ./geometry { Point, cell_size }
import ./spots {
  Area, clearance, clearest_of, clearest_spot, crowder, crowding_is_near, is_clear, is_free,
  room_at, spot, spot_count, spot_size, spots_along, spots_per_cell,
}

pub const preferred_lanes: List<Lane> = [3, 4, 2, 5, 1, 6]
const mark_column = 11
const max_cells_behind = 3

// `afloat` has the center of each boat that's on the water, in any order.
pub fn place(named: Lane?, afloat: [Point]) -> Point {
  claim course.is_by_dock(result) and result.x < start_line.line * cell_size
  claim if named is some(lane) { course.lane_of(result) == lane }
  claim if afloat.size < spot_count { is_clear(result, afloat) }

  lane = named else choose_lane(afloat)
  for cells in 0..=max_cells_behind {
    point = behind_mark(lane, cells)
    if is_free(point, afloat) { return point }
  }

  clearest_spot(:lane(lane), afloat)
}

// Where a heat's boats start, in the order of their lanes, which go from lowest to highest.
pub fn line_up(lanes: [Lane], afloat: [Point]) -> List<Point> {
  proved require are_ascending(lanes)
  claim result.size == lanes.size
  claim every at, start in result { is_start_in(lanes[at], start) }

  // No boat is ahead of another, however many are afloat.
  claim every start in result { start.x == result[0].x }

  // Each keeps clear of the boats that are afloat, and of the heat's others.
  claim if afloat.size + lanes.size <= spot_count {
    every at, start in result { is_clear(start, afloat) and is_clear(start, result[..at]) }
  }

  for cells in 0..=max_cells_behind {
    level = lanes.map(lane => behind_mark(lane, cells))
    if level.all(point => is_free(point, afloat)) { return level }
  }

  // Otherwise they take the line of spots that has most room for the most crowded of them.
  proof some_line_is_clear(lanes, afloat)
  var best = line_up_at(0, lanes, afloat)
  for along in 1..spots_along {
    invariant is_lined_up(best, lanes)
    invariant every earlier in 0..along {
      if is_line_clear(earlier, lanes, afloat) {
        every start in best { is_clear(start, afloat) }
      }
    }

    starts = line_up_at(along, lanes, afloat)
    if least_room(starts, afloat) > least_room(best, afloat) { best = starts }
  }

  best
}

// A line is the spots that are equally far along, in every lane. Each boat takes one of its lane's.
fn line_up_at(along: Int, lanes: [Lane], afloat: [Point]) -> List<Point> {
  require 0 <= along < spots_along
  proved require are_ascending(lanes)
  claim is_lined_up(result, lanes)
  claim if is_line_clear(along, lanes, afloat) {
    every start in result { is_clear(start, afloat) }
  }

  var starts = List<Point>(), taken = copy afloat
  for done, lane in lanes {
    invariant starts.size == done and taken == afloat + starts
    invariant every at, start in starts {
      is_on_line(start, lanes[at], along) and is_clear(start, starts[..at])
    }

    // A lower lane's start is too far off to crowd any of this one's spots.
    prove every point: Point {
      if is_on_line(point, lane, along) { is_clear(point, starts) }
    } by {
      clear_of_lower_lanes(point, lane, starts)
    }

    prove if has_clear_spot(lane, along, afloat) { has_clear_spot(lane, along, taken) }
    start = place_on_line(lane, along, taken)
    starts.push(start)
    taken.push(start)
  }

  starts
}

fn place_on_line(lane: Lane, along: Int, afloat: [Point]) -> Point {
  require 0 <= along < spots_along
  claim is_on_line(result, lane, along)
  claim if has_clear_spot(lane, along, afloat) { is_clear(result, afloat) }

  first = along * spots_per_cell
  middle = spot(:lane(lane), first + spots_per_cell / 2)
  if is_free(middle, afloat) { return middle }
  spot(:lane(lane), clearest_of(:lane(lane), first, first + spots_per_cell, afloat))
}

fn least_room(points: [Point], afloat: [Point]) -> Int {
  claim (result >= clearance * clearance) == every point in points { is_clear(point, afloat) }

  var room = Int.max_value()
  for point in points { room = min(room, room_at(point, afloat)) }

  room
}

pub spec fn are_ascending(lanes: [Lane]) -> Bool {
  every at, lane in lanes {
    every other in 0..at { lanes[other] < lane }
  }
}

// Whether the starts are level, in those lanes, and clear of each other.
spec fn is_lined_up(starts: [Point], lanes: [Lane]) -> Bool {
  starts.size == lanes.size and every at, start in starts {
    is_start_in(lanes[at], start) and start.x == starts[0].x and is_clear(start, starts[..at])
  }
}

fn choose_lane(afloat: [Point]) -> Lane {
  preferred_lanes.first_where(lane => is_free(behind_mark(lane, 0), afloat)) else preferred_lanes[0]
}

fn behind_mark(lane: Lane, cells: Int) -> Point {
  geometry.center_of(chart.cell_at(mark_column - cells, lane))
}

// ## Why there's always room for a heat

// Whether the point is that many spots along the lane, and more than a clearance inside its edges.
spec fn is_on_line(point: Point, lane: Lane, along: Int) -> Bool {
  point.x == first_dock_column * cell_size + along * spot_size + spot_size / 2
    and lane * cell_size + clearance < point.y < (lane + 1) * cell_size - clearance
}

proof fn clear_of_lower_lanes(point: Point, lane: Lane, starts: [Point]) {
  claim if point.y >= lane * cell_size + clearance
      and (every start in starts { start.y <= lane * cell_size }) {
    is_clear(point, starts)
  }
}

spec fn has_clear_spot(lane: Lane, along: Int, afloat: [Point]) -> Bool {
  0 <= along < spots_along and any index in along * spots_per_cell..(along + 1) * spots_per_cell {
    is_clear(spot(:lane(lane), index), afloat)
  }
}

spec fn is_line_clear(along: Int, lanes: [Lane], afloat: [Point]) -> Bool {
  every lane in lanes { has_clear_spot(lane, along, afloat) }
}

// To block a line, boats have to crowd all its spots in one lane. So it takes as many boats to
// block every line as it does to crowd a whole lane.
proof fn some_line_is_clear(lanes: [Lane], afloat: [Point]) {
  claim if afloat.size < spot_count {
    any along in 0..spots_along { is_line_clear(along, lanes, afloat) }
  }

  if every along in 0..spots_along { not is_line_clear(along, lanes, afloat) } {
    prove every index in 0..spot_count { 0 <= blocker(index, lanes, afloat) < afloat.size } by {
      blocker_crowds(index, lanes, afloat)
    }

    prove every index in 0..spot_count {
      every other in 0..index {
        blocker(index, lanes, afloat) != blocker(other, lanes, afloat)
      }
    } by {
      spec boat = afloat[blocker(index, lanes, afloat)]
      crowding_is_near(spot(blocked_lane(index, lanes, afloat), index), boat)
      crowding_is_near(spot(blocked_lane(other, lanes, afloat), other), boat)
    }

    pigeonhole_in_range(
      range_list(0, spot_count),
      index => blocker(index, lanes, afloat),
      0,
      afloat.size,
    )
  }
}

// A lane in which that spot's line is blocked.
spec fn blocked_lane(index: Int, lanes: [Lane], afloat: [Point]) -> Area {
  along = index / spots_per_cell
  :lane(lanes.first_where(lane => not has_clear_spot(lane, along, afloat)) else 1)
}

spec fn blocker(index: Int, lanes: [Lane], afloat: [Point]) -> Int {
  crowder(blocked_lane(index, lanes, afloat), index, afloat)
}

proof fn blocker_crowds(index: Int, lanes: [Lane], afloat: [Point]) {
  require 0 <= index < spot_count and not is_line_clear(index / spots_per_cell, lanes, afloat)
  claim afloat.get(blocker(index, lanes, afloat)) is some(boat)
    and not spot(blocked_lane(index, lanes, afloat), index).is_apart_from(boat, clearance)
}
