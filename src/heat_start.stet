// Where a heat's boats start. A "strip" is the spots of every lane that are one distance behind the
// start line, so boats on one strip are level. Strips are numbered from the back.
import ./course { Lane, first_dock_column, is_start_in }
import ./geometry { Point, cell_size }
import ./launching { behind_mark, max_cells_behind }
import ./spots {
  Area, clearance, clearest_of, crowder, crowding_is_near, is_clear, is_free, room_at, spot,
  spot_count, spot_size, spots_along, spots_per_cell,
}

// The places are in the order of the lanes, which go from lowest to highest.
pub fn places(lanes: [Lane], afloat: [Point]) -> List<Point> {
  proved require are_ascending(lanes)
  claim result.size == lanes.size
  claim every at, start in result { is_start_in(lanes[at], start) }

  // No boat is ahead of another, however many are afloat.
  claim every start in result { start.x == result[0].x }

  // Each keeps clear of the boats that are afloat, and of the heat's others.
  claim if afloat.size + lanes.size <= spot_count {
    every at, start in result { is_clear(start, afloat) and is_clear(start, result[..at]) }
  }

  for cells in 0..=max_cells_behind {
    level = lanes.map(lane => behind_mark(lane, cells))
    if level.all(point => is_free(point, afloat)) { return level }
  }

  // Otherwise they take the strip that has most room for the most crowded of them.
  proof some_strip_is_clear(lanes, afloat)
  var best = places_on_strip(0, lanes, afloat)
  for strip in 1..spots_along {
    invariant are_level_starts(best, lanes)
    invariant every earlier in 0..strip {
      if is_strip_clear(earlier, lanes, afloat) {
        every start in best { is_clear(start, afloat) }
      }
    }

    starts = places_on_strip(strip, lanes, afloat)
    if least_room(starts, afloat) > least_room(best, afloat) { best = starts }
  }

  best
}

// Each boat takes one of the strip's spots in its own lane.
fn places_on_strip(strip: Int, lanes: [Lane], afloat: [Point]) -> List<Point> {
  require 0 <= strip < spots_along
  proved require are_ascending(lanes)
  claim are_level_starts(result, lanes)
  claim if is_strip_clear(strip, lanes, afloat) {
    every start in result { is_clear(start, afloat) }
  }

  var starts = List<Point>(), taken = copy afloat
  for done, lane in lanes {
    invariant starts.size == done and taken == afloat + starts

    // The boats that have been placed are level, and clear of each other.
    invariant every at, start in starts {
      is_on_strip(start, lanes[at], strip) and is_clear(start, starts[..at])
    }

    // A lower lane's start is too far off to crowd any of this one's spots.
    prove every point: Point {
      if is_on_strip(point, lane, strip) { is_clear(point, starts) }
    } by {
      clear_of_lower_lanes(point, lane, starts)
    }

    prove if has_clear_spot(lane, strip, afloat) { has_clear_spot(lane, strip, taken) }
    start = place_on_strip(lane, strip, taken)
    starts.push(start)
    taken.push(start)
  }

  starts
}

fn place_on_strip(lane: Lane, strip: Int, afloat: [Point]) -> Point {
  require 0 <= strip < spots_along
  claim is_on_strip(result, lane, strip)
  claim if has_clear_spot(lane, strip, afloat) { is_clear(result, afloat) }

  first = strip * spots_per_cell
  middle = spot(:lane(lane), first + spots_per_cell / 2)
  if is_free(middle, afloat) { return middle }
  spot(:lane(lane), clearest_of(:lane(lane), first, first + spots_per_cell, afloat))
}

fn least_room(points: [Point], afloat: [Point]) -> Int {
  claim (result >= clearance * clearance) == every point in points { is_clear(point, afloat) }

  var room = Int.max_value()
  for point in points { room = min(room, room_at(point, afloat)) }

  room
}

pub spec fn are_ascending(lanes: [Lane]) -> Bool {
  every at, lane in lanes {
    every other in 0..at { lanes[other] < lane }
  }
}

// Whether the starts are level, in those lanes, and clear of each other.
spec fn are_level_starts(starts: [Point], lanes: [Lane]) -> Bool {
  starts.size == lanes.size and every at, start in starts {
    is_start_in(lanes[at], start) and start.x == starts[0].x and is_clear(start, starts[..at])
  }
}

// ## Why there's always room for a heat

// Whether the point is on that strip, and more than a clearance inside the lane's edges.
spec fn is_on_strip(point: Point, lane: Lane, strip: Int) -> Bool {
  point.x == first_dock_column * cell_size + strip * spot_size + spot_size / 2
    and lane * cell_size + clearance < point.y < (lane + 1) * cell_size - clearance
}

proof fn clear_of_lower_lanes(point: Point, lane: Lane, starts: [Point]) {
  claim if point.y >= lane * cell_size + clearance
      and (every start in starts { start.y <= lane * cell_size }) {
    is_clear(point, starts)
  }
}

spec fn has_clear_spot(lane: Lane, strip: Int, afloat: [Point]) -> Bool {
  0 <= strip < spots_along and any index in strip * spots_per_cell..(strip + 1) * spots_per_cell {
    is_clear(spot(:lane(lane), index), afloat)
  }
}

spec fn is_strip_clear(strip: Int, lanes: [Lane], afloat: [Point]) -> Bool {
  every lane in lanes { has_clear_spot(lane, strip, afloat) }
}

// To block a strip, boats have to crowd all its spots in one lane. So it takes as many boats to
// block every strip as it does to crowd a whole lane.
proof fn some_strip_is_clear(lanes: [Lane], afloat: [Point]) {
  claim if afloat.size < spot_count {
    any strip in 0..spots_along { is_strip_clear(strip, lanes, afloat) }
  }

  if every strip in 0..spots_along { not is_strip_clear(strip, lanes, afloat) } {
    prove every index in 0..spot_count { 0 <= blocker(index, lanes, afloat) < afloat.size } by {
      blocker_crowds(index, lanes, afloat)
    }

    prove every index in 0..spot_count {
      every other in 0..index {
        blocker(index, lanes, afloat) != blocker(other, lanes, afloat)
      }
    } by {
      spec boat = afloat[blocker(index, lanes, afloat)]
      crowding_is_near(spot(blocked_lane(index, lanes, afloat), index), boat)
      crowding_is_near(spot(blocked_lane(other, lanes, afloat), other), boat)
    }

    pigeonhole_in_range(
      range_list(0, spot_count),
      index => blocker(index, lanes, afloat),
      0,
      afloat.size,
    )
  }
}

// A lane in which that spot's strip is blocked.
spec fn blocked_lane(index: Int, lanes: [Lane], afloat: [Point]) -> Area {
  strip = index / spots_per_cell
  :lane(lanes.first_where(lane => not has_clear_spot(lane, strip, afloat)) else 1)
}

spec fn blocker(index: Int, lanes: [Lane], afloat: [Point]) -> Int {
  crowder(blocked_lane(index, lanes, afloat), index, afloat)
}

proof fn blocker_crowds(index: Int, lanes: [Lane], afloat: [Point]) {
  require 0 <= index < spot_count and not is_strip_clear(index / spots_per_cell, lanes, afloat)
  claim afloat.get(blocker(index, lanes, afloat)) is some(boat)
    and not spot(blocked_lane(index, lanes, afloat), index).is_apart_from(boat, clearance)
}
