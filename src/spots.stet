// Finds room for a boat among those that are afloat. Boats on one spot would be moved alike, by
// each other's soap. In each function, `afloat` has the centers of the others, in any order.
import ./course { Gate, Lane, first_dock_column, is_start_in, start_line }
import ./geometry { Point, cell_size }

// The least room that a boat is promised. Only claims use this, since the code takes all that it
// can get. Tests spell the distance out, so that it can't shrink unnoticed.
pub const clearance = cell_size / 50

pub spec fn is_clear(point: Point, afloat: [Point]) -> Bool {
  every boat in afloat { point.is_apart_from(boat, clearance) }
}

// A crowded area is divided into a grid of spots, and there have to be more spots than racers. A
// lane's go from the dock's first column up to the start line's. A gate's fill the half cell past
// the gate, so that a towed boat doesn't cross it again.
pub type Area = lane(Lane) | gate(Gate)

pub const spots_per_cell = 11
pub const spot_size = cell_size / spots_per_cell
pub const spots_along = (Int(start_line.line) - first_dock_column) * spots_per_cell
pub const spot_count = spots_along * spots_per_cell

pub fn is_free(point: Point, afloat: [Point]) -> Bool {
  afloat.all(boat => point.squared_distance_to(boat) >= cell_size * cell_size)
}

// The spot that's farthest from its nearest boat.
pub fn clearest_spot(area: Area, afloat: [Point]) -> Point {
  proved require area.is_wide_enough()
  claim if area is :lane(lane) { is_start_in(lane, result) }
  claim if area is :gate(gate) { gate.holds(result) }
  claim if afloat.size < spot_count { is_clear(result, afloat) }

  proof some_spot_is_clear(area, afloat)
  spot(area, clearest_of(area, 0, spot_count, afloat))
}

// The index of the clearest spot, among those from `first` up to `end`.
pub fn clearest_of(area: Area, first: Int, end: Int, afloat: [Point]) -> Int {
  require 0 <= first < end <= spot_count
  claim first <= result < end
  claim if any index in first..end { is_clear(spot(area, index), afloat) } {
    is_clear(spot(area, result), afloat)
  }

  var best = first, most_room = 0
  for index in first..end {
    invariant if most_room >= clearance * clearance {
      is_clear(spot(area, best), afloat)
    } else {
      every earlier in first..index { not is_clear(spot(area, earlier), afloat) }
    }

    room = room_at(spot(area, index), afloat)
    if room > most_room { (best, most_room) = (index, room) }
  }

  best
}

// The square of the distance to the nearest boat.
pub fn room_at(point: Point, afloat: [Point]) -> Int {
  claim (result >= clearance * clearance) == is_clear(point, afloat)

  var room = Int.max_value()
  for boat in afloat { room = min(room, point.squared_distance_to(boat)) }

  room
}

pub fn spot(area: Area, index: Int) -> Point {
  require 0 <= index < spot_count

  (along, across) = (index / spots_per_cell, index % spots_per_cell)
  match area {
    :lane(lane) => Point {
      x: first_dock_column * cell_size + along * spot_size + spot_size / 2,
      y: lane * cell_size + across * spot_size + spot_size / 2,
    }
    :gate(gate) => gate.beside_middle(
      past: across * (spot_size / 2),
      right: (along - spots_along / 2) * (gate.width() / spots_along),
    )
  }
}

// ## Why there's always room for one boat

// In a narrower gate, one boat could crowd two spots.
pub spec fn Area.is_wide_enough(self) -> Bool {
  if self is :gate(gate) { gate.width() >= 3 * cell_size } else { true }
}

// A boat can't crowd two spots, so it takes as many boats as spots to crowd them all.
proof fn some_spot_is_clear(area: Area, afloat: [Point]) {
  require area.is_wide_enough()
  claim if afloat.size < spot_count {
    any index in 0..spot_count { is_clear(spot(area, index), afloat) }
  }

  if every index in 0..spot_count { not is_clear(spot(area, index), afloat) } {
    prove every index in 0..spot_count {
      every other in 0..index { crowder(area, index, afloat) != crowder(area, other, afloat) }
    } by {
      crowds_one_spot(area, index, other, afloat[crowder(area, index, afloat)])
    }

    pigeonhole_in_range(
      range_list(0, spot_count),
      index => crowder(area, index, afloat),
      0,
      afloat.size,
    )
  }
}

pub spec fn crowder(area: Area, index: Int, afloat: [Point]) -> Int {
  if not (0 <= index < spot_count) { return -1 }
  afloat.find_where(boat => not spot(area, index).is_apart_from(boat, clearance)) else -1
}

proof fn crowds_one_spot(area: Area, one: Int, other: Int, boat: Point) {
  require area.is_wide_enough() and 0 <= other < one < spot_count
  claim spot(area, one).is_apart_from(boat, clearance)
    or spot(area, other).is_apart_from(boat, clearance)

  // It would have to be near both, and spots are more than two clearances apart.
  crowding_is_near(spot(area, one), boat)
  crowding_is_near(spot(area, other), boat)
}

pub proof fn crowding_is_near(point: Point, boat: Point) {
  claim point.is_apart_from(boat, clearance)
    or ((point.x - boat.x).abs() < clearance and (point.y - boat.y).abs() < clearance)
}
