// Where a launch puts a boat.
import ./chart
import ./course { Lane, start_line }
import ./geometry { Point, cell_size }
import ./spots { clearest_spot, is_clear, is_free, spot_count }

pub const preferred_lanes: List<Lane> = [3, 4, 2, 5, 1, 6]
const mark_column = 11
pub const max_cells_behind = 3

// `afloat` has the center of each boat that's on the water, in any order.
pub fn place(named: Lane?, afloat: [Point]) -> Point {
  claim course.is_by_dock(result) and result.x < start_line.line * cell_size
  claim if named is some(lane) { course.lane_of(result) == lane }
  claim if afloat.size < spot_count { is_clear(result, afloat) }

  lane = named else choose_lane(afloat)
  for cells in 0..=max_cells_behind {
    point = behind_mark(lane, cells)
    if is_free(point, afloat) { return point }
  }

  clearest_spot(:lane(lane), afloat)
}

fn choose_lane(afloat: [Point]) -> Lane {
  preferred_lanes.first_where(lane => is_free(behind_mark(lane, 0), afloat)) else preferred_lanes[0]
}

pub fn behind_mark(lane: Lane, cells: Int) -> Point {
  geometry.center_of(chart.cell_at(mark_column - cells, lane))
}
