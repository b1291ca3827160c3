// Where the race is run.
import ./chart
import ./geometry { Point, cell_size, degree }
import ./motion { Motion }

// The dock runs along the north bank, and a boat can be reached from it anywhere in that channel.
pub const first_dock_column = 8
pub const last_dock_column = 20
pub const lane_count = 6

// A lane is a row of the north channel.
pub type Lane = Int where 1 <= it <= lane_count

pub fn launch(lane: Lane) -> Motion {
  Motion.at_rest(geometry.center_of(chart.cell_at(11, lane)), 90 * degree)
}

pub fn is_by_dock(point: Point) -> Bool {
  first_dock_column <= point.x / cell_size <= last_dock_column and point.y / cell_size <= lane_count
}

expect is_by_dock(launch(each(1..=lane_count)).position)
expect not is_by_dock(geometry.center_of(chart.cell_at(11, 12)))
