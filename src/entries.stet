// Who has taken each lane in the next heat.
import ./course { Lane }
import ./launching { preferred_lanes }
import ./names { Name }
import ./refusal { Refusal }

pub data Entry { name: Name, lane: Lane }

pub type Entries { pub readonly by_lane: List<Entry> = [] }

pub fn Entries.new() -> Entries { Entries {} }

pub fn Entries.has(self, name: Name) -> Bool { @by_lane.any(entry => entry.name == name) }

fn Entries.is_open(self, lane: Lane) -> Bool { @by_lane.all(entry => entry.lane != lane) }

// Returns the lane that's taken.
pub fn Entries.add(edit self, name: Name, named: Lane?) -> Lane {
  if @has(name) { fail Refusal.already_entered }
  lane = named else preferred_lanes.first_where(each => @is_open(each)) else fail Refusal.heat_full
  if not @is_open(lane) { fail Refusal.lane_taken(lane) }
  at = @by_lane.find_where(entry => entry.lane > lane) else @by_lane.size
  @by_lane.insert(at, Entry { name, lane })
  lane
}

// Does nothing if the racer hasn't entered.
pub fn Entries.remove(edit self, name: Name) { @by_lane.retain(entry => entry.name != name) }
