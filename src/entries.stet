// Who has taken each lane in the next heat.
import ./course { Lane }
import ./launching { preferred_lanes }
import ./names { Name }
import ./refusal { Refusal }

pub data Entry { name: Name, lane: Lane }

pub type Entries { pub readonly by_lane: List<Entry> = [] }
  // No lane is taken twice, and nobody has two.
  claim is_start_list(@by_lane)

pub spec fn is_start_list(list: [Entry]) -> Bool {
  every at, entry in list {
    every other in 0..at {
      list[other].lane < entry.lane and list[other].name != entry.name
    }
  }
}

pub fn Entries.new() -> Entries { Entries {} }

pub fn Entries.has(self, name: Name) -> Bool { @by_lane.any(entry => entry.name == name) }

fn Entries.is_open(self, lane: Lane) -> Bool { @by_lane.all(entry => entry.lane != lane) }

// Returns the lane that's taken.
pub fn Entries.add(edit self, name: Name, named: Lane?) -> Lane {
  claim if succeeds {
    @by_lane.has(Entry { name, lane: result }) and (named else result) == result
  }

  claim every entry in old @by_lane { @by_lane.has(entry) }
  claim every entry in @by_lane { entry.name == name or (old @by_lane).has(entry) }

  if @has(name) { fail Refusal.already_entered }
  lane = named else preferred_lanes.first_where(each => @is_open(each)) else fail Refusal.heat_full
  if not @is_open(lane) { fail Refusal.lane_taken(lane) }
  at = @by_lane.find_where(entry => entry.lane > lane) else @by_lane.size
  @by_lane.insert(at, Entry { name, lane })
  lane
}

// Does nothing if the racer hasn't entered.
pub fn Entries.remove(edit self, name: Name) {
  claim every entry: Entry {
    @by_lane.has(entry) == (entry.name != name and (old @by_lane).has(entry))
  }

  @by_lane.retain(entry => entry.name != name)
}
