// Which laps may be posted. Nobody can tell just whose soap moved a boat, so a lap's own soap is
// weighed against what other boats let out near it, and that stands in for "it wasn't carried".
import ./geometry { Point, cell_size }
import ./laps { Lap }
import ./names { Name }

const nearby_distance = 2 * cell_size

// What a boat lets out on the next tick, and where it is until that tick's moves.
pub data Spill { name: Name, center: Point?, units: Size }

// The soap that the other boats let out near this one.
pub fn Spill.nearby_among(self, spills: [Spill]) -> Size {
  spills.sum(theirs => theirs.units_near(self))
}

fn Spill.units_near(self, other: Spill) -> Size {
  (some(here), some(there)) = (@center, other.center) else return 0
  is_near = here.squared_distance_to(there) < nearby_distance * nearby_distance
  if is_near and @name != other.name { @units } else { 0 }
}

pub fn allows_posting(lap: Lap, nearby_on_lap: Size) -> Bool { 2 * lap.soap > nearby_on_lap }
