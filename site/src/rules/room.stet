// The room that every household shares the measurements of.
import ./geometry { Point, Segment, edges, xy }
import ./vessel { Vessel }

pub const width = 1000.0
pub const height = 620.0
pub const floor = 560.0

// The middle of the rug, where no vessel ever stands.
pub const rug = 170.0

// The ceiling is out of sight, which leaves room for the cat to drop in from above.
const ceiling = -300.0

pub fn walls(vessels: [Vessel]) -> List<Segment> {
  corners: [Point; 4] = [xy(0, ceiling), xy(width, ceiling), xy(width, floor), xy(0, floor)]
  edges(corners) + vessels.flat_map(vessel => vessel.walls())
}
