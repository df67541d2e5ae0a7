// The room that every household shares the measurements of.
import ./geometry { Point, Segment, edges, xy }
import ./vessel { Vessel }

pub const width = 1000.0
pub const height = 620.0
pub const floor = 560.0

// The middle of the rug, where no vessel ever stands.
pub const rug = 170.0

// The ceiling is out of sight, which leaves room for the cat to drop in from above.
const ceiling = -300.0

// The ceiling, the right-hand wall, the floor and the left-hand wall.
pub spec fn side(index: Int) -> Segment {
  require 0 <= index < 4

  corners = [xy(0, ceiling), xy(width, ceiling), xy(width, floor), xy(0, floor), xy(0, ceiling)]
  Segment { from: corners[index], to: corners[index + 1] }
}

// The room's four sides come first, and then every stretch of every vessel, with nothing else.
pub spec fn are_walls_of(walls: [Segment], vessels: [Vessel]) -> Bool {
  walls.size >= 4
    and (every i in 0..4 { identical(walls[i], side(i)) })
    and (every vessel in vessels {
      every i in 1..vessel.line.size {
        any wall in walls { identical(wall, vessel.stretch(i)) }
      }
    })
    and (every at in 4..walls.size {
      any vessel in vessels {
        any i in 1..vessel.line.size { identical(walls[at], vessel.stretch(i)) }
      }
    })
}

pub fn walls(vessels: [Vessel]) -> List<Segment> {
  claim are_walls_of(result, vessels)

  corners: [Point; 4] = [xy(0, ceiling), xy(width, ceiling), xy(width, floor), xy(0, floor)]
  edges(corners) + vessels.flat_map(vessel => vessel.walls())
}
