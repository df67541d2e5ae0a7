// The room that every household shares the measurements of.
import ./geometry { Point, Segment, edges, xy }
import ./vessel { Vessel }

pub const width = 1000.0
pub const height = 620.0
pub const floor = 560.0

// The ceiling is out of sight, which leaves room for the cat to drop in from above.
const ceiling = -300.0

pub fn walls(vessels: [Vessel]) -> List<Segment> {
  corners: [Point; 4] = [xy(0, ceiling), xy(width, ceiling), xy(width, floor), xy(0, floor)]
  edges(corners) + vessels.flat_map(vessel => vessel.walls())
}

// The middle of the widest stretch of bare floor.
pub fn clearest_spot(vessels: [Vessel]) -> F64 {
  var gaps = List<(F64, F64)>(), left = 0.0
  for span in vessels.map(vessel => vessel.bounds()).sorted_by(span => span.left) {
    gaps.push((left, span.left))
    left = span.right
  }

  gaps.push((left, width))
  (from, to) = gaps.max_by(gap => gap.1 - gap.0) else panic("there's always a last gap")
  (from + to) / 2.0
}

expect clearest_spot([]) == 500.0

expect clearest_spot([800.0, 200.0].map(x => Vessel.turned(x, [xy(50, 0), xy(x / 8.0, 90)])))
  == 475.0
