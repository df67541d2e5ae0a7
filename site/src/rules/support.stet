// How much of the cat a vessel holds up: measured once it's inside, and sized up from across the
// room.
import math
import ./contacts { clearance, thinnest }
import ./geometry { Point, Segment, edges, total_length }
import ./vessel { Vessel }

pub type Percent = Int where 0 <= it <= 100

const touching: F64 = clearance + 3.0
const slice_height = 2.0

// The cat's top is rounded, so this much of each side doesn't reach the wall.
const shoulder = 20.0

// The share of the outline's length that lies against the inside of the vessel, rounded down.
pub fn measured(outline: [Point], vessel: Vessel) -> Percent {
  percent(total_length(supported_stretches(outline, vessel)), total_length(edges(outline)))
}

// Each edge is judged in thirds, so that the total doesn't jump as the skin shifts.
pub fn supported_stretches(outline: [Point], vessel: Vessel) -> List<Segment> {
  walls = vessel.walls()
  var stretches = List<Segment>()
  for side in edges(outline) {
    for third in [0.0, 1.0, 2.0] {
      middle = side.at((third + 0.5) / 3.0)
      if walls.any(wall => wall.is_within(middle, touching)) and vessel.holds(middle) {
        stretches.push(Segment { from: side.at(third / 3.0), to: side.at((third + 1.0) / 3.0) })
      }
    }
  }

  stretches
}

// What a cat of this size can expect, from filling the vessel with it a slice at a time.
pub fn expected(size: F64, vessel: Vessel) -> Percent {
  brim = max(vessel.mouth().from.y, vessel.mouth().to.y)
  var level = lowest_reach(vessel, brim)
  var left_over = size, supported = 0.0, width = 0.0
  while left_over > 0.0 and level > brim {
    next_width = max(width_at(vessel, level) - 2.0 * clearance, 0.0)
    supported += (next_width - width).hypot(2.0 * slice_height)
    width = next_width
    left_over -= width * slice_height
    level -= slice_height
  }

  // Whatever doesn't fit sits on top, in a mound that spreads once it's about 60 high.
  mound = max(left_over, 0.0)
  mound_width = max(width, mound / 60.0)
  mound_height = mound / max(mound_width, 1.0)
  total = supported + 2.0 * (mound_width + mound_height) - width
  percent(supported - 2.0 * max(shoulder - mound_height, 0.0), total - shoulder)
}

// The cat can't sink past a place that's narrower than it can be pinched, however roomy it is
// below.
fn lowest_reach(vessel: Vessel, brim: F64) -> F64 {
  var level = vessel.bounds().bottom - clearance
  var lowest = level
  while level > brim {
    if width_at(vessel, level) < thinnest + 2.0 * clearance { lowest = level }
    level -= slice_height
  }

  lowest
}

fn width_at(vessel: Vessel, level: F64) -> F64 {
  math.sum_of(vessel.walls(), wall => {
    if (wall.from.y > level) == (wall.to.y > level) { return 0.0 }
    x = wall.at((level - wall.from.y) / (wall.to.y - wall.from.y)).x
    if wall.to.y < wall.from.y { x } else { -x }
  })
}

fn percent(part: F64, whole: F64) -> Percent {
  (100.0 * part / whole).floor().to_int_clamped(0, 100)
}
