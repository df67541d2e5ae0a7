// Turns a line that someone has drawn into a vessel that stands on the floor. Finding a free place
// for it comes afterward, in placing.stet.
import ./geometry { Point, bounds, segments, xy }
import ./pots { tallest }
import ./problem { Problem }
import ./steadying { steadied }
import ./trimming { shallowest, without_curls, without_flare }
import ./vessel { Vessel, base }

const narrowest_mouth = 64.0

// These are the corners that were pinned by keys, or the stroke of a mouse or a finger.
pub type Drawing = pinned(List<Point>) | swept(List<Point>)

// These are all of the steps, in order. Fails with a Problem if the line is refused.
pub fn to_vessel(drawing: Drawing) -> Vessel {
  corners = match drawing {
    :pinned(pins) => bends(pins)
    // A stroke's curls are judged as they were drawn, since smoothing would hide a small one.
    :swept(stroke) => bends(steadied(without_curls(stroke.map(rounded))))
  }

  // Curls go before squashing, which would make one look level, and a flare goes after it.
  uncurled = without_curls(corners)
  squashed = standing(uncurled)
  checked(without_flare(squashed))
}

fn rounded(point: Point) -> Point { point.map(n => n.round()) }

// Leaves out a corner that's pinned twice, or along a straight side. This comes before squashing,
// which would round such a corner off its side, and so make a different pot. A turn straight back
// is kept, unlike in `pots.corners`, so that the line is refused for it.
fn bends(corners: [Point]) -> List<Point> {
  var kept = List<Point>()
  for corner in corners {
    if kept.last() == corner { continue }
    if kept.size >= 2 {
      (came, goes) = (kept[kept.size - 1] - kept[kept.size - 2], corner - kept[kept.size - 1])
      if came.cross(goes) == 0.0 and came.dot(goes) > 0.0 { _ = kept.pop() }
    }

    kept.push(corner)
  }

  kept
}

// Lowers the line to the floor, and squashes it if it's too tall to lift a cat into. It's rounded
// here, so that the line that's checked is the one that's saved.
fn standing(line: [Point]) -> List<Point> {
  span = bounds(line)
  squash = tallest / max(span.height(), tallest)
  line.map(point => rounded(xy(point.x, base - (span.bottom - point.y) * squash)))
}

fn checked(line: [Point]) -> Vessel {
  vessel = Vessel { line: if geometry.area(line) > 0.0 { line.reversed() } else { line } }
  mouth = vessel.mouth()
  if base - max(mouth.from.y, mouth.to.y) < shallowest { fail Problem.too_shallow }
  if is_tangled(vessel.line) { fail Problem.tangled }
  if mouth.to.x - mouth.from.x < narrowest_mouth { fail Problem.no_opening }
  vessel
}

// Whether the line crosses itself, touches itself or doubles back along itself.
fn is_tangled(line: [Point]) -> Bool {
  walls = segments(line)
  for i in 1..walls.size {
    (wall, next) = (walls[i - 1], walls[i])
    if wall.side(next.to) == 0.0 and wall.share_nearest(next.to) < 1.0 { return true }
    if walls[i + 1..].any(later => wall.meets(later)) { return true }
  }

  false
}
