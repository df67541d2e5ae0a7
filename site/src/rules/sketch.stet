// Turns a line that someone has drawn into a vessel that stands on the floor at home.
import ./geometry { Point, Segment, average, bounds, distance, segments, xy }
import ./room
import ./vessel { Vessel, base }

// The rug is kept clear, so the cat always has somewhere to land.
pub const leftmost = 320.0
pub const rightmost: F64 = room.width - 20.0
pub const tallest = 240.0
pub const elbow_room = 32.0

const narrowest_mouth = 64.0
const shallowest = 35.0

// A steadied stroke's points are at least this far apart, and there are no more than this many.
const spacing = 14.0
const most_points = 50

pub table Problem | advice: Str {
  too_shallow     | "That wouldn't hold any cat. Draw it deeper, like a U."
  no_opening      | "She needs a way in. Leave a wider opening at the top."
  tangled         | "That line crosses itself. Go down one side, along the bottom and up the other."
  no_room         | "There's no room on the floor for that. Draw it narrower, or put a pot away."
  too_many        | "Four pots is plenty. Put one away first."
}

// The corners are those that were pinned, or else a stroke that has been `steadied`. The vessel
// stands as near to where it was drawn as its neighbors allow.
pub fn to_vessel(corners: [Point], neighbors: [Vessel]) -> Vessel {
  line = without_spout(standing(without_lips(without_repeats(corners))))
  if line.size < 3 { fail Problem.too_shallow }
  vessel = Vessel { line: if geometry.area(line) > 0.0 { line.reversed() } else { line } }
  mouth = vessel.mouth()
  if base - max(mouth.from.y, mouth.to.y) < shallowest { fail Problem.too_shallow }
  if not geometry.is_untangled(vessel.line) { fail Problem.tangled }
  if mouth.to.x - mouth.from.x < narrowest_mouth { fail Problem.no_opening }
  placed(vessel, neighbors)
}

// The same vessel, moved sideways onto the nearest free floor.
pub fn placed(vessel: Vessel, neighbors: [Vessel]) -> Vessel {
  vessel.shifted(shift_to_fit(vessel, neighbors) else fail Problem.no_room)
}

// Smooths the stroke of a mouse or a finger, since a hand shakes. Its ends stay where they are.
pub fn steadied(stroke: [Point]) -> List<Point> {
  [start, .., end] = stroke else return stroke
  var kept: List<Point> = [start]
  for i, point in stroke {
    around = stroke[max(i - 4, 0)..min(i + 5, stroke.size)]
    middle = average(around.filter(other => distance(other, point) < spacing))
    if distance(kept[kept.size - 1], middle) >= spacing { kept.push(middle) }
  }

  while kept.size > 1 and distance(kept[kept.size - 1], end) < spacing { _ = kept.pop() }
  thinned(kept + [end])
}

// Keeps the ends, and then whichever points stray furthest from the line so far, so that a long
// stroke loses points from its straight stretches and not from its corners.
fn thinned(line: [Point]) -> List<Point> {
  if line.size <= most_points { return line }
  var kept: List<Int> = [0, line.size - 1]
  while kept.size < most_points {
    var best = (-1.0, 0, 0)
    for gap in 1..kept.size {
      chord = Segment { from: line[kept[gap - 1]], to: line[kept[gap]] }
      for i in kept[gap - 1] + 1..kept[gap] {
        stray = chord.distance_to(line[i])
        if stray > best.0 { best = (stray, gap, i) }
      }
    }

    (_, gap, i) = best
    kept.insert(gap, i)
  }

  kept.map(i => line[i])
}

// A corner can be pinned twice, and the last one usually is.
fn without_repeats(corners: [Point]) -> List<Point> {
  var kept = List<Point>()
  for corner in corners {
    if kept.last() != corner { kept.push(corner) }
  }

  kept
}

// Ends each side at its highest point, since a lip that curled down would be outside the mouth.
fn without_lips(line: [Point]) -> List<Point> {
  if line.is_empty() { return [] }
  bottom = furthest(line, xy(0, 1))
  line[furthest(line[..=bottom], xy(0, -1))..=bottom + furthest(line[bottom..], xy(0, -1))]
}

// A rim that flares out above the other would be outside the mouth too, so it's cut back.
fn without_spout(line: [Point]) -> List<Point> {
  var kept: List<Point> = line
  while kept.size > 3 {
    mouth = Segment { from: kept[0], to: kept[kept.size - 1] }
    if not segments(kept[1..kept.size - 1]).any(wall => wall.meets(mouth)) { break }
    kept = without_lips(if mouth.from.y < mouth.to.y { kept[1..] } else { kept[..kept.size - 1] })
  }

  kept
}

fn furthest(line: [Point], direction: Point) -> Int {
  var best = 0
  for i, point in line {
    if point.dot(direction) > line[best].dot(direction) { best = i }
  }

  best
}

// Lowers the line to the floor, and squashes it if it's too tall to lift a cat into. It's rounded
// here, so that the line that's checked is the one that's saved.
fn standing(line: [Point]) -> List<Point> {
  span = bounds(line)
  squash = tallest / max(span.height(), tallest)
  line.map(point => xy(point.x, base - (span.bottom - point.y) * squash).map(n => n.round()))
}

// The smallest sideways move that leaves the vessel clear of the rug, the wall and its neighbors.
fn shift_to_fit(vessel: Vessel, neighbors: [Vessel]) -> F64? {
  own = vessel.bounds()
  spans = neighbors.map(neighbor => neighbor.bounds()).sorted_by(span => span.left)
  var shifts = List<F64>()
  for gap in 0..=spans.size {
    least = (if gap == 0 { leftmost } else { spans[gap - 1].right + elbow_room }) - own.left
    most = (if gap == spans.size { rightmost } else { spans[gap].left - elbow_room }) - own.right
    if least <= most { shifts.push(0.0.clamp(least, most)) }
  }

  shifts.min_by(shift => shift.abs())
}
