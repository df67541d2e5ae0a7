// Turns a line that someone has drawn into a vessel that stands on the floor at home.
import ./geometry { Point, Segment, average, bounds, distance, segments, xy }
import ./pots { tallest }
import ./vessel { Vessel, base, wobble }

const narrowest_mouth = 64.0
const shallowest = 35.0

// A steadied stroke's points are at least this far apart, and there are no more than this many.
const spacing = 14.0
const most_points = 50

pub table Problem | advice: Str {
  too_shallow     | "That wouldn't hold any cat. Draw it deeper, like a U."
  no_opening      | "She needs a way in. Leave a wider opening at the top."
  tangled         | "That line crosses itself. Go down one side, along the bottom and up the other."
  no_room         | "There's no room on the floor for that. Draw it narrower, or put a pot away."
  too_many        | "Four pots is plenty. Put one away first."
}

// The corners are those that were pinned, or else a stroke that has been `steadied`.
pub fn to_vessel(corners: [Point]) -> Vessel {
  line = without_spout(standing(without_lips(bends(corners))))
  if line.size < 3 { fail Problem.too_shallow }
  vessel = Vessel { line: if geometry.area(line) > 0.0 { line.reversed() } else { line } }
  mouth = vessel.mouth()
  if base - max(mouth.from.y, mouth.to.y) < shallowest { fail Problem.too_shallow }
  if is_tangled(vessel.line) { fail Problem.tangled }
  if mouth.to.x - mouth.from.x < narrowest_mouth { fail Problem.no_opening }
  vessel
}

// Smooths the stroke of a mouse or a finger, since a hand shakes. Its ends stay where they are,
// unless they're trimmed.
pub fn steadied(stroke: [Point]) -> List<Point> {
  // Lips are judged as they were drawn, since smoothing lowers a shoulder and would hide a curl.
  thinned(smoothed(without_lips(stroke.map(point => point.map(n => n.round())))))
}

fn smoothed(stroke: [Point]) -> List<Point> {
  [start, .., end] = stroke else return stroke
  var kept: List<Point> = [start]
  for i, point in stroke {
    around = stroke[max(i - 4, 0)..min(i + 5, stroke.size)]
    middle = average(around.filter(other => distance(other, point) < spacing))
    if distance(kept[kept.size - 1], middle) >= spacing { kept.push(middle) }
  }

  while kept.size > 1 and distance(kept[kept.size - 1], end) < spacing { _ = kept.pop() }
  kept + [end]
}

// Keeps the ends, and then whichever points stray furthest from the line so far, so that a long
// stroke loses points from its straight stretches and not from its corners.
fn thinned(line: [Point]) -> List<Point> {
  if line.size <= most_points { return line }
  var kept: List<Int> = [0, line.size - 1]
  while kept.size < most_points {
    var best = (-1.0, 0, 0)
    for gap in 1..kept.size {
      chord = Segment { from: line[kept[gap - 1]], to: line[kept[gap]] }
      for i in kept[gap - 1] + 1..kept[gap] {
        stray = chord.distance_to(line[i])
        if stray > best.0 { best = (stray, gap, i) }
      }
    }

    (_, gap, i) = best
    kept.insert(gap, i)
  }

  kept.map(i => line[i])
}

// Leaves out a corner that's pinned twice, or along a straight side. This comes before squashing,
// which would round such a corner off its side, and so make a different pot.
fn bends(corners: [Point]) -> List<Point> {
  var kept = List<Point>()
  for corner in corners {
    if kept.last() == corner { continue }
    if kept.size >= 2 {
      (came, goes) = (kept[kept.size - 1] - kept[kept.size - 2], corner - kept[kept.size - 1])
      if came.cross(goes) == 0.0 and came.dot(goes) > 0.0 { _ = kept.pop() }
    }

    kept.push(corner)
  }

  kept
}

// Ends each side at its highest point, since a lip that curled down would be outside the mouth.
// There's nothing left of a line that has no bottom.
fn without_lips(drawn: [Point]) -> List<Point> {
  line = from_lower_end(drawn)
  bottom = bottom_of(line) else return []
  up_to_rim(line[..=bottom].reversed()).reversed() + up_to_rim(line[bottom..])[1..]
}

// The side runs up from the bottom. It keeps a level rim, and the level part of one that curls.
fn up_to_rim(side: [Point]) -> List<Point> {
  top = bounds(side).top
  if side[side.size - 1].y - top <= wobble { return side }
  side[..=side.find_last_where(point => point.y == top) else panic("some point is the highest")]
}

// A rim that flares out above the other would be outside the mouth too, so it's cut back.
fn without_spout(line: [Point]) -> List<Point> {
  var kept = from_lower_end(line)
  while kept.size > 3 and ends_in_spout(kept) {
    kept = from_lower_end(without_lips(kept[..kept.size - 1]))
  }

  kept
}

// A level rim lies along the mouth, and may wobble across it, so meeting the mouth isn't enough.
fn ends_in_spout(line: [Point]) -> Bool {
  bottom = bottom_of(line) else return false
  mouth = Segment { from: line[0], to: line[line.size - 1] }
  bounds(line[..=bottom]).top - mouth.to.y > wobble
    and segments(line[bottom..line.size - 1]).any(wall => wall.meets(mouth))
}

// The line runs the same way whichever end it was drawn from, so ties are settled the same way too.
fn from_lower_end(line: [Point]) -> List<Point> {
  order = line.map(point => (-point.y, point.x))
  if order.reversed() < order { line.reversed() } else { line }
}

// The lowest point that's deep enough below both sides, since a lip can curl down further still.
fn bottom_of(line: [Point]) -> Int? {
  (first, last) = (try first_deep(line), line.size - 1 - try first_deep(line.reversed()))
  if first > last { return none }
  lowest = bounds(line[first..=last]).bottom
  first + try line[first..=last].find_where(point => point.y == lowest)
}

// Where the line has first come down by the depth of the shallowest pot.
fn first_deep(line: [Point]) -> Int? {
  var top = F64.infinity()
  for i, point in line {
    top = min(top, point.y)
    if point.y - top >= shallowest { return i }
  }

  none
}

// Whether the line crosses itself, touches itself or doubles back along itself.
fn is_tangled(line: [Point]) -> Bool {
  walls = segments(line)
  for i in 1..walls.size {
    (wall, next) = (walls[i - 1], walls[i])
    if wall.side(next.to) == 0.0 and wall.share_nearest(next.to) < 1.0 { return true }
    if walls[i + 1..].any(later => wall.meets(later)) { return true }
  }

  false
}

// Lowers the line to the floor, and squashes it if it's too tall to lift a cat into. It's rounded
// here, so that the line that's checked is the one that's saved.
fn standing(line: [Point]) -> List<Point> {
  span = bounds(line)
  squash = tallest / max(span.height(), tallest)
  line.map(point => xy(point.x, base - (span.bottom - point.y) * squash).map(n => n.round()))
}
