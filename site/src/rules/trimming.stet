// Cuts back the parts of a drawn line's rims that would be outside its mouth. A level rim is kept.
import ./geometry { Point, Segment, bounds, segments }
import ./problem { Problem }
import ./vessel { wobble }

// A line only has a bottom if it comes down this far from both sides.
pub const shallowest = 35.0

// Cuts a rim that curls down back to its side's highest point. Fails with a Problem if the line has
// no bottom, since then it has no sides either.
pub fn without_curls(drawn: [Point]) -> List<Point> {
  line = from_lower_end(drawn)
  bottom = bottom_of(line) else fail Problem.too_shallow
  up_to_rim(line[..=bottom].reversed()).reversed() + up_to_rim(line[bottom..])[1..]
}

// The side runs up from the bottom. It keeps a level rim, and the level part of one that curls.
fn up_to_rim(side: [Point]) -> List<Point> {
  top = bounds(side).top
  if side[side.size - 1].y - top <= wobble { return side }
  side[..=side.find_last_where(point => point.y == top) else panic("some point is the highest")]
}

// A rim that flares out above the other would be outside the mouth too, so it's cut back, a
// corner at a time. That can leave a curl, which goes too, so this can fail in the same way.
pub fn without_flare(line: [Point]) -> List<Point> {
  var kept = from_lower_end(line)
  while kept.size > 3 and ends_in_flare(kept) {
    kept = from_lower_end(without_curls(kept[..kept.size - 1]))
  }

  kept
}

// A level rim lies along the mouth, and may wobble across it, so meeting the mouth isn't enough.
fn ends_in_flare(line: [Point]) -> Bool {
  bottom = bottom_of(line) else return false
  mouth = Segment { from: line[0], to: line[line.size - 1] }
  bounds(line[..=bottom]).top - mouth.to.y > wobble
    and segments(line[bottom..line.size - 1]).any(wall => wall.meets(mouth))
}

// The line runs the same way whichever end it was drawn from, so ties are settled the same way too.
fn from_lower_end(line: [Point]) -> List<Point> {
  order = line.map(point => (-point.y, point.x))
  if order.reversed() < order { line.reversed() } else { line }
}

// The lowest point that's deep enough below both sides, since a rim can curl down further still.
fn bottom_of(line: [Point]) -> Int? {
  (first, last) = (try first_deep(line), line.size - 1 - try first_deep(line.reversed()))
  if first > last { return none }
  lowest = bounds(line[first..=last]).bottom
  first + try line[first..=last].find_where(point => point.y == lowest)
}

// Where the line has first come down by the depth of the shallowest pot.
fn first_deep(line: [Point]) -> Int? {
  var top = F64.infinity()
  for i, point in line {
    top = min(top, point.y)
    if point.y - top >= shallowest { return i }
  }

  none
}
