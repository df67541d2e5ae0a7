// Points, segments and rings in the plane, with y pointing down. A ring is a list of points whose
// last is joined to its first.
import json { Json }
import math
import vectors { Vec2 }

pub type Point = Vec2<F64>

pub data Segment { from: Point, to: Point }
pub Segment is Json

pub data Bounds { left: F64, top: F64, right: F64, bottom: F64 }

pub fn xy(x: F64, y: F64) -> Point { Vec2 { x, y } }

pub fn distance(a: Point, b: Point) -> F64 { (a - b).length() }

// The unit vector at this angle, clockwise from the x axis.
pub fn heading(angle: F64) -> Point { xy(angle.cos(), angle.sin()) }

pub fn limited(vector: Point, longest: F64) -> Point {
  length = vector.length()
  if length > longest { vector * (longest / length) } else { vector }
}

// Moves `value` toward `goal`, by no more than `step`.
pub fn approach(value: F64, goal: F64, step: F64) -> F64 {
  value + (goal - value).clamp(-step, step)
}

pub fn Segment.length(self) -> F64 { distance(@from, @to) }

pub fn Segment.at(self, share: F64) -> Point { @from + (@to - @from) * share }

// How far along the segment its nearest point to `point` is, from 0 to 1.
pub fn Segment.share_nearest(self, point: Point) -> F64 {
  along = @to - @from
  squared = along.length_squared()
  if squared == 0.0 { 0.0 } else { ((point - @from).dot(along) / squared).clamp(0.0, 1.0) }
}

pub fn Segment.nearest(self, point: Point) -> Point { @at(@share_nearest(point)) }

pub fn Segment.distance_to(self, point: Point) -> F64 { distance(point, @nearest(point)) }

pub fn Segment.is_within(self, point: Point, reach: F64) -> Bool {
  @may_reach(point, reach) and @distance_to(point) <= reach
}

// A quick test that's true of every point within `reach`, and of some that are further off.
pub fn Segment.may_reach(self, point: Point, reach: F64) -> Bool {
  (point.x + reach >= @from.x or point.x + reach >= @to.x)
    and (point.x - reach <= @from.x or point.x - reach <= @to.x)
    and (point.y + reach >= @from.y or point.y + reach >= @to.y)
    and (point.y - reach <= @from.y or point.y - reach <= @to.y)
}

// This is positive on the right of someone who walks along the segment, and negative on the left.
pub fn Segment.side(self, point: Point) -> F64 {
  (@to.x - @from.x) * (point.y - @from.y) - (@to.y - @from.y) * (point.x - @from.x)
}

// Whether the two segments have a point in common, even if it's only an end.
pub fn Segment.meets(self, other: Segment) -> Bool {
  spans_overlap(@from.x, @to.x, other.from.x, other.to.x)
    and spans_overlap(@from.y, @to.y, other.from.y, other.to.y)
    and @side(other.from) * @side(other.to) <= 0.0
    and other.side(@from) * other.side(@to) <= 0.0
}

fn spans_overlap(a: F64, b: F64, c: F64, d: F64) -> Bool {
  (a >= c or a >= d or b >= c or b >= d) and (a <= c or a <= d or b <= c or b <= d)
}

// The segments of a line that isn't closed.
pub fn segments(line: [Point]) -> List<Segment> {
  List.filled_by(max(line.size - 1, 0), i => Segment { from: line[i], to: line[i + 1] })
}

// The same points, this much further to the right.
pub fn shifted(points: [Point], shift: F64) -> List<Point> {
  points.map(point => xy(point.x + shift, point.y))
}

pub fn total_length(lines: [Segment]) -> F64 { math.sum_of(lines, line => line.length()) }

pub fn edge(ring: [Point], index: Int) -> Segment {
  Segment { from: ring[index], to: ring[(index + 1) % ring.size] }
}

pub fn edges(ring: [Point]) -> List<Segment> { List.filled_by(ring.size, i => edge(ring, i)) }

// This is positive if the ring runs clockwise on the screen.
pub fn area(ring: [Point]) -> F64 {
  var twice = 0.0
  for i, point in ring { twice += point.cross(ring[(i + 1) % ring.size]) }
  twice / 2.0
}

// Points out of a clockwise ring, and is as long as the stretch of it that this point stands for.
pub fn outward(ring: [Point], index: Int) -> Point {
  along = ring[(index + 1) % ring.size] - ring[(index + ring.size - 1) % ring.size]
  xy(along.y / 2.0, -along.x / 2.0)
}

pub fn encloses(ring: [Point], point: Point) -> Bool {
  var is_inside = false
  for i, a in ring {
    b = ring[(i + 1) % ring.size]
    if (a.y > point.y) == (b.y > point.y) { continue }
    if point.x < a.x + (point.y - a.y) / (b.y - a.y) * (b.x - a.x) { is_inside = not is_inside }
  }

  is_inside
}

// A ring that crossed itself would count some of its area twice, or as less than nothing.
pub fn is_untangled(ring: [Point]) -> Bool {
  // No two edges meet, unless they're neighbors.
  claim result == every i in 0..ring.size {
    every j in i + 2..ring.size {
      (i == 0 and j == ring.size - 1) or not edge(ring, i).meets(edge(ring, j))
    }
  }

  sides = edges(ring)
  for i, side in sides {
    invariant every a in 0..i {
      every b in a + 2..ring.size {
        (a == 0 and b == ring.size - 1) or not edge(ring, a).meets(edge(ring, b))
      }
    }

    for j in i + 2..min(sides.size, sides.size + i - 1) {
      invariant every b in i + 2..j { not edge(ring, i).meets(edge(ring, b)) }

      if side.meets(sides[j]) { return false }
    }
  }

  true
}

pub fn average(points: [Point]) -> Point {
  var total = xy(0.0, 0.0)
  for point in points { total += point }
  total / F64(points.size)
}

pub fn bounds(points: [Point]) -> Bounds {
  spec is_finite = points.size > 0 and every point in points { point.x.is_finite() }
  claim if is_finite { spans(result.left, result.right, points) }

  var low = xy(F64.infinity(), F64.infinity())
  var high = -low
  for i, point in points {
    invariant if i == 0 { low.x == F64.infinity() and high.x == -F64.infinity() }
    invariant if is_finite and i > 0 { spans(low.x, high.x, points[..i]) }

    low = low.min(point)
    high = high.max(point)
  }

  Bounds { left: low.x, top: low.y, right: high.x, bottom: high.y }
}

// The points reach just as far as `left` and `right`.
pub spec fn spans(left: F64, right: F64, points: [Point]) -> Bool {
  (every point in points { left <= point.x <= right })
    and (any point in points { point.x == left })
    and (any point in points { point.x == right })
}

pub fn Bounds.width(self) -> F64 { @right - @left }
pub fn Bounds.height(self) -> F64 { @bottom - @top }
pub fn Bounds.center(self) -> Point { xy(@left + @right, @top + @bottom) / 2.0 }

// Cuts every corner of an open line, no further back than `reach`. Twice over, that looks round.
pub fn beveled(line: [Point], reach: F64) -> List<Point> {
  var cut = List<Point>()
  for i, point in line {
    if i == 0 or i == line.size - 1 {
      cut.push(point)
    } else {
      cut.push(point + limited((line[i - 1] - point) / 4.0, reach))
      cut.push(point + limited((line[i + 1] - point) / 4.0, reach))
    }
  }

  cut
}

// How far to one side of the bounds `x` is.
pub fn Bounds.gap_to(self, x: F64) -> F64 { max(max(@left - x, x - @right), 0.0) }
