const notched: List<Point> = [xy(0, 0), xy(5, 5), xy(10, 0), xy(10, 10), xy(0, 10)]

expect area(notched) == 75.0
expect area(notched.reversed()) == -75.0
expect encloses(notched, xy(5, 7)) and encloses(notched, xy(1, 5))
expect not encloses(notched, xy(5, 2)) and not encloses(notched, xy(-1, 5))
expect outward(notched, 3) == xy(5, 5)
expect bounds(notched) == Bounds { left: 0, top: 0, right: 10, bottom: 10 }
expect edge(notched, 3).distance_to(xy(4, 13)) == 3.0
expect beveled([xy(0, 0), xy(0, 8), xy(40, 8)], 5.0) == [xy(0, 0), xy(0, 6), xy(5, 8), xy(40, 8)]
expect edge(notched, 3).distance_to(xy(13, 14)) == 5.0

// On so small a grid, segments often touch, overlap or have no length.
type Coordinate = Int where 0 <= it <= 3
type Spot = (Coordinate, Coordinate)

fn between(a: Spot, b: Spot) -> Segment {
  Segment { from: xy(F64(a.0), F64(a.1)), to: xy(F64(b.0), F64(b.1)) }
}

// Walks from a to b in whole numbers. On this grid, segments can only meet at a fraction of the way
// whose denominator is at most 18.
fn walks_onto(a: Spot, b: Spot, c: Spot, d: Spot) -> Bool {
  for parts in 1..=18 {
    for step in 0..=parts {
      (x, y) = (a.0 * (parts - step) + b.0 * step, a.1 * (parts - step) + b.1 * step)
      (cx, cy, dx, dy) = (c.0 * parts - x, c.1 * parts - y, d.0 * parts - x, d.1 * parts - y)
      if cx * dy == cy * dx and cx * dx + cy * dy <= 0 { return true }
    }
  }

  false
}

test "segments meet just when a walk along one lands on the other" (
  a: Spot,
  b: Spot,
  c: Spot,
  d: Spot,
) {
  expect between(a, b).meets(between(c, d)) == walks_onto(a, b, c, d)
}

test "the quick test misses no point that's in reach" (a: Spot, b: Spot, c: Spot) {
  point = between(c, c).from
  if between(a, b).distance_to(point) <= 1.0 { expect between(a, b).may_reach(point, 1.0) }
}

type Corners = List<Spot> where it.size <= 7

fn ring_of(corners: [Spot]) -> List<Point> { corners.map(corner => between(corner, corner).from) }

test "a ring's area is that of the trapezoids under its edges" (corners: Corners) {
  var twice = 0
  for i, a in corners {
    b = corners[(i + 1) % corners.size]
    twice += (a.0 - b.0) * (a.1 + b.1)
  }

  expect area(ring_of(corners)) == F64(twice) / 2.0
}

// This works in sevenths, and looks straight up where the real one looks sideways. At a seventh
// past a whole x, it never runs along an edge or through a corner.
fn is_under_an_odd_number_of_edges(corners: [Spot], x: Int, y: Int) -> Bool {
  var crossings = 0
  for i, corner in corners {
    next = corners[(i + 1) % corners.size]
    (a, b) = (min(corner, next), max(corner, next))
    is_above = (b.1 - a.1) * (x - 7 * a.0) < (y - 7 * a.1) * (b.0 - a.0)
    if 7 * a.0 < x < 7 * b.0 and is_above { crossings += 1 }
  }

  crossings % 2 == 1
}

test "a ring encloses the points that are under an odd number of its edges" (corners: Corners) {
  ring = ring_of(corners)
  for x in -6..28 by 7 {
    for y in -7..=28 {
      point = xy(F64(x), F64(y)) / 7.0
      if edges(ring).any(side => side.is_within(point, 0.001)) { continue }
      expect encloses(ring, point) == is_under_an_odd_number_of_edges(corners, x, y)
    }
  }
}

test "no place on a segment is nearer than its nearest" (a: Spot, b: Spot, c: Spot) {
  (line, point) = (between(a, b), between(c, c).from)
  places = List.filled_by(1001, i => line.from.mix(line.to, F64(i) / 1000.0))
  least =
    places.map(place => distance(place, point)).min_by(gap => gap) else panic("there are some")
  expect line.distance_to(point).is_near(least, 0.003)
}
