// The way that the cat slides from one place to another. It's the cheapest path over a grid, where
// it's cheapest to keep half a cat's width from a wall, so the cat hugs the rims and doesn't fly.
import ./geometry { Point, Segment, average, distance, xy }
import ./room
import ./vessel { Vessel }

// The points of a route are this far apart, or a little further on a slope.
pub const spacing = 10.0

const columns = 100
const rows = 56
const narrowest_gap = 15.0
const favorite_gap = 36.0
const open_air = 60.0
const above_every_rim = 220.0

// Returns none if there's no gap that leads there.
pub fn find(from: Point, to: Point, walls: [Segment]) -> List<Point>? {
  (start, goal) = (cell_at(from), cell_at(to))
  tolls = List.filled_by(columns * rows, cell => toll(center(cell), walls))
  var costs = List.filled(columns * rows, F64.infinity())
  var came_from = List.filled(columns * rows, start)
  var frontier = Heap<(F64, Int)>()
  costs[start] = 0.0
  frontier.push((0.0, start), (a, b) => a.0 < b.0)
  while frontier.pop((a, b) => a.0 < b.0) is some((cost, cell)) {
    if cell == goal { return smoothed(retraced(came_from, start, goal)) }
    for next in neighbors(cell) {
      total = cost + tolls[next] * distance(center(cell), center(next))
      if total < costs[next] {
        costs[next] = total
        came_from[next] = cell
        frontier.push((total, next), (a, b) => a.0 < b.0)
      }
    }
  }

  none
}

// Straight up, across and down, for when one end is too near a wall for any gap to lead there.
pub fn overhead(from: Point, to: Point) -> List<Point> {
  corners: List<Point> = [from, xy(from.x, above_every_rim), xy(to.x, above_every_rim), to]
  geometry.segments(corners).flat_map(leg => {
    points = (leg.length() / spacing).to_int_clamped(1, columns)
    List.filled_by(points, i => leg.at(F64(i + 1) / F64(points)))
  })
}

// Where to pull a carried cat so that it gets to the hand. If a vessel is in the way, that's up and
// over its rim, since a pull straight at its wall would only squash the cat there.
pub fn detour(from: Point, hand: Point, vessels: [Vessel]) -> Point {
  line = Segment { from, to: hand }
  in_the_way = vessels.filter(vessel => vessel.walls().any(wall => wall.meets(line)))
  nearest = in_the_way.min_by(vessel => vessel.bounds().gap_to(from.x)) else return hand
  span = nearest.bounds()
  above = span.top - 70.0
  if nearest.holds(from) { return xy(nearest.entrance().x, above) }
  if from.y < span.top - 20.0 { return xy(hand.x, above) }
  xy(if from.x < span.center().x { span.left - 15.0 } else { span.right + 15.0 }, above)
}

fn cell_at(point: Point) -> Int {
  (point.y / spacing).to_int_clamped(0, rows - 1) * columns
    + (point.x / spacing).to_int_clamped(0, columns - 1)
}

fn center(cell: Int) -> Point {
  (xy(F64(cell % columns), F64(cell / columns)) + 0.5) * spacing
}

fn neighbors(cell: Int) -> List<Int> {
  var found = List<Int>()
  for row in max(cell / columns - 1, 0)..min(cell / columns + 2, rows) {
    for column in max(cell % columns - 1, 0)..min(cell % columns + 2, columns) {
      if row * columns + column != cell { found.push(row * columns + column) }
    }
  }

  found
}

fn toll(point: Point, walls: [Segment]) -> F64 {
  var gap = open_air
  for wall in walls {
    if wall.may_reach(point, gap) { gap = min(gap, wall.distance_to(point)) }
  }

  if gap < narrowest_gap { F64.infinity() } else { 1.0 + ((gap - favorite_gap) / 18.0).powi(2) }
}

fn retraced(came_from: [Int], start: Int, goal: Int) -> List<Point> {
  var cell = goal, path: List<Point> = [center(goal)]
  while cell != start {
    cell = came_from[cell]
    path.push(center(cell))
  }

  path.reversed()
}

fn smoothed(path: [Point]) -> List<Point> {
  List.filled_by(path.size, i => average(path[max(i - 1, 0)..min(i + 2, path.size)]))
}

expect F64(columns) * spacing == room.width and F64(rows) * spacing == room.floor
