// Smooths the stroke of a mouse or a finger, since a hand shakes.
import ./geometry { Point, Segment, average, distance }

// A steadied stroke's points are at least this far apart, and there are no more than this many.
const spacing = 14.0
const most_points = 50

// The stroke's ends stay where they are.
pub fn steadied(stroke: [Point]) -> List<Point> { thinned(smoothed(stroke)) }

fn smoothed(stroke: [Point]) -> List<Point> {
  [start, .., end] = stroke else return stroke
  var kept: List<Point> = [start]
  for i, point in stroke {
    around = stroke[max(i - 4, 0)..min(i + 5, stroke.size)]
    middle = average(around.filter(other => distance(other, point) < spacing))
    if distance(kept[kept.size - 1], middle) >= spacing { kept.push(middle) }
  }

  while kept.size > 1 and distance(kept[kept.size - 1], end) < spacing { _ = kept.pop() }
  kept + [end]
}

// Keeps the ends, and then whichever points stray furthest from the line so far, so that a long
// stroke loses points from its straight stretches and not from its corners.
fn thinned(line: [Point]) -> List<Point> {
  if line.size <= most_points { return line }
  var kept: List<Int> = [0, line.size - 1]
  while kept.size < most_points {
    var best = (-1.0, 0, 0)
    for gap in 1..kept.size {
      chord = Segment { from: line[kept[gap - 1]], to: line[kept[gap]] }
      for i in kept[gap - 1] + 1..kept[gap] {
        stray = chord.distance_to(line[i])
        if stray > best.0 { best = (stray, gap, i) }
      }
    }

    (_, gap, i) = best
    kept.insert(gap, i)
  }

  kept.map(i => line[i])
}
