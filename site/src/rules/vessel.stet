// A container, seen in cross section.
import ./geometry { Bounds, Point, Segment, beveled, segments, xy }
import ./room

pub const wall_thickness = 10.0
pub const base: F64 = room.floor - wall_thickness

// Hands wobble, so a rim that's off by no more than this, which is 1 cm, counts as level.
pub const wobble = 5.0

// The line runs down the middle of the wall, from the left rim round to the right one.
pub data Vessel { line: List<Point> } where line.size >= 3

// A symmetrical vessel that stands at `center`. Each point of the profile is a half width and a
// height, from the bottom up to the rim.
pub fn Vessel.turned(center: F64, profile: [Point]) -> Vessel {
  left = profile.map(point => xy(center - point.x, base - point.y))
  right = profile.map(point => xy(center + point.x, base - point.y))
  Vessel { line: left.reversed() + right }
}

pub fn Vessel.rounded(self) -> Vessel { Vessel { line: beveled(beveled(@line, 30.0), 30.0) } }

pub fn Vessel.shifted(self, shift: F64) -> Vessel {
  Vessel { line: geometry.shifted(@line, shift) }
}

pub fn Vessel.walls(self) -> List<Segment> { segments(@line) }

// The part of the line that ends at its point `i`.
pub spec fn Vessel.stretch(self, i: Int) -> Segment {
  require 1 <= i < @line.size

  Segment { from: @line[i - 1], to: @line[i] }
}

pub fn Vessel.bounds(self) -> Bounds { geometry.bounds(@line) }

pub fn Vessel.mouth(self) -> Segment { Segment { from: @line[0], to: @line[@line.size - 1] } }

pub fn Vessel.holds(self, point: Point) -> Bool { geometry.encloses(@line, point) }

// A point just inside the mouth, midway across the part that no rim lies along.
pub fn Vessel.entrance(self) -> Point {
  opening = Segment { from: past_rim(@line, 1.0), to: past_rim(@line.reversed(), -1.0) }
  opening.at(0.5) + (opening.to - opening.from).normalize_or_zero().perpendicular() * 12.0
}

// Follows the line from its start for as long as it's level, and heads `inward`, which is 1 for
// right.
fn past_rim(line: [Point], inward: F64) -> Point {
  for stretch in segments(line) {
    is_level = (stretch.to.y - line[0].y).abs() <= wobble
    if not is_level or (stretch.to.x - stretch.from.x) * inward <= 0.0 { return stretch.from }
  }

  line[0]
}
