// A pot that has been drawn at home, and the ways to tell two of them apart.
import json { Json }
import ./geometry { Point, Segment }
import ./room
import ./vessel { Vessel, base }

// Pots keep within these limits. The rug is kept clear, so the cat always has somewhere to land.
pub const leftmost = 320.0
pub const rightmost: F64 = room.width - 20.0
pub const tallest = 240.0

// Each pot at home has its own color, which is also its name.
pub type Color = teal | plum | gold | rose
Color is Json

// The `where` keeps a saved pot that has been tampered with out of the cat's way in.
pub data Pot {
  color: Color,
  line: List<Point>,
  // The box to grow into needs this. It's kept here, so that it goes when the pot is put away.
  has_had_first_nap: Bool = false,
} where line.size >= 3 and line.all(is_on_free_floor)

pub Pot is Json

fn is_on_free_floor(point: Point) -> Bool {
  leftmost <= point.x <= rightmost and base - tallest <= point.y <= base
}

pub fn Pot.vessel(self) -> Vessel { Vessel { line: @line } }

pub fn Pot.middle(self) -> F64 { @vessel().bounds().center().x }

// Use this to find a pot among those at home. It's true of one pot, before or after a first nap,
// and not of its twin, or of another that has been drawn since in its color.
pub fn Pot.is_same_in_room(self, other: Pot) -> Bool {
  @color == other.color and @line == other.line
}

// Use this for the orders. Twins have the same shape and size, whatever their color and wherever
// they stand, and they count as one pot.
pub fn Pot.is_twin_of(self, other: Pot) -> Bool {
  @is_exact_twin_of(other) or run_together(corners(@line), corners(other.line))
}

// Use this only to decide whether saved orders may load. An older save can hold two twins that
// differ by rounding, so it can't be held to `is_twin_of`.
pub fn Pot.is_exact_twin_of(self, other: Pot) -> Bool { corners(@line) == corners(other.line) }

// Whether each corner that only one of the lines has is less than a unit from the other, in order.
// A saved pot can have corners that were pinned along a side, and rounded off it by squashing.
fn run_together(a: [Point], b: [Point]) -> Bool {
  var i = 1, j = 1
  while i < a.size and j < b.size {
    if a[i] == b[j] {
      i += 1
      j += 1
    } else if Segment { from: b[j - 1], to: b[j] }.distance_to(a[i]) < 1.0 {
      i += 1
    } else if Segment { from: a[i - 1], to: a[i] }.distance_to(b[j]) < 1.0 {
      j += 1
    } else {
      return false
    }
  }

  i == a.size and j == b.size
}

// The line's ends and bends, measured from its start. A drawn line's points are whole numbers, so
// this is exact.
//
// `sketch.bends` is much like it, but tidies a drawing that hasn't been checked, so it keeps a turn
// straight back, for that to be refused, and one copy of a corner that's pinned twice. This drops
// both. It also decides which saves load, so it has to stay as it is when drawing changes.
fn corners(line: [Point]) -> List<Point> {
  var found = List<Point>()
  for i, point in line {
    is_end = i == 0 or i == line.size - 1
    if is_end or Segment { from: line[i - 1], to: line[i + 1] }.side(point) != 0.0 {
      found.push(point - line[0])
    }
  }

  found
}

pub fn note_first_nap(edit pots: List<Pot>, bed: Pot) {
  claim pots.size == old pots.size
  claim every i, was in old pots {
    is_bed = was.color == bed.color and was.line == bed.line
    identical(pots[i], Pot { ..was, has_had_first_nap: was.has_had_first_nap or is_bed })
  }

  for edit pot in pots {
    if pot.is_same_in_room(bed) { pot.has_had_first_nap = true }
  }
}
