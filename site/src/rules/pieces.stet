// Everything that the cat can be poured into: the neighbors' dishes, and the pots drawn at home.
import json { Json }
import ./dishes { Dish, Place }
import ./geometry { Bounds, Point, Segment }
import ./sketch { Problem, elbow_room, leftmost, rightmost, tallest }
import ./vessel { Vessel, base }

// Each pot at home has its own color, which is also its name.
pub type Color = teal | plum | gold | rose
Color is Json

// The `where` keeps a saved pot that has been tampered with out of the cat's way in.
pub data Pot {
  color: Color,
  line: List<Point>,
  // The box to grow into needs this. It's kept here, so that it goes when the pot is put away.
  has_had_first_nap: Bool = false,
} where line.size >= 3 and line.all(is_on_free_floor)

pub Pot is Json

fn is_on_free_floor(point: Point) -> Bool {
  leftmost <= point.x <= rightmost and base - tallest <= point.y <= base
}

pub fn Pot.vessel(self) -> Vessel { Vessel { line: @line } }

// Whether the two are one pot in the room, before or after a first nap, and not just twins.
pub fn Pot.is_the_very(self, other: Pot) -> Bool { @color == other.color and @line == other.line }

// Whether the two have the same shape and size, wherever they stand.
pub fn Pot.is_same_as(self, other: Pot) -> Bool {
  @has_corners_of(other) or run_together(corners(@line), corners(other.line))
}

// Whether they're exactly the same, which is all that saved orders can be held to.
pub fn Pot.has_corners_of(self, other: Pot) -> Bool { corners(@line) == corners(other.line) }

// Whether each corner that only one of the lines has is less than a unit from the other, in order.
// A saved pot can have corners that were pinned along a side, and rounded off it by squashing.
fn run_together(a: [Point], b: [Point]) -> Bool {
  var i = 1, j = 1
  while i < a.size and j < b.size {
    if a[i] == b[j] {
      i += 1
      j += 1
    } else if Segment { from: b[j - 1], to: b[j] }.distance_to(a[i]) < 1.0 {
      i += 1
    } else if Segment { from: a[i - 1], to: a[i] }.distance_to(b[j]) < 1.0 {
      j += 1
    } else {
      return false
    }
  }

  i == a.size and j == b.size
}

// The line's ends and bends, measured from its start. A drawn line's points are whole numbers, so
// this is exact.
fn corners(line: [Point]) -> List<Point> {
  var found = List<Point>()
  for i, point in line {
    is_end = i == 0 or i == line.size - 1
    if is_end or Segment { from: line[i - 1], to: line[i + 1] }.side(point) != 0.0 {
      found.push(point - line[0])
    }
  }

  found
}

pub type Piece = dish(Dish) | pot(Pot)

pub fn Piece.label(self) -> Text {
  match self {
    :dish(dish) => dish.label
    :pot(pot) => "{pot.color.name} pot"
  }
}

pub fn Piece.vessel(self) -> Vessel {
  match self {
    :dish(dish) => dish.vessel()
    :pot(pot) => pot.vessel()
  }
}

pub fn at(place: Place, pots: [Pot]) -> List<Piece> {
  if place == :home {
    pots.map(pot => Piece.pot(pot))
  } else {
    place.dishes().map(dish => Piece.dish(dish))
  }
}

// Fails with a Problem if the line can't be one more pot beside these.
pub fn Pot.drawn(line: [Point], others: [Pot]) -> Pot {
  color = free_color(others)
  Pot { color, line: sketch.to_vessel(line, others.map(pot => pot.vessel())).line }
}

fn free_color(others: [Pot]) -> Color {
  Color.all.first_where(free => not others.any(pot => pot.color == free)) else fail Problem.too_many
}

// Adds the pot unless it's there already, or fails with a Problem as a new drawing would. Its line
// is only moved, since smoothing it again would make it another pot.
pub fn bring_home(edit pots: List<Pot>, pot: Pot) {
  spec before = old pots
  claim if before.any(other => other.is_same_as(pot)) { succeeds and identical(pots, before) }
  claim if fails { identical(pots, before) }
  claim every i, was in before { pots.get(i) is some(now) and identical(now, was) }

  if pots.any(other => other.is_same_as(pot)) { return }
  color = if pots.any(other => other.color == pot.color) { free_color(pots) } else { pot.color }
  line = sketch.placed(pot.vessel(), pots.map(other => other.vessel())).line
  pots.push(Pot { color, line })
}

// How much of a move to the right, or to the left if it's negative, the pot at `index` has room
// for. Moves are whole numbers, so that a line's points stay whole and its shape stays exact.
pub fn room_to_move(pots: [Pot], index: Int, wanted: Int) -> Int {
  require 0 <= index < pots.size
  claim min(wanted, 0) <= result <= max(wanted, 0) and result.abs() <= 1000
  claim every other in pots {
    keeps_clear(span_of(pots[index]), span_of(other), F64(result), F64(result))
  }

  own = span_of(pots[index])
  var least = leftmost - own.left, most = rightmost - own.right
  for i, other in pots {
    invariant -1000.0 <= least <= 1000.0 and -1000.0 <= most <= 1000.0
    invariant every seen in 0..i { keeps_clear(own, span_of(pots[seen]), least, most) }

    if i == index { continue }
    span = span_of(other)
    if span.left < own.left {
      least = max(least, elbow_room - (own.left - span.right))
    } else {
      most = min(most, span.left - own.right - elbow_room)
    }
  }

  wanted.clamp(least.to_int_clamped(high: 0), most.to_int_clamped(low: 0))
}

fn span_of(pot: Pot) -> Bounds {
  claim 320.0 <= result.left <= result.right <= 980.0
  claim geometry.spans(result.left, result.right, pot.line)

  pot.vessel().bounds()
}

// A move to the right of between `least` and `most` leaves the usual gap, if there was one.
spec fn keeps_clear(own: Bounds, other: Bounds, least: F64, most: F64) -> Bool {
  (if other.left - own.right >= 32.0 { most <= other.left - own.right - 32.0 })
    and (if own.left - other.right >= 32.0 { least >= 32.0 - (own.left - other.right) })
}

// Slides the pot sideways, by as much of `wanted` as it has room for.
pub fn move(edit pots: List<Pot>, pot: Pot, wanted: Int) {
  spec before = old pots
  claim pots.size == before.size
  claim every i, was in before {
    is_alike(pots[i], was) and (was.is_the_very(pot) or identical(pots[i], was))
  }

  // Two pots that had the usual gap between them still have it, and haven't changed sides.
  claim every i, left in before {
    every j, right in before {
      not is_left_of(left, right, 32.0) or is_left_of(pots[i], pots[j], 31.999)
    }
  }

  index = pots.find_where(other => other.is_the_very(pot)) else return
  shift = F64(room_to_move(pots, index, wanted))
  pots[index] = pots[index].shifted(shift)
  prove every other in before { stays_clear(before[index], pots[index], other) } by {
    keeps_its_gap(before[index], pots[index], other, shift)
  }
}

spec fn stays_clear(was: Pot, now: Pot, other: Pot) -> Bool {
  (not is_left_of(was, other, 32.0) or is_left_of(now, other, 31.999))
    and (not is_left_of(other, was, 32.0) or is_left_of(other, now, 31.999))
}

proof fn keeps_its_gap(was: Pot, now: Pot, other: Pot, shift: F64) {
  require shift.abs() <= 1000.0 and now.line.size == was.line.size
  require every i, point in now.line { (point.x - was.line[i].x - shift).abs() <= 1e-10 }
  require keeps_clear(span_of(was), span_of(other), shift, shift)
  claim stays_clear(was, now, other)

  (own, span) = (span_of(was), span_of(other))
  prove if is_left_of(was, other, 32.0) { span.left - own.right >= 32.0 }
  prove if is_left_of(other, was, 32.0) { own.left - span.right >= 32.0 }
  prove every point in now.line {
    own.left + shift - 1e-6 <= point.x <= own.right + shift + 1e-6
  }
}

fn Pot.shifted(self, shift: F64) -> Pot {
  proved require shift.abs() <= 1000.0
  claim is_alike(result, self)
  claim every i, point in result.line { (point.x - @line[i].x - shift).abs() <= 1e-10 }

  Pot { ..self, line: geometry.shifted(@line, shift) }
}

// The same pot somewhere else along the floor, to within rounding.
spec fn is_alike(pot: Pot, was: Pot) -> Bool {
  pot.color == was.color
    and pot.has_had_first_nap == was.has_had_first_nap
    and pot.line.size == was.line.size
    and every i, point in pot.line {
      point.y == was.line[i].y
        and ((point.x - pot.line[0].x) - (was.line[i].x - was.line[0].x)).abs() <= 1e-9
    }
}

spec fn is_left_of(pot: Pot, other: Pot, gap: F64) -> Bool {
  every point in pot.line {
    every beyond in other.line { beyond.x - point.x >= gap }
  }
}

pub fn note_first_nap(edit pots: List<Pot>, bed: Pot) {
  claim pots.size == old pots.size
  claim every i, was in old pots {
    is_bed = was.color == bed.color and was.line == bed.line
    identical(pots[i], Pot { ..was, has_had_first_nap: was.has_had_first_nap or is_bed })
  }

  for edit pot in pots {
    if pot.is_the_very(bed) { pot.has_had_first_nap = true }
  }
}
