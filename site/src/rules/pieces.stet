// Everything that the cat can be poured into: the neighbors' dishes, and the pots drawn at home.
import json { Json }
import ./dishes { Dish, Place }
import ./geometry { Point, Segment }
import ./sketch { Problem, elbow_room, leftmost, rightmost, tallest }
import ./vessel { Vessel, base }

// Each pot at home has its own color, which is also its name.
pub type Color = teal | plum | gold | rose
Color is Json

// The `where` keeps a saved pot that has been tampered with out of the cat's way in.
pub data Pot {
  color: Color,
  line: List<Point>,
  // The box to grow into needs this. It's kept here, so that it goes when the pot is put away.
  has_had_first_nap: Bool = false,
} where line.size >= 3 and line.all(is_on_free_floor)

pub Pot is Json

fn is_on_free_floor(point: Point) -> Bool {
  leftmost <= point.x <= rightmost and base - tallest <= point.y <= base
}

pub fn Pot.vessel(self) -> Vessel { Vessel { line: @line } }

// Whether the two are one pot in the room, before or after a first nap, and not just twins.
pub fn Pot.is_the_very(self, other: Pot) -> Bool { @color == other.color and @line == other.line }

// Whether the two have exactly the same shape and size, wherever they stand.
pub fn Pot.is_same_as(self, other: Pot) -> Bool { corners(@line) == corners(other.line) }

// The line's ends and bends, measured from its start. A drawn line's points are whole numbers, so
// this is exact.
fn corners(line: [Point]) -> List<Point> {
  var found = List<Point>()
  for i, point in line {
    is_end = i == 0 or i == line.size - 1
    if is_end or Segment { from: line[i - 1], to: line[i + 1] }.side(point) != 0.0 {
      found.push(point - line[0])
    }
  }

  found
}

pub type Piece = dish(Dish) | pot(Pot)

pub fn Piece.label(self) -> Text {
  match self {
    :dish(dish) => dish.label
    :pot(pot) => "{pot.color.name} pot"
  }
}

pub fn Piece.vessel(self) -> Vessel {
  match self {
    :dish(dish) => dish.vessel()
    :pot(pot) => pot.vessel()
  }
}

pub fn at(place: Place, pots: [Pot]) -> List<Piece> {
  if place == :home {
    pots.map(pot => Piece.pot(pot))
  } else {
    place.dishes().map(dish => Piece.dish(dish))
  }
}

// Fails with a Problem if the stroke can't be one more pot beside these.
pub fn Pot.drawn(stroke: [Point], others: [Pot]) -> Pot {
  color = free_color(others)
  Pot { color, line: sketch.to_vessel(stroke, others.map(pot => pot.vessel())).line }
}

fn free_color(others: [Pot]) -> Color {
  Color.all.first_where(free => not others.any(pot => pot.color == free)) else fail Problem.too_many
}

// Adds the pot unless it's there already, or fails with a Problem as a new drawing would. Its line
// is only moved, since smoothing it again would make it another pot.
pub fn bring_home(edit pots: List<Pot>, pot: Pot) {
  spec before = old pots
  claim if before.any(other => other.is_same_as(pot)) { succeeds and identical(pots, before) }
  claim if fails { identical(pots, before) }
  claim every i, was in before { pots.get(i) is some(now) and identical(now, was) }

  if pots.any(other => other.is_same_as(pot)) { return }
  color = if pots.any(other => other.color == pot.color) { free_color(pots) } else { pot.color }
  line = sketch.placed(pot.vessel(), pots.map(other => other.vessel())).line
  pots.push(Pot { color, line })
}

// How much of a move to the right, or to the left if it's negative, the pot at `index` has room
// for. Moves are whole numbers, so that a line's points stay whole and its shape stays exact.
pub fn room_to_move(pots: [Pot], index: Int, wanted: Int) -> Int {
  own = pots[index].vessel().bounds()
  var to_left = own.left - leftmost, to_right = rightmost - own.right
  for i, other in pots {
    if i == index { continue }
    span = other.vessel().bounds()
    if span.left < own.left {
      to_left = min(to_left, own.left - span.right - elbow_room)
    } else {
      to_right = min(to_right, span.left - own.right - elbow_room)
    }
  }

  wanted.clamp(-to_left.to_int_clamped(0), to_right.to_int_clamped(0))
}

// Slides the pot sideways, by as much of `wanted` as it has room for.
pub fn move(edit pots: List<Pot>, pot: Pot, wanted: Int) {
  index = pots.find_where(other => other.is_the_very(pot)) else return
  shift = F64(room_to_move(pots, index, wanted))
  pots[index] = Pot { ..pots[index], line: pots[index].vessel().shifted(shift).line }
}

pub fn note_first_nap(edit pots: List<Pot>, bed: Pot) {
  claim pots.size == old pots.size
  claim every i, was in old pots {
    is_bed = was.color == bed.color and was.line == bed.line
    identical(pots[i], Pot { ..was, has_had_first_nap: was.has_had_first_nap or is_bed })
  }

  for edit pot in pots {
    if pot.is_the_very(bed) { pot.has_had_first_nap = true }
  }
}
