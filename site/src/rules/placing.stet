// Finds a color and a place on the floor for a pot that's new, or is brought home.
import ./pots { Color, Pot, leftmost, rightmost }
import ./problem { Problem }
import ./sketch { Drawing }
import ./vessel { Vessel }

// This is the usual gap between two pots.
pub const elbow_room = 32.0

// Fails with a Problem if the drawing can't be one more pot beside these. A full room comes first,
// since no better drawing would help.
pub fn new_pot(drawing: Drawing, others: [Pot]) -> Pot {
  color = free_color(others)
  Pot { color, line: placed(sketch.to_vessel(drawing), others).line }
}

fn free_color(others: [Pot]) -> Color {
  Color.all.first_where(free => not others.any(pot => pot.color == free)) else fail Problem.too_many
}

// Adds the pot unless it's there already, or fails with a Problem as a new drawing would. Its line
// is only moved, since smoothing it again would make it another pot.
pub fn bring_home(edit pots: List<Pot>, pot: Pot) {
  spec before = old pots
  claim if before.any(other => other.is_twin_of(pot)) { succeeds and identical(pots, before) }
  claim if fails { identical(pots, before) }
  claim every i, was in before { pots.get(i) is some(now) and identical(now, was) }

  if pots.any(other => other.is_twin_of(pot)) { return }
  color = if pots.any(other => other.color == pot.color) { free_color(pots) } else { pot.color }
  line = placed(pot.vessel(), pots).line
  pots.push(Pot { color, line })
}

// The same vessel, moved sideways onto the nearest free floor.
fn placed(vessel: Vessel, neighbors: [Pot]) -> Vessel {
  vessel.shifted(shift_to_fit(vessel, neighbors) else fail Problem.no_room)
}

// The smallest sideways move that leaves the vessel clear of the rug, the wall and its neighbors.
fn shift_to_fit(vessel: Vessel, neighbors: [Pot]) -> F64? {
  own = vessel.bounds()
  spans = neighbors.map(neighbor => neighbor.vessel().bounds()).sorted_by(span => span.left)
  var shifts = List<F64>()
  for gap in 0..=spans.size {
    least = (if gap == 0 { leftmost } else { spans[gap - 1].right + elbow_room }) - own.left
    most = (if gap == spans.size { rightmost } else { spans[gap].left - elbow_room }) - own.right
    if least <= most { shifts.push(0.0.clamp(least, most)) }
  }

  shifts.min_by(shift => shift.abs())
}
