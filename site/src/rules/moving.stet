// Slides a pot along the floor, as far as the other pots allow. What that does to the cat is in
// towing.stet.
import ./geometry { Bounds }
import ./placing { elbow_room }
import ./pots { Pot, leftmost, rightmost }

// How much of a move to the right, or to the left if it's negative, the pot at `index` has room
// for. Moves are whole numbers, so that a line's points stay whole and its shape stays exact.
pub fn room_to_move(pots: [Pot], index: Int, wanted: Int) -> Int {
  require 0 <= index < pots.size
  claim min(wanted, 0) <= result <= max(wanted, 0) and result.abs() <= 1000
  claim every other in pots {
    keeps_clear(span_of(pots[index]), span_of(other), F64(result), F64(result))
  }

  own = span_of(pots[index])
  var least = leftmost - own.left, most = rightmost - own.right
  for i, other in pots {
    invariant -1000.0 <= least <= 1000.0 and -1000.0 <= most <= 1000.0
    invariant every seen in 0..i { keeps_clear(own, span_of(pots[seen]), least, most) }

    if i == index { continue }
    span = span_of(other)
    if span.left < own.left {
      least = max(least, elbow_room - (own.left - span.right))
    } else {
      most = min(most, span.left - own.right - elbow_room)
    }
  }

  wanted.clamp(least.to_int_clamped(high: 0), most.to_int_clamped(low: 0))
}

fn span_of(pot: Pot) -> Bounds {
  claim 320.0 <= result.left <= result.right <= 980.0
  claim geometry.spans(result.left, result.right, pot.line)

  pot.vessel().bounds()
}

// A move to the right of between `least` and `most` leaves the usual gap, if there was one.
spec fn keeps_clear(own: Bounds, other: Bounds, least: F64, most: F64) -> Bool {
  (if other.left - own.right >= 32.0 { most <= other.left - own.right - 32.0 })
    and (if own.left - other.right >= 32.0 { least >= 32.0 - (own.left - other.right) })
}

// Slides the pot sideways, by as much of `wanted` as it has room for.
pub fn move(edit pots: List<Pot>, pot: Pot, wanted: Int) {
  spec before = old pots
  claim pots.size == before.size
  claim every i, was in before {
    is_alike(pots[i], was) and (was.is_same_in_room(pot) or identical(pots[i], was))
  }

  // Two pots that had the usual gap between them still have it, and haven't changed sides.
  claim every i, left in before {
    every j, right in before {
      not is_left_of(left, right, 32.0) or is_left_of(pots[i], pots[j], 31.999)
    }
  }

  index = pots.find_where(other => other.is_same_in_room(pot)) else return
  shift = F64(room_to_move(pots, index, wanted))
  pots[index] = shifted(pots[index], shift)
  prove every other in before { stays_clear(before[index], pots[index], other) } by {
    keeps_its_gap(before[index], pots[index], other, shift)
  }
}

spec fn stays_clear(was: Pot, now: Pot, other: Pot) -> Bool {
  (not is_left_of(was, other, 32.0) or is_left_of(now, other, 31.999))
    and (not is_left_of(other, was, 32.0) or is_left_of(other, now, 31.999))
}

proof fn keeps_its_gap(was: Pot, now: Pot, other: Pot, shift: F64) {
  require shift.abs() <= 1000.0 and now.line.size == was.line.size
  require every i, point in now.line { (point.x - was.line[i].x - shift).abs() <= 1e-10 }
  require keeps_clear(span_of(was), span_of(other), shift, shift)
  claim stays_clear(was, now, other)

  (own, span) = (span_of(was), span_of(other))
  prove if is_left_of(was, other, 32.0) { span.left - own.right >= 32.0 }
  prove if is_left_of(other, was, 32.0) { own.left - span.right >= 32.0 }
  prove every point in now.line {
    own.left + shift - 1e-6 <= point.x <= own.right + shift + 1e-6
  }
}

fn shifted(pot: Pot, shift: F64) -> Pot {
  proved require shift.abs() <= 1000.0
  claim is_alike(result, pot)
  claim every i, point in result.line { (point.x - pot.line[i].x - shift).abs() <= 1e-10 }

  Pot { ..pot, line: geometry.shifted(pot.line, shift) }
}

// The same pot somewhere else along the floor, to within rounding.
spec fn is_alike(pot: Pot, was: Pot) -> Bool {
  pot.color == was.color
    and pot.has_had_first_nap == was.has_had_first_nap
    and pot.line.size == was.line.size
    and every i, point in pot.line {
      point.y == was.line[i].y
        and ((point.x - pot.line[0].x) - (was.line[i].x - was.line[0].x)).abs() <= 1e-9
    }
}

spec fn is_left_of(pot: Pot, other: Pot, gap: F64) -> Bool {
  every point in pot.line {
    every beyond in other.line { beyond.x - point.x >= gap }
  }
}
