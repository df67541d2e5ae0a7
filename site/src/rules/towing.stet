// Draws a vessel along the floor, whatever the cat is doing.
import ./conduct
import ./geometry
import ./vessel { Vessel }
import ./visit { Visit }

// The cat has a wall's clearance before and after a stride, so no wall can skip over any of it.
const strides = [10, 1]

// Returns how far the vessel got, which is less than `distance` if it would have squashed the cat.
pub fn tow(edit visit: Visit, index: Int, distance: Int) -> Int {
  claim min(distance, 0) <= result <= max(distance, 0)

  // It's no fresh start.
  claim conduct.sleeps_on(old visit, visit) and visit.tried == old visit.tried
  claim visit.cat.dinners() == old visit.cat.dinners()

  var towed = 0
  for stride in strides {
    while towed != distance {
      step = (distance - towed).clamp(-stride, stride)
      if not advance(edit visit, index, F64(step)) { break }
      towed += step
    }
  }

  if towed != 0 { visit.reroute() }
  towed
}

// Tows each vessel that's in `vessels` too, but stands somewhere else there.
pub fn catch_up(edit visit: Visit, vessels: [Vessel]) {
  if vessels.size != visit.vessels.size { return }
  for index, vessel in vessels {
    distance = vessel.line[0].x - visit.vessels[index].line[0].x
    if visit.vessels[index].shifted(distance) == vessel {
      _ = tow(edit visit, index, distance.to_int_clamped())
    }
  }
}

// The vessel carries a cat that's in it, and pushes along one that's in none.
fn advance(edit visit: Visit, index: Int, step: F64) -> Bool {
  claim if result and (old visit).activity.vessel() is some(bed) {
    identical(
      visit.cat.flesh.body.outline,
      geometry.shifted(old visit.cat.flesh.body.outline, if bed == index { step } else { 0.0 }),
    )
  }

  if visit.vessel_ridden() is some(ridden) {
    return visit.shift_vessel(index, step, ridden == index)
  }

  visit.shift_vessel(index, step, false) or visit.shift_vessel(index, step, true)
}
