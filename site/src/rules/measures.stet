// A drawn pot's size, in whole centimeters. These are the figures that are shown, and judged.
import ./vessel { Vessel }

pub const units_per_cm = 5.0

// The mouth is the sideways distance between the rims, even if one is higher.
pub data Measures { width: Int, height: Int, mouth: Int }

pub fn Measures.of(vessel: Vessel) -> Measures {
  (span, mouth) = (vessel.bounds(), vessel.mouth())
  Measures {
    width: in_cm(span.width()),
    height: in_cm(span.height()),
    mouth: in_cm(mouth.to.x - mouth.from.x),
  }
}

fn in_cm(units: F64) -> Int { (units / units_per_cm).round().to_int_clamped() }
