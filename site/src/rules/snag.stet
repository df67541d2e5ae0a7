// Notices when a vessel is holding back a cat that's being drawn out of it.
import ./flesh { step_seconds }
import ./geometry { Point }
import ./stillness { Stillness }

// The cat is snagged once the part that's pulled has lagged this near one spot for this long.
const leeway = 20.0
const time_to_snag = 0.8

// That part can also be dragged along the underside of a lip, so lagging for this long counts too.
const longest_lag = 2.5

pub type Snag { stillness: Stillness = Stillness(), seconds_lagging: F64 = 0.0 }

pub fn Snag.new() -> Snag { Snag {} }

pub fn Snag.is_caught(self) -> Bool {
  @stillness.seconds >= time_to_snag or @seconds_lagging >= longest_lag
}

// Call this for each step in which some of the cat is in the vessel. Once it's caught, it stays so.
pub fn Snag.observe(edit self, pulled: Point, is_lagging: Bool) {
  if @is_caught() { return }
  if is_lagging {
    @seconds_lagging += step_seconds
    @stillness.observe(pulled, leeway)
  } else {
    @seconds_lagging = 0.0
    @stillness.restart_at(pulled)
  }
}
