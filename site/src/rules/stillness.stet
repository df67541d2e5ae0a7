// Times how long a point has stayed near one spot. A cat can shudder or shiver without getting
// anywhere, so its speed doesn't tell.
import ./flesh { step_seconds }
import ./geometry { Point, distance }

pub type Stillness { spot: Point? = none, pub readonly seconds: F64 = 0.0 }

pub fn Stillness.new() -> Stillness { Stillness {} }

// Call this once in each step. The time starts again if the point has strayed beyond `leeway`.
pub fn Stillness.observe(edit self, point: Point, leeway: F64) {
  if @spot is some(spot) and distance(spot, point) <= leeway {
    @seconds += step_seconds
  } else {
    @restart_at(point)
  }
}

pub fn Stillness.restart_at(edit self, point: Point) {
  @spot = point
  @restart()
}

// The time starts again, and the spot stays where it is.
pub fn Stillness.restart(edit self) { @seconds = 0.0 }
