// Moves a body by the forces on its outline. Every point has a mass of 1.
import math { pi, tau }
import ./body { Body, Dinners, outline_size, size_after }
import ./contacts { Contacts }
import ./geometry { Point, Segment, area, average, heading, limited, outward, shifted, xy }

pub const step_seconds: F64 = 1.0 / 180.0

// At this speed, a point covers less than half of a wall's clearance in a step.
const top_speed = 640.0

// These are the shares of a difference in speed that are lost in a second.
const air_drag = 0.9
const viscosity = 5.5
const skin_viscosity = 70.0

pub type Flesh { pub readonly body: Body, pub readonly velocities: List<Point> }
  claim every method except [shift] { (old @body).can_become(@body) }

// A ball of cat at rest, or none if a wall is in the way.
pub fn Flesh.ball(center: Point, dinners: Dinners, take walls: List<Segment>) -> Flesh? {
  claim if result is some(flesh) { flesh.body.dinners == dinners }

  circle = List.filled_by(outline_size, i => heading(tau * F64(i) / F64(outline_size) - pi / 4.0))
  radius = (F64(size_after(dinners)) / area(circle)).sqrt()
  body = try Body.of(circle.map(point => center + point * radius), dinners, walls)
  Flesh { body, velocities: List.filled(outline_size, xy(0, 0)) }
}

// The same flesh among other walls, or none if one of them is in its way.
pub fn Flesh.among(self, take walls: List<Segment>) -> Flesh? {
  if walls.any(wall => @body.outline.any(point => wall.is_within(point, 5.0))) { return none }
  Flesh { body: try Body.of(@body.outline, @body.dinners, walls), velocities: @velocities }
}

// Moves sideways while the walls move too. Returns false, and stays put, if one would press on it.
pub fn Flesh.shift(edit self, distance: F64, take walls: List<Segment>) -> Bool {
  not contacts.is_pressed(shifted(@body.outline, distance), walls) and @body.shift(distance, walls)
}

// Moves on by one step, while the skin slips round the body at `roll` points a second. If the body
// refuses the move, the cat stops dead.
pub fn Flesh.step(edit self, forces: [Point], roll: F64) {
  claim @body.dinners == old @body.dinners

  start = rolled(@body.outline, roll * step_seconds)
  speeds = accelerated(@velocities, forces)
  drifted = List.filled_by(outline_size, i => start[i] + speeds[i] * step_seconds)
  if @body.squeeze(inflated(@body.outline, drifted, @body.walls, F64(size_after(@body.dinners)))) {
    @velocities = List.filled_by(outline_size, i => (@body.outline[i] - start[i]) / step_seconds)
  } else {
    @velocities.fill(xy(0, 0))
  }
}

// Swells or shrinks all at once, so the body is never between two sizes. The new shape is worked
// out in small stages, which lets it find its way round the walls. If the body refuses it, nothing
// changes.
pub fn Flesh.resize(edit self, dinners: Dinners) {
  claim @body.dinners == dinners or @body.dinners == old @body.dinners

  (from, to) = (F64(size_after(@body.dinners)), F64(size_after(dinners)))
  var outline = copy @body.outline
  for stage in 1..=40 {
    evened = rolled(rolled(outline, 0.1), -0.1)
    outline = inflated(outline, evened, @body.walls, from + (to - from) * F64(stage) / 40.0)
  }

  _ = @body.change_to(outline, dinners)
}

fn rolled(outline: [Point], share: F64) -> List<Point> {
  offset = if share > 0.0 { 1 } else { outline_size - 1 }
  List.filled_by(
    outline_size,
    i => outline[i].mix(outline[(i + offset) % outline_size], share.abs()),
  )
}

// How fast the outline is changing shape or place, on average.
pub fn Flesh.speed(self) -> F64 {
  math.sum_of(@velocities, velocity => velocity.length()) / F64(outline_size)
}

fn accelerated(velocities: [Point], forces: [Point]) -> List<Point> {
  drift = average(velocities)
  List.filled_by(outline_size, i => {
    own = velocities[i]
    beside = velocities[(i + 1) % outline_size] + velocities[(i + outline_size - 1) % outline_size]
    drag = own * air_drag + (own - drift) * viscosity + (own - beside / 2.0) * skin_viscosity
    limited(own + (forces[i] - drag) * step_seconds, top_speed)
  })
}

// Searches, by the secant method, for the pressure at which the outline has this area once the
// walls have pushed back. So whatever is squeezed in at one place comes out at another.
fn inflated(before: [Point], drifted: [Point], walls: [Segment], size: F64) -> List<Point> {
  contacts = Contacts(before, walls)
  normals = List.filled_by(outline_size, i => outward(before, i))
  free_slope = math.sum_of(normals, normal => normal.length_squared())
  var outline: List<Point> = drifted
  var pressure = 0.0, slope = free_slope, shortfall = size - area(drifted)
  for _ in 0..16 {
    change = shortfall / slope
    pressure += change
    for i in 0..outline_size { outline[i] = drifted[i] + normals[i] * pressure }
    contacts.resolve(edit outline)
    remaining = size - area(outline)
    if remaining.abs() < 0.05 { break }
    if change != 0.0 {
      slope = ((shortfall - remaining) / change).clamp(free_slope / 20.0, free_slope)
    }

    shortfall = remaining
  }

  outline
}
