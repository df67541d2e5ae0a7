// The cat as an animal: how firm it is, which way it faces, and the forces on it while it rests or
// is carried. Each of those moves it on by one step.
import math { tau }
import ./body { Body, Dinners, outline_size }
import ./flesh { Flesh, step_seconds }
import ./geometry { Point, Segment, approach, average, limited, xy }
import ./liquid
import ./spine
import ./vessel { Vessel }

const weight: F64 = liquid.gravity * F64(outline_size)
const haunches = 27.0

pub type Cat {
  pub readonly flesh: Flesh,
  // This goes from -1 for facing left to 1 for facing right. At 0, the belly faces the screen.
  pub readonly facing: F64 = 1.0,
  // Each of these goes from 0 to 1.
  pub readonly tone: F64 = 0.0,
  melt: F64 = 0.0,
}

// A hand that has the cat by the vertebra `grip`. While there's some `reluctance` left, the
// haunches cling to `anchor`, where they were lying.
pub data Hold { hand: Point, grip: F64, anchor: Point, reluctance: F64 }

pub fn Cat.at(center: Point, dinners: Dinners, take walls: List<Segment>) -> Cat? {
  Cat { flesh: try Flesh.ball(center, dinners, walls) }
}

pub fn Cat.outline(self) -> [Point] { @flesh.body.outline }
pub fn Cat.dinners(self) -> Dinners { @flesh.body.dinners }
pub fn Cat.scruff(self) -> Point { spine.handful(@outline(), spine.scruff) }

pub fn Cat.hold_at(self, hand: Point) -> Hold {
  Hold {
    hand,
    grip: spine.grip_near(@outline(), hand),
    anchor: spine.handful(@outline(), haunches),
    reluctance: 1.0 - @tone,
  }
}

// The cat goes limp, and melts further if it's in a vessel.
pub fn Cat.rest(edit self, vessel: read Vessel?) {
  claim @dinners() == old @dinners()

  @ease_toward(
    tone: 0.0,
    melt: if vessel is none { 0.0 } else { 1.0 },
    facing: 1.0.copysign(@facing),
  )
  var forces = @own_forces()
  liquid.add_pressure(edit forces, @outline(), 1.0 - @tone, vessel)
  @flesh.step(forces, @roll_upright() * (1.0 - @tone))
}

// The cat slides through the hand until it hangs by the scruff.
pub fn Cat.dangle(edit self, edit hold: Hold) {
  claim @dinners() == old @dinners()

  is_lifted = hold.anchor.y - hold.hand.y > 110.0 or (hold.anchor - hold.hand).length() > 280.0
  if is_lifted {
    hold.reluctance = approach(hold.reluctance, 0.0, 0.5 * step_seconds)
  }

  if is_lifted or hold.reluctance < 1.0 {
    hold.grip = approach(hold.grip, spine.scruff, 20.0 * step_seconds)
  }

  upright = if hold.reluctance < 1.0 { 0.01 } else { 1.0 }
  @ease_toward(tone: 1.0, melt: 0.0, facing: upright.copysign(@facing))
  var forces = @own_forces()
  liquid.add_pressure(edit forces, @outline(), 1.0 - @tone, none)
  @add_tug(edit forces, hold.grip, hold.hand, 3.3 * weight)
  @add_tug(edit forces, haunches, hold.anchor, min(2.5 * hold.reluctance, 1.0) * 1.5 * weight)
  @flesh.step(forces, 0.0)
}

fn Cat.ease_toward(edit self, tone: F64, melt: F64, facing: F64) {
  @tone = approach(@tone, tone, 2.0 * step_seconds)
  @melt = approach(@melt, melt, 0.8 * step_seconds)
  @facing = approach(@facing, facing, 2.0 * step_seconds)
}

// A cat with tone hangs like a solid. Its weight only acts as a pressure when it's limp.
fn Cat.own_forces(self) -> List<Point> {
  var forces = List.filled(outline_size, xy(0, liquid.gravity * @tone))
  liquid.add_skin(edit forces, @outline(), max(@melt, @tone * 0.6))
  if @tone > 0.0 { spine.add_muscles(edit forces, @outline(), @tone) }
  forces
}

// A damped spring that draws a handful of cat toward `goal`.
fn Cat.add_tug(self, edit forces: List<Point>, grip: F64, goal: Point, strongest: F64) {
  spring = limited((goal - spine.handful(@outline(), grip)) * 5000.0, strongest)
  damping = spine.handful(@flesh.velocities, grip) * (strongest / 900.0)
  spine.push_handful(edit forces, grip, spring - damping)
}

// How fast to turn the skin round the body, in points a second, so that the head comes out on top.
fn Cat.roll_upright(self) -> F64 {
  middle = average(@outline())
  up_and_ahead = xy(@facing * 0.9, -0.6)
  var phase = xy(0, 0)
  for i, point in @outline() {
    phase += geometry.heading(tau * F64(i) / F64(outline_size)) * (point - middle).dot(up_and_ahead)
  }

  (phase.y.atan2(phase.x) * 40.0).clamp(-22.0, 22.0)
}
