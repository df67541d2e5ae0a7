// The cat as an animal: how firm it is, which way it faces, and the forces on it while it rests,
// dangles or slides. Each of those moves it on by one step.
import math { tau }
import ./body { Body, Dinners, outline_size }
import ./contacts { clearance }
import ./flesh { Flesh, step_seconds }
import ./geometry { Point, Segment, approach, average, distance, limited, xy }
import ./liquid
import ./room
import ./route
import ./slide { Pace, Slide }
import ./snag { Snag }
import ./spine
import ./vessel { Vessel }

const weight: F64 = liquid.gravity * F64(outline_size)
const haunches = 27.0
const drifting_speed = 320.0

// These vertebrae steer themselves along a slide's path, each this many points behind the head.
const followers = [(3.0, 0.0), (11.0, 6.0), (19.0, 12.0), (28.0, 18.0)]

pub type Cat {
  pub readonly flesh: Flesh,
  // This goes from -1 for facing left to 1 for facing right. At 0, the belly faces the screen.
  pub readonly facing: F64 = 1.0,
  // Each of these goes from 0 to 1.
  pub readonly tone: F64 = 0.0,
  melt: F64 = 0.0,
}
  claim every pub method except [shift] { (old @flesh.body).can_become(@flesh.body) }

// A hand that has the cat by the vertebra `grip`. While there's some `reluctance` left, the
// haunches cling to `anchor`, where they were lying.
pub data Hold { hand: Point, grip: F64, anchor: Point, reluctance: F64, snag: Snag = Snag() }

// Once the cat has been lifted, its haunches slowly give up, and it slips through the hand until it
// hangs by the scruff.
fn Hold.loosen(edit self, scruff: Point) {
  is_lifted = @anchor.y - @hand.y > 110.0 or distance(@anchor, @hand) > 280.0
  is_overstretched = distance(scruff, @anchor) > 390.0
  haste = if is_overstretched { 2.5 } else { 0.5 }
  if is_lifted {
    @reluctance = approach(@reluctance, 0.0, haste * step_seconds)
  }

  if @reluctance < 1.0 { @grip = approach(@grip, spine.scruff, 20.0 * step_seconds) }
}

pub fn Cat.at(center: Point, dinners: Dinners, take walls: List<Segment>) -> Cat? {
  Cat { flesh: try Flesh.ball(center, dinners, walls) }
}

pub fn Cat.among(self, take walls: List<Segment>) -> Cat? {
  Cat { ..self, flesh: try @flesh.among(walls) }
}

pub fn Cat.shift(edit self, distance: F64, take walls: List<Segment>) -> Bool {
  @flesh.shift(distance, walls)
}

pub fn Cat.outline(self) -> [Point] { @flesh.body.outline }
pub fn Cat.dinners(self) -> Dinners { @flesh.body.dinners }
fn Cat.side(self) -> F64 { 1.0.copysign(@facing) }
pub fn Cat.scruff(self) -> Point { spine.handful(@outline(), spine.scruff) }

pub fn Cat.points_in(self, vessel: Vessel) -> Int { @outline().count(point => vessel.holds(point)) }

pub fn Cat.is_on_floor(self) -> Bool {
  @outline().any(point => point.y > room.floor - clearance - 1.0)
}

pub fn Cat.resize(edit self, dinners: Dinners) { @flesh.resize(dinners) }

pub fn Cat.hold_at(self, hand: Point) -> Hold {
  Hold {
    hand,
    grip: spine.grip_near(@outline(), hand),
    anchor: spine.handful(@outline(), haunches),
    reluctance: if @flesh.speed() < 60.0 { 1.0 - @tone } else { 0.0 },
  }
}

// The cat goes limp, and melts further if it's in a vessel.
pub fn Cat.rest(edit self, vessel: read Vessel?) {
  claim @dinners() == old @dinners()

  @ease_toward(tone: 0.0, melt: if vessel is none { 0.0 } else { 1.0 }, facing: @side())
  var forces = @own_forces()
  liquid.add_pressure(edit forces, @outline(), 1.0 - @tone, vessel)
  @flesh.step(forces, @roll_upright() * (1.0 - @tone))
}

// Turns the cat a little toward `x`. That's faster than resting turns it back.
pub fn Cat.look_toward(edit self, x: F64) {
  @facing = approach(@facing, 1.0.copysign(x - average(@outline()).x), 6.0 * step_seconds)
}

// The cat firms up, and is stretched between the hand and the place where it was lying.
pub fn Cat.dangle(edit self, edit hold: Hold, vessels: [Vessel]) {
  claim @dinners() == old @dinners()

  hold.loosen(@scruff())
  if @vessel_below(hold.hand, vessels) is some(vessel) {
    pulled = spine.handful(@outline(), hold.grip)
    hold.snag.observe(pulled, hold.reluctance == 0.0 and distance(pulled, hold.hand) > 60.0)
    if hold.snag.is_caught() { return @well_up(vessel) }
  } else {
    hold.snag = Snag()
  }

  // Facing never quite reaches 0, so that its sign remembers which way to lie down again.
  profile = if hold.reluctance < 1.0 { 0.01 } else { 1.0 }
  @ease_toward(tone: 1.0, melt: 0.0, facing: profile * @side())
  var forces = @own_forces()
  liquid.add_pressure(edit forces, @outline(), 1.0 - @tone, none)
  goal = route.detour(spine.handful(@outline(), hold.grip), hold.hand, vessels)
  cling = min(2.5 * hold.reluctance, 1.0) * 1.3 * weight
  @add_tug(edit forces, hold.grip, goal, 2.0 * weight + cling / 2.0)
  @add_tug(edit forces, haunches, hold.anchor, cling)
  @flesh.step(forces, 0.0)
}

// The vessel that has the most of the cat in it, if the hand has been raised above that.
fn Cat.vessel_below(self, hand: Point, vessels: [Vessel]) -> read Vessel? {
  vessel = try vessels.max_by(other => @points_in(other))
  if @points_in(vessel) > 0 and hand.y < vessel.bounds().top { vessel } else { none }
}

pub fn Cat.slide(edit self, edit slide: Slide, vessels: [Vessel]) {
  claim @dinners() == old @dinners()

  pace = slide.pace(self)
  slide.choose_phase(self, pace, vessels)
  match slide.phase {
    :following(_) => {
      slide.advance(pace)
      @follow_path(slide, pace, vessels)
      if slide.has_fallen_short(self, vessels) { slide.start_welling_up(vessels) }
    }
    :welling_up => @well_up(vessels[slide.from])
    :drifting(spot) => @drift_toward(spot)
  }
}

// The cat pours itself along the path, head first, and into the vessel if there's one at the end.
fn Cat.follow_path(edit self, slide: Slide, pace: Pace, vessels: [Vessel]) {
  is_arriving = pace == :past_the_end
  @ease_toward(tone: if is_arriving { 0.1 } else { 0.8 }, melt: 0.5, facing: @side())
  var forces = @own_forces()
  liquid.add_pressure(
    edit forces,
    @outline(),
    1.0 - @tone,
    if is_arriving and slide.to is some(to) { vessels[to] } else { none },
  )
  @add_tuck(edit forces, vessels[slide.from])
  for (vertebra, lag) in followers {
    goal = slide.goal(lag) else continue
    @add_tug(edit forces, vertebra, goal, if lag == 0.0 { 1.5 * weight } else { 0.6 * weight })
  }

  @flesh.step(forces, 0.0)
}

// A firm cat can hook on a lip, or jam in a neck. Then it leaves as it came, as a liquid.
fn Cat.well_up(edit self, vessel: Vessel) {
  @ease_toward(tone: 0.0, melt: 1.0, facing: @side())
  var forces = @own_forces()
  liquid.add_suction(edit forces, @outline(), 2.0, vessel.entrance() - xy(0, 150))
  @flesh.step(forces, 0.0)
}

// The cat draws itself together, and all of it moves as one, slowing down as it arrives.
fn Cat.drift_toward(edit self, spot: Point) {
  @ease_toward(tone: 0.0, melt: 0.0, facing: @side())
  wanted =
    (spot - average(@outline())).map(gap => (5.0 * gap).clamp(-drifting_speed, drifting_speed))
  steering = (wanted - average(@flesh.velocities)) * 15.0
  @flesh.step(@own_forces().map(force => force + steering), 0.0)
}

fn Cat.ease_toward(edit self, tone: F64, melt: F64, facing: F64) {
  @tone = approach(@tone, tone, 2.0 * step_seconds)
  @melt = approach(@melt, melt, 0.8 * step_seconds)
  @facing = approach(@facing, facing, 2.0 * step_seconds)
}

// A cat with tone hangs like a solid. Its weight only acts as a pressure when it's limp.
fn Cat.own_forces(self) -> List<Point> {
  var forces = List.filled(outline_size, xy(0, liquid.gravity * @tone))
  liquid.add_skin(edit forces, @outline(), max(@melt, @tone * 0.6))
  if @tone > 0.0 { spine.add_muscles(edit forces, @outline(), @tone) }
  forces
}

// A damped spring that draws a handful of cat toward `goal`.
fn Cat.add_tug(self, edit forces: List<Point>, grip: F64, goal: Point, strongest: F64) {
  spring = limited((goal - spine.handful(@outline(), grip)) * 5000.0, strongest)
  damping = spine.handful(@flesh.velocities, grip) * (strongest / 1500.0)
  spine.push_handful(edit forces, grip, spring - damping)
}

// Draws up whatever is still in the vessel, or a sagging belly would hook over its rim.
fn Cat.add_tuck(self, edit forces: List<Point>, vessel: Vessel) {
  for i, point in @outline() {
    if vessel.holds(point) { forces[i].y -= 3.0 * liquid.gravity * @tone }
  }
}

// How fast to turn the skin round the body, in points a second, so that the head comes out on top.
fn Cat.roll_upright(self) -> F64 {
  middle = average(@outline())
  up_and_ahead = xy(@facing * 0.6, -0.8)
  var phase = xy(0, 0)
  for i, point in @outline() {
    phase += geometry.heading(tau * F64(i) / F64(outline_size)) * (point - middle).dot(up_and_ahead)
  }

  (phase.y.atan2(phase.x) * 40.0).clamp(-22.0, 22.0)
}
