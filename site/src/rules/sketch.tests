import random
import ./handling { lumpy_pot, pour, settle }
import ./placing { new_pot }
import ./pots { Pot }
import ./samples { by_keys, by_pointer, cup, from_either_end, pinned }

test "a cup drops straight to the floor, whichever end it's drawn from" {
  stroke = cup(500, 120, 90)
  vessel = by_keys(from_either_end(stroke))
  expect vessel.line == [xy(500, 460), xy(500, 550), xy(620, 550), xy(620, 460)]
}

test "a tall cup is squashed" { expect by_keys(cup(500, 120, 480)).bounds().top == 310.0 }

test "a rim that curls down is trimmed off" {
  expect by_keys([xy(470, 230)] + cup(500, 120, 90)) == by_keys(cup(500, 120, 90))
}

test "a jug isn't taken for a tangle because it flares out above its other side" {
  jug = [xy(480, 300), xy(540, 315), xy(560, 340), xy(560, 500), xy(680, 500), xy(680, 380)]
  expect by_keys(jug).line == [xy(540, 365), xy(560, 390), xy(560, 550), xy(680, 550), xy(680, 430)]
}

test "a line that doubles back within the pen's own width has run into itself" {
  side = [xy(710, 500), xy(710, 440), xy(724, 438), xy(710, 436), xy(710, 422)]
  expect by_pointer([xy(590, 440), xy(590, 500)] + side) fails Problem.tangled
}

expect by_keys([]) fails Problem.too_shallow
expect by_keys(cup(500, 120, 20)) fails Problem.too_shallow
expect by_keys(cup(500, 120, -90)) fails Problem.too_shallow
expect by_keys(cup(500, 40, 90)) fails Problem.no_opening
expect by_keys([xy(400, 0), xy(600, 200), xy(400, 200), xy(600, 0)]) fails Problem.tangled

fn by_keys_or_pointer(line: [Point]) -> Drawing { each(Drawing.pinned(line), Drawing.swept(line)) }

// The sides keep apart, and each stretch rises by the pen's width, so the line never meets itself.
fn wavy_side(wiggles: [(u8, u8)], side: F64) -> List<Point> {
  var line: List<Point> = [xy(650.0 + 60.0 * side, 500), xy(650.0 + 60.0 * side, 440)]
  for (across, up) in wiggles[..min(wiggles.size, 4)] {
    height = line[line.size - 1].y - 12.0 - F64(up % 30)
    line.push(xy(650.0 + (60.0 + F64(across % 120)) * side, height))
  }

  line
}

test "any line down one side, along the bottom and up the other makes a pot" (
  left: List<(u8, u8)>,
  right: List<(u8, u8)>,
) {
  line = wavy_side(left, -1.0).reversed() + wavy_side(right, 1.0)
  vessel = new_pot(by_keys_or_pointer(line), []).vessel()
  expect vessel.holds(xy(650, 520)) and geometry.is_untangled(vessel.line)
}

// One corner on each side, at the same height, and how far above that the next two are.
type Tier { left: u8, right: u8, rise: u8 }

// Corners that the keys can pin, from the left rim to the right. Both sides only ever rise, so
// there's nothing to trim. The pot can be as tall as the room, and nearly as wide as the floor.
fn tiered(tiers: [Tier]) -> List<Point> {
  var corners: List<Point> = [xy(580, 620), xy(700, 620)], y = 520.0
  for tier in [Tier { left: 1, right: 1, rise: 0 }] + tiers {
    if y < 0.0 { break }
    corners.insert(0, xy(600.0 - 20.0 * F64(tier.left % 12), y))
    corners.push(xy(680.0 + 20.0 * F64(tier.right % 12), y))
    y -= 20.0 * F64(1 + tier.rise % 4)
  }

  corners
}

// Whether every point is within `reach` of the line.
fn are_along(points: [Point], line: [Point], reach: F64) -> Bool {
  points.all(point => segments(line).any(wall => wall.distance_to(point) <= reach))
}

// The pot has the drawing's ends and its shape, once that's lowered, and squashed to 48 cm. A shaky
// bottom moves all of it up or down a little, which `slack` allows for.
fn expect_as_drawn(vessel: Vessel, drawn: [Point], reach: F64, slack: F64 = 0.5) {
  span = bounds(drawn)
  squash = min(240.0 / span.height(), 1.0)
  wanted = drawn.map(point => xy(point.x, 550.0 - (span.bottom - point.y) * squash))
  for (rim, end) in [
    (vessel.mouth().from, wanted[0]),
    (vessel.mouth().to, wanted[wanted.size - 1]),
  ] {
    expect rim.x == end.x and rim.y.is_near(end.y, slack)
  }

  expect are_along(wanted, vessel.line, reach) and are_along(vessel.line, wanted, reach)
}

test "every corner that's pinned stays in the pot's shape, however large it is" (
  tiers: List<Tier>,
) {
  corners = tiered(tiers)
  expect_as_drawn(by_keys(from_either_end(corners)), corners, 1.0)
}

test "a large jar keeps its neck by pointer too, and a long stroke keeps just 50 points" {
  jar = [
    xy(600, 300), xy(600, 320), xy(340, 320), xy(340, 540), xy(940, 540), xy(940, 320),
    xy(680, 320), xy(680, 300),
  ]
  expect_as_drawn(by_pointer(jar), jar, 0.0)
  line = steadied(samples.traced(jar))
  expect line.size == 50 and are_along(jar, line, 14.0) and are_along(line, jar, 5.0)
}

// A hand goes over the corners at an uneven pace. But for its ends, it's off by up to `shake`.
fn by_hand(corners: [Point], shake: F64, seed: Int) -> List<Point> {
  var dice = random.new(seed), stroke: List<Point> = [corners[0]]
  for leg in segments(corners) {
    var gone = 0.0
    while gone < leg.length() {
      slip = xy(dice.float() - 0.5, dice.float() - 0.5) * (2.0 * shake)
      stroke.push(leg.at(gone / leg.length()) + slip)
      gone += 1.0 + 5.0 * dice.float()
    }
  }

  stroke + [corners[corners.size - 1]]
}

// Above its shoulders, each side goes on up to a rim that leans in or out.
data Bowl { half_width: u8, depth: u8, left: (u8, u8), right: (u8, u8) }

fn Bowl.corners(self) -> List<Point> {
  (half, y) = (80.0 + F64(@half_width % 150), 520.0 - F64(@depth))
  (left, right) = (650.0 - half, 650.0 + half)
  [
    xy(left + 40.0 - F64(@left.0 % 100), y - 40.0 - F64(@left.1 % 20)),
    xy(left, y),
    xy(left, 600),
    xy(right, 600),
    xy(right, y),
    xy(right - 40.0 + F64(@right.0 % 100), y - 40.0 - F64(@right.1 % 20)),
  ]
}

test "a shaky stroke's rims are where it was pressed and let go" (bowl: Bowl, seed: Int) {
  stroke = by_hand(bowl.corners(), 2.0, seed)
  expect_as_drawn(by_pointer(from_either_end(stroke)), bowl.corners(), 12.0, slack: 3.0)
}

test "a shaky line is smoothed between its ends" {
  cup_corners = cup(500, 200, 200)
  stroke = samples.traced(cup_corners)
  shaky = List.filled_by(stroke.size, i => stroke[i] + xy([0.0, 4.0, 0.0, -4.0][i % 4], 0))
  walls = steadied(shaky).filter(point => 210.0 < point.y < 380.0)
  expect walls.size >= 16 and are_along(walls, cup_corners, 1.5)
}

// How far a rim turns out, or in if that's negative, and how far its end is below its shoulder.
data Rim { turn: i8, dip: i8 }

fn Rim.reach(self) -> F64 { (20.0 + F64(Int(@turn).abs() % 60)).copysign(F64(@turn)) }

fn rimmed(bowl: Bowl, left: Point, right: Point) -> List<Point> {
  (half, y) = (120.0 + F64(bowl.half_width % 100), 520.0 - F64(bowl.depth))
  (from, to) = (xy(650.0 - half, y), xy(650.0 + half, y))
  [from + xy(-left.x, left.y), from, xy(from.x, 600), xy(to.x, 600), to, to + right]
}

test "a rim that's level to within 1 cm lands as drawn, turned in or out, from either end" (
  bowl: Bowl,
  left: Rim,
  right: Rim,
  seed: Int,
) {
  [from, to] =
    [left, right].map(rim => xy(rim.reach(), F64(rim.dip % 6))) else panic("there are two")
  corners = rimmed(bowl, from, to)
  expect_as_drawn(by_keys(from_either_end(corners)), corners, 1.0)

  // Smoothing can take the dip off a shoulder's height, and then a tall pot is squashed less.
  slack = if bounds(corners).height() > 240.0 { 5.5 } else { 0.5 }
  stroke = from_either_end(by_hand(corners, 0.0, seed))
  expect_as_drawn(by_pointer(stroke), corners, 14.0, slack: slack)
}

test "a level rim lands as drawn by a shaky hand" (bowl: Bowl, left: Rim, right: Rim, seed: Int) {
  corners = rimmed(bowl, xy(left.reach(), F64(left.dip % 3)), xy(right.reach(), F64(right.dip % 3)))
  stroke = from_either_end(by_hand(corners, 2.0, seed))
  expect_as_drawn(by_pointer(stroke), corners, 14.0, slack: 3.0)
}

test "a rim that dips by more than 1 cm is cut back to its shoulder, and a level one isn't" (
  bowl: Bowl,
  curled: Rim,
  level: Rim,
) {
  dip = 6.0 + F64(Int(curled.dip).abs() % 30)
  corners = rimmed(bowl, xy(curled.reach(), dip), xy(level.reach(), 0))
  expect_as_drawn(by_keys(from_either_end(corners)), corners[1..], 1.0)

  // A pointer's rim is cut where the curl begins, to within a step.
  mouth = by_pointer(from_either_end(samples.traced(corners))).mouth()
  expect mouth.from.x.is_near(corners[1].x, 8.0) and mouth.to.x == corners[5].x
}

test "a flat rim is only cut back if it turns out, and stands over 1 cm above the other" {
  (above, turn) = (each(0.0, 5.0, 6.0, 20.0, 60.0), each(-40.0, 40.0))
  other_rim: List<Point> = each([], [xy(700, 400)], [xy(800, 400)], [xy(800, 403)])
  side = [xy(540.0 - turn, 400.0 - above), xy(540, 400.0 - above), xy(540, 540)]
  corners = side[..] + [xy(740, 540), xy(740, 400)] + other_rim
  kept = if turn > 0.0 and above > 5.0 { corners[1..] } else { corners[..] }
  expect_as_drawn(by_keys(from_either_end(corners)), kept, 0.0)
}

test "the way into a pot is between its walls, however far its level rims turn out" (
  width: u8,
  left: Rim,
  right: Rim,
) {
  (from, to) = (xy(570, 400), xy(650.0 + F64(width % 60), 400))
  ends = [left, right].map(rim => xy(20.0 + F64(Int(rim.turn).abs()) * 1.5, F64(rim.dip % 6)))
  corners = [
    from + xy(-ends[0].x, ends[0].y),
    from,
    xy(from.x, 550),
    xy(to.x, 550),
    to,
    to + ends[1],
  ]
  vessel = if each(true, false) { by_keys(corners) } else { by_pointer(samples.traced(corners)) }

  // A route keeps at least 15 from a wall.
  expect vessel.holds(vessel.entrance()) and from.x + 20.0 <= vessel.entrance().x <= to.x - 20.0
}

test "a level lip is kept up to where it curls down" {
  corners = [xy(600, 420), xy(600, 400), xy(540, 400), xy(540, 540), xy(740, 540), xy(740, 400)]
  expect_as_drawn(by_keys(from_either_end(corners)), corners[1..], 0.0)
}

test "a rim that curls down as far as the bottom, or further, isn't taken for the bottom" {
  corners = [xy(480, each(540.0, 580.0)), xy(540, 400), xy(540, 540), xy(740, 540), xy(740, 400)]
  expect_as_drawn(by_keys(from_either_end(corners)), corners[1..], 0.0)
}

// They're on a small part of the keys' grid, so that many of them are level with each other.
fn on_grid(pins: [(u8, u8)]) -> List<Point> {
  pins.map(((x, y)) => xy(500.0 + 40.0 * F64(x % 7), 300.0 + 40.0 * F64(y % 5)))
}

fn outcome(corners: [Point]) -> (Vessel?, Problem?) {
  (by_keys(corners) catch problem { return (none, problem) }, none)
}

test "whichever end a line is drawn from, it makes the same pot or gets the same advice" (
  pins: List<(u8, u8)>,
) {
  corners = on_grid(pins[..min(pins.size, 7)])
  expect outcome(corners) == outcome(corners.reversed())
}

// The same line, with a corner at each place where it passes a point of the keys' grid, or at
// about half of them. Some of its own corners are pinned twice.
fn with_more_corners(corners: [Point], seed: Int) -> List<Point> {
  var dice = random.new(seed), pins: List<Point> = [corners[0]]
  for leg in segments(corners) {
    steps = ((leg.to - leg.from).max_abs_component() / 20.0).to_int_clamped(low: 1)
    for step in 0..steps {
      point = (leg.at(F64(step) / F64(steps)) / 20.0).map(n => n.round()) * 20.0
      if leg.side(point) == 0.0 and dice.below(2) == 0 { pins.push(point) }
    }

    pins.push(leg.to)
  }

  pins
}

test "corners along its straight sides change nothing about a pot, however it's squashed" (
  tiers: List<Tier>,
  seed: Int,
) {
  corners = tiered(tiers)
  expect pinned(with_more_corners(corners, seed)).is_twin_of(pinned(corners))
}

test "a pot that was saved with such corners is known, but no pot with a corner moved is" (
  tiers: List<Tier>,
  seeds: (Int, Int),
  moved: u8,
) {
  corners = tiered(tiers)
  kinked = [seeds.0, seeds.1].map(seed => {
    legs = segments(with_more_corners(corners, seed)).filter(leg => leg.from != leg.to)
    Pot { color: :teal, line: standing(corners[..1] + legs.map(leg => leg.to)) }
  })

  drawn = pinned(corners)
  expect kinked[0].is_twin_of(drawn)
    and drawn.is_twin_of(kinked[0])
    and kinked[0].is_twin_of(kinked[1])
  var other = copy corners
  edit corner = other[Int(moved) % corners.size]
  corner.x += 20.0.copysign(corner.x - 640.0)
  expect not kinked[0].is_twin_of(pinned(other))
}

test "corners along its straight sides don't change how a line is trimmed, or why it's refused" (
  pins: List<(u8, u8)>,
  seed: Int,
) {
  corners =
    on_grid([(1, 0), (2, 4)] + pins[..min(pins.size, 4)]).map(point => point.times(xy(1, 2)))
  expect outcome(with_more_corners(corners, seed)) == outcome(corners)
}

test "rounding doesn't bring a flat rim up against the mouth" {
  left = [xy(480, 419), xy(590, 425), xy(590, 428), xy(590, 435), xy(590, 440), xy(590, 500)]
  stroke = left[..] + [xy(710, 500), xy(710, 440)]
  expect geometry.is_untangled(by_pointer(stroke).line)
}

test "any scribble is refused, or stands on the free floor" (scribble: List<(u8, u8)>) {
  neighbor = pinned(cup(860, 120, 90))
  stroke = scribble.map(((x, y)) => xy(F64(x) * 3.0 - 50.0, F64(y) * 3.0 - 50.0))
  span = new_pot(by_keys_or_pointer(stroke), [neighbor]).vessel().bounds() catch _ { return }
  expect span.left >= 320.0 and span.right <= 828.0 and span.top >= 310.0 and span.bottom == 550.0
}

test "the cat either naps in a lopsided, lumpy pot or gets out of it" {
  set_time_limit(120s)
  for seed in 0..9 {
    vessel = lumpy_pot(seed)
    var visit = pour([vessel], 0, seed)
    settle(edit visit)
    is_out = not visit.cat.outline().any(point => vessel.holds(point))
    expect visit.activity == :napping(0) or (is_out and visit.tried.has(0))
  }
}
