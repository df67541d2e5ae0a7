// The spine runs down the middle of the cat. Point 0 of the outline is the nose, and the point
// halfway round is the rump. A rib joins each point to its twin on the other flank, and has a
// vertebra at its middle, so the spine bends and stretches with whatever shape the cat is in.
import ./body { outline_size }
import ./geometry { Point, Segment, area, distance, outward, xy }

// Vertebrae are numbered from 0 at the nose to this at the rump.
pub const rump: Int = outline_size / 2
pub const scruff = 5.0
const neck = 7

const skull_area = 3500.0
const rib_stiffness = 130.0
const stretch_stiffness = 3500.0
const brace_stiffness = 900.0
const brace_span = 5

// A hand closes round this many vertebrae on each side of the one that it aims for.
const hand_span = 5.0

pub fn twin(number: Int) -> Int { (outline_size - number) % outline_size }

// It runs from the belly to the back of a cat that faces right.
pub fn rib(outline: [Point], number: Int) -> Segment {
  Segment { from: outline[number], to: outline[twin(number)] }
}

pub fn vertebrae(outline: [Point]) -> List<Point> {
  List.filled_by(rump + 1, number => rib(outline, number).at(0.5))
}

// A place on the cat that follows it into any shape: so far along the spine, and so far across a
// rib.
pub fn place(outline: [Point], vertebra: F64, across: F64) -> Point {
  number = vertebra.floor().to_int_clamped(0, rump - 1)
  rib(outline, number).at(across).mix(rib(outline, number + 1).at(across), vertebra - F64(number))
}

fn push_vertebra(edit forces: List<Point>, number: Int, force: Point) {
  forces[number] += force / 2.0
  forces[twin(number)] += force / 2.0
}

// How long the cat is when it's awake, and nothing pulls on it.
fn natural_length(size: F64) -> F64 { 110.0 + size.sqrt() * 0.55 }

// Muscles draw the cat into a long, pear-shaped sausage. With no tone, it's just a liquid.
pub fn add_muscles(edit forces: List<Point>, outline: [Point], tone: F64) {
  size = area(outline)
  add_ribs(edit forces, outline, (size / 12_000.0).pow(1.1), tone)
  add_skull(edit forces, outline, min(3.0 * tone, 1.0))
  add_braces(edit forces, outline, tone)
  add_joints(edit forces, vertebrae(outline), natural_length(size) / F64(rump), tone)
}

// Ribs only pull. That keeps some pressure in the cat, which rounds out its head and its rump.
fn add_ribs(edit forces: List<Point>, outline: [Point], girth: F64, tone: F64) {
  for number in 1..rump {
    excess = max(rib(outline, number).length() - slack_rib(number, girth), 0.0)
    draw_together(edit forces, outline, number, twin(number), excess * rib_stiffness * tone)
  }
}

// The cat is pear-shaped, and its dinners don't go to its head.
fn slack_rib(number: Int, girth: F64) -> F64 {
  if number <= neck { 45.0 } else { girth * (F64(number) * 3.0 - 21.0).clamp(24.0, 52.0) }
}

// The head is a balloon that won't be emptied, so the face has room however long the cat gets.
fn add_skull(edit forces: List<Point>, outline: [Point], tone: F64) {
  skull = outline[twin(neck)..] + outline[..=neck]
  pressure = (skull_area - area(skull)).clamp(0.0, 1400.0) * 0.5 * tone
  for i in 0..skull.size {
    forces[(twin(neck) + i) % outline_size] += outward(skull, i) * pressure
  }
}

// Crossed braces keep the ribs square to the spine, or one flank would slide past the other.
fn add_braces(edit forces: List<Point>, outline: [Point], tone: F64) {
  for front in 0..=rump - brace_span {
    back = front + brace_span
    skew =
      distance(outline[front], outline[twin(back)]) - distance(outline[twin(front)], outline[back])
    draw_together(edit forces, outline, front, twin(back), skew * brace_stiffness * tone)
    draw_together(edit forces, outline, twin(front), back, -skew * brace_stiffness * tone)
  }
}

fn add_joints(edit forces: List<Point>, bones: [Point], slack: F64, tone: F64) {
  for number in 0..rump {
    joint = bones[number + 1] - bones[number]
    pull = joint.normalize_or_zero() * (max(joint.length() - slack, 0.0) * stretch_stiffness * tone)
    push_vertebra(edit forces, number, pull)
    push_vertebra(edit forces, number + 1, -pull)
  }
}

fn draw_together(edit forces: List<Point>, outline: [Point], a: Int, b: Int, strength: F64) {
  pull = (outline[b] - outline[a]).normalize_or_zero() * strength
  forces[a] += pull
  forces[b] -= pull
}

// How firmly a hand that aims for `grip` has hold of a vertebra. These add up to about 1.
fn hold_on(number: Int, grip: F64) -> F64 {
  max(1.0 - (F64(number) - grip).abs() / hand_span, 0.0) / hand_span
}

// Averages the positions, or the velocities, of the part that's in a hand.
pub fn handful(points: [Point], grip: F64) -> Point {
  var total = xy(0, 0), weight = 0.0
  for number, bone in vertebrae(points) {
    total += bone * hold_on(number, grip)
    weight += hold_on(number, grip)
  }

  total / weight
}

pub fn push_handful(edit forces: List<Point>, grip: F64, force: Point) {
  for number in 0..=rump {
    push_vertebra(edit forces, number, force * hold_on(number, grip))
  }
}

// Where a hand at this point takes hold. It's never so near an end that the cat would slip out.
pub fn grip_near(outline: [Point], point: Point) -> F64 {
  bones = vertebrae(outline)
  var nearest = 0
  for number, bone in bones {
    if (bone - point).length() < (bones[nearest] - point).length() { nearest = number }
  }

  F64(nearest).clamp(scruff, F64(rump) - hand_span)
}
