// Where the face, ears, paws and tail go. They ride along on the body, and never push back on it.
import json { Json }
import math { pi }
import ./cat { Cat }
import ./geometry { Point, Segment, edges, heading, limited, xy }
import ./spine

pub const face_radius = 33.0
const ear_height = 21.0

const tail_links = 11
const link_length = 9.5
const tail_gap = 14.0

// An ear is a triangle whose base goes from the middle of the forehead outward.
pub data Ear { inner: Point, tip: Point, outer: Point }
Ear is Json

pub data Figure {
  outline: List<Point>,
  facing: F64,
  face: Point,
  tilt: F64,
  ears: List<Ear>,
  // Each runs from the hip or the shoulder to the paw.
  legs: List<Segment>,
  tail: List<Point>,
}

pub Figure is Json

// The tail trails from where it was `seconds` ago, and sways by the `clock`.
pub fn Figure.of(cat: Cat, last_tail: [Point], seconds: F64, clock: F64) -> Figure {
  sides = edges(cat.outline())
  face = find_face(cat, sides)
  tilt = ((cat.outline()[0].x - face.x) / 260.0).clamp(-0.2, 0.2)
  Figure {
    outline: cat.outline(),
    facing: cat.facing,
    face,
    tilt,
    ears: [-1.0, 1.0].map(side => ear(face, tilt, side, sides, cat.flesh.body.walls)),
    legs: [leg(cat, 24.0, -1.0), leg(cat, 24.0, 1.0), leg(cat, 13.0, 1.0), leg(cat, 13.0, -1.0)],
    tail: trailing_tail(cat, last_tail, seconds, clock),
  }
}

// The face floats up from behind the nose like a bubble, and is pushed in wherever it's cramped.
fn find_face(cat: Cat, sides: [Segment]) -> Point {
  var face = cat.scruff()
  for _ in 0..14 {
    var push = xy(0, 0), touching = 0.0
    for i, side in sides {
      if not side.may_reach(face, face_radius + 6.0) { continue }
      depth = max(face_radius + 6.0 - side.distance_to(face), 0.0)
      push -= geometry.outward(cat.outline(), i).normalize_or_zero() * (depth * depth)
      touching += depth
    }

    face += push * (0.7 / max(touching, 1.0)) - xy(0, 2.0 * (1.0 - cat.tone))
  }

  face
}

// An ear stands on the outline, unless a wall presses it down onto the head.
fn ear(face: Point, tilt: F64, side: F64, sides: [Segment], walls: [Segment]) -> Ear {
  up = tilt - pi / 2.0
  (inward, middle, outward) =
    (heading(up + side * 0.2), heading(up + side * 0.55), heading(up + side * 0.9))
  inner = free_run(face, inward, sides, 46.0)
  outer = free_run(face, outward, sides, 46.0)
  wanted = (inner + outer) / 2.0 + ear_height
  squash = min(wanted + 9.0 - free_run(face, middle, walls, wanted + 9.0), ear_height + 4.0)
  Ear {
    inner: face + inward * (inner - squash * 0.4),
    tip: face + middle * (wanted - squash),
    outer: face + outward * (outer - squash * 0.4),
  }
}

// How far a ray gets before it meets something.
fn free_run(from: Point, direction: Point, obstacles: [Segment], longest: F64) -> F64 {
  ray = Segment { from, to: from + direction * longest }
  var run = longest
  for obstacle in obstacles {
    (near, far) = (obstacle.side(ray.from), obstacle.side(ray.to))
    if near != far and obstacle.meets(ray) { run = min(run, longest * near / (near - far)) }
  }

  run
}

// Seen from the side, a pair of paws lies along the belly. From the front, there's one on each
// flank.
fn leg(cat: Cat, vertebra: F64, side: F64) -> Segment {
  profile = cat.facing.abs()
  spread = if vertebra > 16.0 { 3.0 } else { -3.0 }
  on_flank = under_skin(cat.outline(), (vertebra + spread) * side)
  on_belly = under_skin(cat.outline(), (vertebra + side * 1.4).copysign(cat.facing))
  hip = on_flank.mix(on_belly, profile)
  hang = xy(side * 0.3 * (1.0 - profile), 1).normalize_or_zero()
  length = (free_run(hip, hang, cat.flesh.body.walls, 42.0) - 16.0).clamp(0.0, 26.0) * cat.tone
  Segment { from: hip, to: hip + hang * length }
}

// A place just inside the outline, this many points round from the nose.
fn under_skin(outline: [Point], around: F64) -> Point {
  first = around.floor().to_int_clamped()
  ends = [first, first + 1].map(number => {
    index = number.floor_mod(outline.size)
    outline[index] - geometry.outward(outline, index).normalize_or_zero() * 7.0
  })

  ends[0].mix(ends[1], around - around.floor())
}

fn trailing_tail(cat: Cat, last_tail: [Point], seconds: F64, clock: F64) -> List<Point> {
  var tail: List<Point> = [under_skin(cat.outline(), F64(spine.rump) + 5.0 * cat.facing)]
  for link in 1..=tail_links {
    joint = tail[link - 1]
    wanted = joint + tail_direction(cat, F64(link) / F64(tail_links), clock) * link_length
    eased = (last_tail.get(link) else wanted).mix(wanted, min(seconds * 22.0, 1.0))
    tail.push(
      kept_off_walls(joint, joint + limited(eased - joint, link_length), cat.flesh.body.walls)
    )
  }

  tail
}

// The tail curls up behind a resting cat, and hangs below a carried one.
fn tail_direction(cat: Cat, along: F64, clock: F64) -> Point {
  sway = (clock * 1.7 - along * 3.0).sin() * 0.6 * along
  raised = pi + 0.35 + 2.0 * along - 1.6 * along.powi(4)
  hanging = pi / 2.0 + 1.6 * along.powi(3)
  heading(hanging + (raised - hanging) * cat.facing.abs() + sway) * xy(1.0.copysign(cat.facing), 1)
}

fn kept_off_walls(joint: Point, wanted: Point, walls: [Segment]) -> Point {
  var point = wanted
  for wall in walls {
    if not wall.is_within(point, tail_gap) { continue }
    away = (joint - wall.nearest(joint)).normalize_or_zero()
    point += away * max(tail_gap - (point - wall.nearest(point)).dot(away), 0.0)
  }

  link = Segment { from: joint, to: point }
  if walls.any(wall => wall.meets(link)) { joint } else { point }
}
