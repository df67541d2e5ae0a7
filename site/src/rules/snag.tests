// Pots that are easier to get into than out of.
import math { pi }
import random
import ./body { Dinners }
import ./geometry { Point, bounds, distance, heading, xy }
import ./handling { carry, pass, pour_at, settle }
import ./samples { by_keys, cup }
import ./vessel { Vessel }
import ./visit { Visit }

const lidded = [xy(598, 448), xy(490, 453), xy(563, 550), xy(737, 550), xy(810, 453), xy(702, 448)]

const ink_bottle = [
  xy(603, 370), xy(628, 420), xy(521, 454), xy(540, 550), xy(760, 550), xy(779, 454), xy(672, 420),
  xy(697, 370),
]

test "a cat slides out from under a lip, and out of a bottle" {
  set_time_limit(120s)
  (pot, dinners, x) = each((by_keys(lidded), 2, 626.0), (by_keys(ink_bottle), 5, 646.0))
  var visit = pour_at([pot], dinners, x)
  settle(edit visit)
  expect visit.activity == :lounging and visit.tried == [0]
  expect bounds(visit.cat.outline()).right < pot.bounds().left
}

// The hand goes straight to `x`, at the top of the room, and then takes her clear of the mouth.
fn is_lifted_out(take visit: Visit, x: F64) -> Bool {
  carry(edit visit, xy(x, 60), 10.0)
  has_followed = distance(visit.cat.scruff(), xy(x, 60)) < 20.0
  carry(edit visit, xy(170, 60), 1.5)
  has_followed and visit.cat.points_in(visit.vessels[0]) == 0
}

test "a cat that's asleep in a bottle can be lifted out of it" {
  set_time_limit(120s)
  pot = by_keys([
    xy(591, 394), xy(619, 444), xy(506, 470), xy(511, 550), xy(789, 550), xy(794, 470),
    xy(681, 444), xy(709, 394),
  ])
  var visit = pour_at([pot], 7, 653)
  settle(edit visit)
  expect visit.activity == :napping(0) and is_lifted_out(visit, 650)
}

// A wide pot with a low ceiling. Every other one has a neck too, like an ink bottle.
fn overhung_pot(seed: Int) -> Vessel {
  var dice = random.new(seed)
  (half_width, height) = (140.0 + dice.float() * 50.0, 70.0 + dice.float() * 60.0)
  var profile: List<Point> = [
    xy(half_width * (0.6 + 0.4 * dice.float()), 0),
    xy(half_width, height),
  ]
  if seed % 2 == 0 {
    profile.push(xy(34.0 + dice.float() * 30.0, height + 1.0 + dice.float() * 20.0))
  } else {
    shoulder = height + 10.0 + dice.float() * 30.0
    profile += [xy(22.0 + dice.float() * 10.0, shoulder), xy(50, shoulder + 50.0)]
  }

  by_keys(Vessel.turned(650, profile).line)
}

test "one slide takes a cat out of any pot that she turns down, however it overhangs" {
  set_time_limit(120s)
  seed = each(0..18)
  pot = overhung_pot(seed)
  var visit = pour_at([pot], seed % 9, 650)
  settle(edit visit)
  if visit.activity is :napping(_) {
    expect visit.tried == []
  } else {
    expect visit.tried == [0] and bounds(visit.cat.outline()).right < pot.bounds().left
  }
}

test "a cat that has been poured into any overhanging pot can be lifted out, up or sideways" {
  set_time_limit(120s)
  seed = each(0..18)
  var visit = pour_at([overhung_pot(seed)], seed % 9, 650)
  while visit.activity is not :napping(_) | :eyeing(_, _) { pass(edit visit, 0.5) }
  for x in [170.0, 650.0] { expect is_lifted_out(copy visit, x) }
}

// A roomy box whose two lips have any length and slope, so that its mouth can be far to one side.
fn lipped_pot(seed: Int, left: Int, right: Int) -> Vessel {
  var dice = random.new(seed)
  mouth = 80 + 20 * dice.below(5)
  lip_end = F64(left + 20 + 20 * dice.below((right - left - mouth) / 20 - 1))
  (near, far) = (F64(450 - 20 * dice.below(6)), F64(450 - 20 * dice.below(6)))
  by_keys([
    xy(lip_end, near - F64(20 * dice.below(3))),
    xy(F64(left), near),
    xy(F64(left), 550),
    xy(F64(right), 550),
    xy(F64(right), far),
    xy(lip_end + F64(mouth), far - F64(20 * dice.below(3))),
  ])
}

// Part of an oval, whose two sides curve in by different amounts.
fn hooded_bowl(seed: Int) -> Vessel {
  var dice = random.new(seed)
  (half_width, half_height) = (220.0 + 80.0 * dice.float(), 90.0 + 40.0 * dice.float())
  (from, to) = (-0.5 - 0.6 * dice.float(), pi + 0.3 + 0.8 * dice.float())
  oval = List.filled_by(37, i => heading(from + (to - from) * F64(i) / 36.0))
  by_keys(oval.map(point => xy(650.0 - half_width * point.x, half_height * point.y)))
}

// If she turns the first pot down, one slide takes her where she said, with time to spare.
fn expect_to_get_away(pots: [Vessel], dinners: Dinners) {
  var visit = pour_at(pots, dinners, pots[0].entrance().x)
  while visit.activity is not :napping(_) | :leaving(_) {
    // A pour can land on a lip, and miss.
    if visit.activity is :lounging and visit.seconds > 3.0 { return }
    pass(edit visit, 0.1)
  }

  while visit.activity is :leaving(_) {
    pass(edit visit, 0.1)
    expect visit.seconds < 13.0
  }

  if visit.tried.is_empty() { return }
  pass(edit visit, 2.0)
  expect visit.tried == [0] and visit.activity.vessel() == visit.last_goal
  expect visit.cat.points_in(pots[0]) == 0
  if visit.last_goal is none { expect visit.cat.is_on_floor() }
}

test "one slide takes a cat from any roomy pot with two lips to the floor" {
  set_time_limit(240s)
  seed = each(0..200)
  expect_to_get_away([lipped_pot(seed, 600 - 20 * (seed % 13), 980)], seed % 9)
}

test "one slide takes a cat from any hooded bowl to the floor" {
  set_time_limit(240s)
  seed = each(0..50)
  expect_to_get_away([hooded_bowl(seed)], 8 - seed % 6)
}

test "one slide takes a cat from any roomy pot with two lips to the jar beside it" {
  set_time_limit(240s)
  seed = each(0..100)
  jar = by_keys(cup(F64(325 + 15 * (seed % 7)), 110, F64(160 + 20 * (seed % 5))))
  expect_to_get_away([lipped_pot(seed, 560, 980), jar], seed % 9)
}
