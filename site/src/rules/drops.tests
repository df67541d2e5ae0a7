// Drops the cat where people do, which is seldom dead center, and watches every step that follows.
import random
import ./body { Dinners, size_after }
import ./dishes { Dish, Place }
import ./geometry { bounds, xy }
import ./handling { carry, lumpy_pot, pass, pour_at, settle, vase }
import ./narration
import ./samples { by_keys, cup }
import ./support
import ./vessel { Vessel }
import ./visit { Visit }

test "a cat that's dropped beside the rim of a dish judges it fairly" {
  set_time_limit(120s)
  dish = each(Dish.all)
  for dinners in 0..=8 {
    x = beside_rim(dish.vessel(), seed: 9 * Int(dish) + dinners)
    watch(pour_at(dish.place.vessels(), dinners, x))
  }
}

test "a cat that's dropped beside the rim of a drawn pot judges it fairly" {
  set_time_limit(120s)
  seed = each(0..18)
  pot = lumpy_pot(seed)
  watch(pour_at([pot], seed % 9, beside_rim(pot, seed)))
}

test "a cat that's dropped on a vase judges it fairly, whatever its neck" {
  set_time_limit(120s)
  neck = each(20.0, 34.0, 48.0, 62.0)
  for dinners in [0, 3] { watch(pour_at([vase(650, neck)], dinners, 660)) }
}

// She's about 60 wide as she falls, and there's open floor to the left of each first dish.
test "a cat that only grazes a rim either slips in or misses" {
  set_time_limit(120s)
  dish = each(Dish.mixing_bowl, Dish.shoebox, Dish.flowerpot, Dish.fishbowl)
  for dinners in 0..=8 {
    x = dish.vessel().mouth().from.x - F64(28 + 2 * (dinners % 3))
    watch(pour_at(dish.place.vessels(), dinners, x))
  }
}

test "a cat gives one answer about every dish that's near the mark at its size" {
  set_time_limit(120s)
  dish = each(Dish.all)
  for dinners in 0..=8 {
    if support.expected(F64(size_after(dinners)), dish.vessel()) is 54..=57 {
      watch(pour_at([dish.vessel()], dinners, dish.center))
    }
  }
}

test "a large cat gives one answer about a tall, narrow pot that it slowly topples over" {
  set_time_limit(120s)
  dinners: Dinners = each(5, 6, 7)
  for width in [72.0, 76.0, 80.0] {
    watch(pour_at([by_keys(cup(495, width, 204))], dinners, 514))
  }
}

test "a clean pour into any dish that plainly fits ends in a nap within 5 seconds" {
  dish = each(Dish.all)
  dinners: Dinners = each(0, 4, 8)
  if support.expected(F64(size_after(dinners)), dish.vessel()) < 59 { return }
  var visit = pour_at([dish.vessel()], dinners, dish.center)
  pass(edit visit, 5.0)
  expect visit.activity == :napping(0)
}

test "a cat that lies across two pots isn't passed back and forth between them" {
  pots = [cup(330, 132, 51), cup(494, 130, 184), cup(656, 86, 59), cup(774, 74, 85)].map(by_keys)
  watch(pour_at(pots, 6, each(781.0, 783.0, 785.0)))
}

// The middle of a shallow funnel is too near its walls for the grid to have a route there.
test "a cat that finds no route to the snugger pot still gets to it" {
  set_time_limit(120s)
  funnel = by_keys([
    xy(738, 432), xy(776, 455), xy(726, 494), xy(719, 511), xy(749, 550), xy(845, 550),
    xy(875, 513), xy(862, 485), xy(819, 459), xy(842, 440),
  ])
  var visit = pour_at([by_keys(cup(400, 240, 110)), funnel], 1, 520)
  expect next_vessel(edit visit) == 1
}

test "a cat gets into a jar that has a wide, flat rim on one side" {
  set_time_limit(120s)
  jar = by_keys([xy(692, 350), xy(692, 550), xy(792, 550), xy(792, 350), xy(932, 350)])
  var visit = pour_at([by_keys(cup(320, 300, 110)), jar], 2, 470)
  expect next_vessel(edit visit) == 1
}

test "a cat whose head is already in the snugger pot goes on into it" {
  set_time_limit(120s)
  pots = [
    by_keys([
      xy(607, 450), xy(614, 477), xy(608, 516), xy(616, 550), xy(698, 544), xy(687, 512),
      xy(702, 481), xy(701, 449),
    ]),
    by_keys([
      xy(503, 431), xy(501, 470), xy(501, 502), xy(503, 550), xy(575, 539), xy(574, 502),
      xy(574, 472), xy(573, 431),
    ]),
  ]
  var visit = pour_at(pots, 3, 554)
  expect next_vessel(edit visit) == 0
}

test "a cat that's split evenly between two pots as its path ends goes on" {
  set_time_limit(120s)
  var visit = pour_at([by_keys(cup(552, 95, 119)), by_keys(cup(679, 114, 110))], 4, 643)
  expect next_vessel(edit visit) == 1
}

test "a cat that's poured between two close pots gets to the place that it sets off for" {
  set_time_limit(120s)
  (width, height) = each((70.0, 110.0), (78.0, 110.0), (78.0, 150.0))
  dinners: Dinners = each(3, 5, 7)
  for (beside, x) in [(468.0, 620.0), (632.0 + width, 616.0 + width / 2.0)] {
    var visit = pour_at(
      [by_keys(cup(600, width, height)), by_keys(cup(beside, 100, height - 20.0))],
      dinners,
      x,
    )
    arrived = next_vessel(edit visit)
    if not visit.tried.is_empty() { expect arrived == visit.last_goal }
  }
}

test "a cat makes for a jar that fits, and not for a vase whose neck it can't get through" {
  set_time_limit(120s)
  var visit =
    pour_at([by_keys(cup(320, 240, 110)), by_keys(cup(600, 140, 100)), vase(880, 30)], 0, 440)
  settle(edit visit)
  expect visit.activity == :napping(1) and visit.tried == [0]
}

// Where the cat finds itself after its first slide.
fn next_vessel(edit visit: Visit) -> Int? {
  while visit.activity is not :leaving(_) | :napping(_) { visit.step() }
  while visit.activity is :leaving(_) { visit.step() }
  pass(edit visit, 1.0)
  visit.activity.vessel()
}

// She lies still on 55.4%, and a creep that's too slow to notice would lift a third of one edge off
// the wall, which is worth half a point.
test "a nap on just 55% in a rounded pot isn't taken back" {
  set_time_limit(120s)
  bowl = by_keys([
    xy(573, 449), xy(574, 467), xy(575, 484), xy(579, 502), xy(584, 516), xy(592, 529),
    xy(603, 539), xy(617, 546), xy(632, 549), xy(650, 550), xy(668, 549), xy(683, 546),
    xy(697, 539), xy(708, 529), xy(716, 516), xy(721, 502), xy(725, 484), xy(726, 467),
    xy(727, 449),
  ])
  var visit = pour_at([bowl], 4, 650)
  settle(edit visit)
  expect visit.activity == :napping(0) and visit.support == 55
  watch(visit)
}

test "a nap isn't taken back as she topples in the poster tube" {
  set_time_limit(120s)
  var visit = pour_at(Place.new_flat.vessels(), 8, 590)
  pass(edit visit, 4.0)
  carry(edit visit, xy(492, 263), 1.9)
  visit.let_go()
  settle(edit visit)
  expect visit.activity == :napping(1)
  watch(visit)
}

fn beside_rim(vessel: Vessel, seed: Int) -> F64 {
  var dice = random.new(seed)
  gap = 15.0 + dice.float() * 25.0
  if dice.below(2) == 0 { vessel.mouth().from.x - gap } else { vessel.mouth().to.x + gap }
}

// Follows the cat from vessel to vessel, until it has been asleep or on the floor for a while.
fn watch(take visit: Visit) {
  var steps_undecided = 0
  for _ in 0..90 * 180 {
    before = copy visit.activity
    visit.step()
    match (before, visit.activity) {
      (:eyeing(_, _), :eyeing(_, _)) | (:leaving(_), :leaving(_)) => {}
      (_, :eyeing(index, _)) => check_complaint(visit, visit.vessels[index])
      (_, :leaving(slide)) => {
        expect support.measured(visit.cat.outline(), visit.vessels[slide.from]) < 55
      }
      else => {}
    }

    // A slide doesn't leave the cat where it was.
    if before is :leaving(slide) { expect visit.activity.vessel() != slide.from }

    // An answer that has been given isn't taken back.
    if before is :napping(_) { expect visit.activity == before }
    if before is :eyeing(_, _) { expect visit.activity is :eyeing(_, _) | :leaving(_) }

    // A cat that's on the floor, with nothing in a vessel, isn't said to be in it.
    if visit.activity.vessel() is some(index) and bounds(visit.cat.outline()).bottom > 551.9 {
      expect visit.cat.outline().any(point => visit.vessels[index].holds(point))
    }

    steps_undecided = if visit.activity is :lounging | :napping(_) | :leaving(_) {
      0
    } else {
      steps_undecided + 1
    }

    expect steps_undecided < 19 * 180  // Her fall takes up to a second more.
    long_enough = if visit.support is 55..=57 { 30.0 } else { 4.0 }
    if visit.activity is :lounging | :napping(_) and visit.seconds > long_enough { return }
  }

  panic("the cat was still restless after a minute and a half")
}

fn check_complaint(visit: Visit, vessel: Vessel) {
  // A vessel is only too roomy for a cat that has got down to its bottom, and is mostly in it.
  if narration.describe(visit, visit.vessels.map(_ => "pot")).contains("roomy") {
    expect bounds(visit.cat.outline()).bottom > 535.0 and visit.cat.points_in(vessel) >= 32
  }

  // A cat that had finished sinking would gain next to nothing by lying there longer.
  var patient = copy visit.cat
  for _ in 0..2 * 180 { patient.rest(vessel) }
  expect support.measured(patient.outline(), vessel) <= visit.support + 2
}
