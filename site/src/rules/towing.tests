import random
import ./body { Dinners }
import ./geometry { bounds, shifted, xy }
import ./handling { carry, lumpy_pot, pass, pour_at, settle }
import ./moving
import ./placing { new_pot }
import ./pots { Pot }
import ./samples { Sample }
import ./vessel { Vessel }

fn standing(sample: Sample, shift: Int = 0) -> Vessel { samples.pot(sample, shift: shift).vessel() }

fn asleep(vessels: [Vessel], x: F64) -> Visit {
  var visit = pour_at(vessels, 0, x)
  settle(edit visit)
  expect visit.activity is :napping(_)
  visit
}

test "a sleeping cat rides along in its pot, and is no more or less snug" {
  var visit = asleep([standing(:jar)], 640)
  before = copy visit
  distance = each(1, 203, -260)
  expect tow(edit visit, 0, distance) == distance
    and visit.vessels == [standing(:jar, shift: distance)]
  for i, point in shifted(before.cat.outline(), F64(distance)) {
    expect geometry.distance(point, visit.cat.outline()[i]) < 1e-9
  }

  expect visit.activity == :napping(0) and visit.seconds == before.seconds
  expect visit.support == before.support
  pass(edit visit, 1.0)
}

test "a cat that's asleep in one pot stays just as it is while another moves" {
  var visit = asleep([standing(:tray, shift: -200), standing(:jar, shift: 220)], 860)
  before = copy visit
  expect tow(edit visit, 0, 248) == 248
  expect visit.cat.outline() == before.cat.outline() and visit.activity == :napping(1)
}

test "a cat that's still oozing in rides along, and then naps" {
  var visit = pour_at([standing(:jar)], 0, 640)
  pass(edit visit, 1.5)
  expect visit.activity == :settling(0) and tow(edit visit, 0, -200) == -200
  settle(edit visit)
  expect visit.activity == :napping(0) and visit.support >= 70
}

test "a pot pushes a cat along the floor, and stops before it would squash it" {
  var visit = pour_at([standing(:tube, shift: -280), standing(:tray, shift: 260)], 0, 640)
  settle(edit visit)
  width = bounds(visit.cat.outline()).width()

  // Alone, the tray would get to the tube's side, 388 away.
  var towed = 0
  for _ in 0..30 {
    towed += tow(edit visit, 1, -388 - towed)
    pass(edit visit, 0.05)
  }

  puddle = bounds(visit.cat.outline())
  expect visit.activity is :lounging and puddle.width().is_near(width, 5.0)
  expect puddle.left.is_near(408.0, 2.0) and puddle.right.is_near(F64(812 + towed), 2.0)
  expect tow(edit visit, 1, -towed) == -towed
}

test "a cat that hangs far over its pot's rim stops it short of the wall, and sleeps on" {
  set_time_limit(120s)
  var visit = asleep([standing(:tube)], 640)
  for _ in 0..8 { visit.digest(8) }
  settle(edit visit)
  pass(edit visit, 3.0)
  expect bounds(visit.cat.outline()).right > 696.0 and tow(edit visit, 0, 300) < 300
  expect bounds(visit.cat.outline()).right.is_near(992.0, 0.5)
  pass(edit visit, 1.0)
  expect visit.activity == :napping(0)
}

test "a cat gets to the pot that it set off for, though that or its own is dragged meanwhile" {
  set_time_limit(120s)
  var visit = pour_at([standing(:pan, shift: -200), standing(:jar, shift: 280)], 0, 440)
  while visit.activity is not :leaving(_) { visit.step() }
  pass(edit visit, each(0.1, 2.0))
  (index, step) = each((0, 20), (1, -20))
  for _ in 0..10 {
    _ = tow(edit visit, index, step)
    pass(edit visit, 0.1)
  }

  settle(edit visit)
  expect visit.activity == :napping(1) and visit.tried == [0] and visit.has_slid_in()
}

test "moving the pot that a cat fell back into doesn't make it another pot" {
  var visit = pour_at([standing(:pan)], 0, 640)
  while visit.activity is not :leaving(_) { visit.step() }
  visit = visit.refurnished([standing(:pan)]) else panic("nothing new is in the way")
  pass(edit visit, 1.0)
  expect tow(edit visit, 0, 100) == 100
  expect visit.activity.vessel() == 0 and not visit.has_slid_in()
}

test "a cat's slide still counts when its pot passes the place of a twin that it left" {
  var visit = pour_at([standing(:pan, shift: -200)], 0, 440)
  while visit.activity is not :leaving(_) { visit.step() }
  twin = standing(:pan, shift: -198)
  visit = visit.refurnished([twin]) else panic("it's within the cat's clearance")
  pass(edit visit, 1.0)
  for _ in 0..2 { expect tow(edit visit, 0, -2) == -2 and visit.has_slid_in() }
}

// `pass` fails if the cat is ever jammed.
test "pots that are flung about never jam the cat, press it into a wall or trap it" {
  set_time_limit(120s)
  seed = each(0..8)
  var dice = random.new(seed), pots = List<Pot>()
  for line in [lumpy_pot(seed).line, standing(Sample.all[seed]).line, standing(:tube).line] {
    corners = shifted(line, F64(dice.below(700) - 350))
    pots.push(new_pot(:pinned(corners), pots) catch _ { continue })
  }

  dinners = Dinners.of(seed) else panic("that's in range")
  var visit = pour_at(pots.map(pot => pot.vessel()), dinners, 330.0 + dice.float() * 650.0)
  for _ in 0..25 {
    index = dice.below(pots.size)
    wanted = moving.room_to_move(pots, index, dice.below(1200) - 600)
    moving.move(edit pots, copy pots[index], tow(edit visit, index, wanted))
    expect visit.vessels == pots.map(pot => pot.vessel())
    expect visit.cat.flesh.body.walls.all(
      wall => visit.cat.outline().all(point => not wall.is_within(point, 5.0))
    )
    pass(edit visit, 0.6 * dice.float())
  }

  carry(edit visit, xy(visit.cat.scruff().x, 60), 8.0)
  expect bounds(visit.cat.outline()).bottom < 450.0
}
