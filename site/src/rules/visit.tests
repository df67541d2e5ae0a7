import random
import ./dishes { Dish, Place }
import ./geometry { area, bounds }
import ./handling { arrive, carry, lumpy_pot, pass, pour, pour_at, settle, vase }
import ./narration
import ./placing
import ./pots { Pot }

// Each thing that the page says in the time to come, in order.
fn told_over(edit visit: Visit, place: Place, seconds: Int) -> List<Text> {
  names = place.dishes().map(dish => "{dish.label}")
  var told = List<Text>()
  for _ in 0..seconds * 180 {
    visit.step()
    words = narration.describe(visit, names)
    if told.last() != words { told.push(words) }
  }

  told
}

test "the cat naps in every dish, at some size" {
  set_time_limit(120s)
  for dish in Dish.all {
    index = dish.place.dishes().find(dish) else panic("a dish is in its own place")
    var visit = pour(dish.place.vessels(), index, if index == 2 { 7 } else { 0 })
    settle(edit visit)
    expect visit.activity == :napping(index) and visit.tried == []
  }
}

test "a small cat leaves the stockpot for the jam jar, and stays there" {
  var visit = pour(Place.kitchen.vessels(), 2, 0)
  settle(edit visit)
  pass(edit visit, 10.0)
  expect visit.activity == :napping(1) and visit.tried == [2] and visit.seconds >= 10.0
}

test "a large cat leaves the mixing bowl, passes over the jam jar and naps in the stockpot" {
  var visit = pour(Place.kitchen.vessels(), 0, 8)
  settle(edit visit)
  expect visit.activity == :napping(2) and visit.tried == [0]
}

test "with nowhere snugger, the cat slides back to the floor" {
  var visit = pour([Dish.jam_jar.vessel()], 0, 8)
  settle(edit visit)
  expect visit.activity == :lounging and visit.tried == [0]
  expect bounds(visit.cat.outline()).right < Dish.jam_jar.vessel().bounds().left
  expect narration.describe(visit, ["jar"]) == "Custard saw nowhere snugger, so the floor will do."
}

test "a cat that's dragged straight at a bowl goes over the rim and into it" {
  var visit = arrive(Place.kitchen.vessels(), 0)
  carry(edit visit, xy(420, 500), 3.0)
  visit.let_go()
  settle(edit visit)
  expect visit.activity == :napping(0)
}

test "a cat that's caught on its way out forgets where it was going" {
  var visit = pour(Place.kitchen.vessels(), 2, 0)
  while visit.activity is not :leaving(_) { pass(edit visit, 0.5) }
  carry(edit visit, xy(420, 100), 4.0)
  visit.let_go()
  settle(edit visit)
  expect visit.activity == :napping(0) and visit.tried == []
}

// The body's own check only keeps the outline off the middle of a wall. This asks for more.
test "rough handling never jams the cat, changes its area or presses it into a wall's thickness" {
  set_time_limit(120s)
  for seed in 0..8 {
    var dice = random.new(seed)
    var visit = arrive(Place.all[seed % 4].vessels(), seed)
    for _ in 0..40 {
      if dice.below(4) == 0 {
        visit.let_go()
      } else {
        carry(edit visit, xy(dice.float() * 1200.0 - 100.0, dice.float() * 800.0 - 100.0), 0.0)
      }

      pass(edit visit, dice.float())
      outline = visit.cat.outline()
      expect area(outline).is_near(12_000.0 + 1_500.0 * F64(seed), 12.0)
      expect visit.cat.flesh.body.walls.all(
        wall => outline.all(point => not wall.is_within(point, 5.0))
      )
    }
  }
}

// A move that the body refuses is safe, but a cat whose moves were all refused would be frozen.
test "the cat is never jammed by pots that come and go while it's carried and fed" {
  set_time_limit(120s)
  seed = each(0..6)
  var dice = random.new(seed), pots = List<Pot>()
  var visit = arrive([], 4)
  for _ in 0..30 {
    match dice.below(5) {
      0 => visit.let_go()
      1 => {
        served = Dinners.of(dice.below(9)) else panic("that's in range")
        for _ in 0..8 { visit.digest(served) }
        expect visit.cat.dinners() == served
      }
      2 => {
        if pots.size == 2 { pots.remove(0) }
        _ = pots.push(placing.new_pot(:pinned(lumpy_pot(dice.below(18)).line), pots)) catch _ {
          continue
        }

        vessels = pots.map(pot => pot.vessel())
        visit = visit.refurnished(copy vessels) else arrive(vessels, visit.cat.dinners())
      }
      else => carry(edit visit, xy(300.0 + dice.float() * 700.0, dice.float() * 600.0), 0.0)
    }

    pass(edit visit, 2.0 * dice.float())
  }
}

test "a pot that's drawn clear of the cat leaves it where it is, and one that's in its way is noticed" {
  visit = arrive([], 0)
  clear = visit.refurnished([Dish.jam_jar.vessel()]) else panic("the jar is well clear")
  expect clear.cat.outline() == visit.cat.outline() and clear.vessels.size == 1
  expect visit.refurnished([Vessel.turned(room.rug, [xy(20, 10), xy(20, 30)])]) is none
}

test "every dinner goes down at once, and comes off again, even in a narrow neck" {
  var visit = pour([each(Dish.flask, Dish.hourglass, Dish.blue_vase).vessel()], 0, 0)
  settle(edit visit)
  for served in [1, 2, 3, 4, 5, 6, 7, 8, 7, 6, 5, 4, 3, 2, 1, 0] {
    visit.digest(served)
    expect area(visit.cat.outline()).is_near(12_000.0 + 1_500.0 * F64(served), 12.0)
    pass(edit visit, 0.2)
  }
}

test "a sleeping cat that outgrows its jar wakes up and moves" {
  var visit = pour(Place.kitchen.vessels(), 1, 0)
  settle(edit visit)
  for _ in 0..6 { visit.digest(6) }
  settle(edit visit)
  expect visit.cat.dinners() == 6 and visit.activity == :napping(2)
}

test "a move is told in order, with no word of giving up on the way" {
  var visit = pour(Place.kitchen.vessels(), 2, 0)
  expect told_over(edit visit, :kitchen, 14)[1..] == [
    "Custard is oozing into the stockpot…",
    "The stockpot is too roomy. Custard is off to the jam jar.",
    "Custard is oozing into the jam jar…",
    "The cat fits! Custard is asleep in the jam jar.",
  ]
}

test "a clean pour into a dish that plainly fits ends in a nap within 5 seconds" {
  var visit = pour_at(Place.kitchen.vessels(), 0, 420)
  pass(edit visit, 5.0)
  expect visit.activity == :napping(0)
}

test "the largest cat calls the jam jar too small, and naps in the stockpot" {
  var visit = pour_at(Place.kitchen.vessels(), 8, 610)
  expect told_over(edit visit, :kitchen, 20)[1..] == [
    "Custard is oozing into the jam jar…",
    "The jam jar is too small. Custard is off to the stockpot.",
    "Custard is oozing into the stockpot…",
    "The cat fits! Custard is asleep in the stockpot.",
  ]
}

test "a cat that's stuck above a vase's neck doesn't call the vase too roomy" {
  var visit = pour_at([vase(650, 30)], 0, 650)
  while visit.activity is not :eyeing(_, _) { pass(edit visit, 0.5) }
  expect narration.describe(visit, ["vase"])
    == "The vase is too hard to get into. Custard is off to the floor."
}

test "a cat that hangs on a rim before it slips in naps there, with no complaint" {
  (dish, x, least) = each((Dish.poster_tube, 520.0, 75), (Dish.flask, 957.0, 73))
  var visit = pour_at(dish.place.vessels(), 0, x)
  expect told_over(edit visit, dish.place, 20)[1..] == [
    "Custard is oozing into the {dish.label}…",
    "The cat fits! Custard is asleep in the {dish.label}.",
  ]
  expect visit.support >= least
}

test "a cat that has enough support when it would set off stays, and the gauge follows it" {
  var visit = pour_at(Place.new_flat.vessels(), 0, 520)
  pass(edit visit, 5.5)
  expect visit.support < 40
  visit.start(:eyeing(1, 0))
  pass(edit visit, 1.4)
  expect visit.activity == :eyeing(1, 0) and visit.support > 70
  pass(edit visit, 1.0)
  expect visit.activity == :napping(1) and visit.tried == []
}

test "a cat that takes many seconds to creep over a rim is given the time" {
  var visit = pour_at(Place.sunroom.vessels(), 3, 299)
  pass(edit visit, 6.0)
  expect visit.support < 50
  settle(edit visit)
  expect visit.activity == :napping(0) and visit.tried == []
}

test "a cat that slips off the outside of a dish has missed it" {
  (dish, dinners, x) = each((Dish.fishbowl, 6, 329.0), (Dish.mixing_bowl, 0, 309.0))
  var visit = pour_at(dish.place.vessels(), dinners, x)
  expect told_over(edit visit, dish.place, 20)[1..] == [
    "Custard is oozing into the {dish.label}…",
    "Custard lies wherever she lands. Drag her into something.",
  ]
  expect visit.support == 0 and visit.tried == [] and visit.seconds > 18.0
  puddle = bounds(visit.cat.outline())
  expect puddle.bottom.is_near(552.0, 0.1) and puddle.center().x < dish.vessel().bounds().left
}

test "a cat that misses the dish that it was sliding to doesn't say that it saw nowhere snugger" {
  var visit = pour(Place.kitchen.vessels(), 2, 0)
  while visit.activity is not :leaving(_) { visit.step() }
  astray = route.find(visit.cat.scruff(), xy(200, 520), visit.cat.flesh.body.walls)
  if edit visit.activity is :leaving(slide) { slide.path = astray else panic("there's a way") }
  expect told_over(edit visit, :kitchen, 15) == [
    "The stockpot is too roomy. Custard is off to the jam jar.",
    "Custard lies wherever she lands. Drag her into something.",
  ]
  expect visit.support == 0 and visit.tried == [2]
}

test "a cat that runs out of time and falls back gives up on that dish, and tries another" {
  var visit = pour(Place.kitchen.vessels(), 2, 0)
  while visit.activity is not :leaving(_) { visit.step() }
  visit.seconds = longest_slide
  settle(edit visit)
  expect visit.activity == :napping(0) and visit.tried == [2, 1, 2]
}

test "a cat that comes to rest against the outside of one dish may go on to try the one below" {
  var visit = pour_at(Place.new_flat.vessels(), 1, 518)
  expect not told_over(edit visit, :new_flat, 25).any(words => words.contains("too"))
  expect visit.activity == :napping(0) and visit.tried == []
}

test "a nap in a dish that's close to the mark isn't taken back" {
  var visit = pour_at(Place.kitchen.vessels(), 3, 845)
  while visit.activity is not :napping(_) { visit.step() }
  told = told_over(edit visit, :kitchen, 30)
  expect told.size == 1 and told[0].starts_with("The cat fits!")
}

test "a cat that sinks further in as it turns round doesn't complain and then nap" {
  (dish, dinners, x) = each((Dish.jam_jar, 2, 624.0), (Dish.flask, 8, 937.0))
  var visit = pour_at(dish.place.vessels(), dinners, x)
  expect told_over(edit visit, dish.place, 20)[1..] == [
    "Custard is oozing into the {dish.label}…",
    "The cat fits! Custard is asleep in the {dish.label}.",
  ]
}

test "a slide from another vessel is remembered through a dinner or a change of vessels" {
  set_time_limit(120s)
  var visit = pour(Place.kitchen.vessels(), 2, 0)
  pass(edit visit, 2.0)
  expect visit.activity.vessel() == 2 and not visit.has_slid_in()
  settle(edit visit)
  expect visit.activity == :napping(1) and visit.has_slid_in()
  visit.digest(1)
  settle(edit visit)
  expect visit.activity == :napping(1) and visit.tried == [] and visit.has_slid_in()
  visit = visit.refurnished([Dish.jam_jar.vessel()]) else panic("nothing new is in the way")
  settle(edit visit)
  expect visit.activity == :napping(0) and visit.has_slid_in()

  // Even a touch that doesn't lift the cat out ends it.
  visit.pick_up(visit.cat.scruff())
  visit.let_go()
  settle(edit visit)
  expect visit.activity == :napping(0) and not visit.has_slid_in()
}

test "a cat that falls back into the vessel that it left hasn't slid there from another" {
  set_time_limit(120s)
  stockpot = Dish.stockpot.vessel()
  var visit = pour([stockpot], 0, 0)
  while visit.activity is not :leaving(_) { visit.step() }

  // A change of vessels cuts the slide short.
  visit = visit.refurnished([Dish.mixing_bowl.vessel(), stockpot]) else panic("it's far off")
  pass(edit visit, 1.0)
  expect visit.activity.vessel() == 1 and visit.slid_from == [stockpot] and not visit.has_slid_in()
}
