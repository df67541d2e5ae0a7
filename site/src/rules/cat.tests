import ./geometry { bounds, distance }
import ./room
import ./samples { by_keys, cup }

fn poured(vessel: Vessel?, dinners: Dinners) -> Cat {
  walls = if vessel is some(bed) { room.walls([bed]) } else { room.walls([]) }
  var cat = Cat.at(xy(500, 200), dinners, walls) else panic("the air is clear")
  for _ in 0..900 {
    cat.rest(vessel)
    expect cat.flesh.speed() > 0.0  // It would be exactly 0 if the body had refused the move.
  }

  cat
}

test "a cat that's dropped on the floor spreads out and comes to rest" {
  cat = poured(none, 0)
  puddle = bounds(cat.outline())
  expect puddle.bottom.is_near(552.0, 0.1)
  expect puddle.width() > 2.0 * puddle.height()
  expect cat.flesh.speed() < 2.0
}

test "a large cat in a small box oozes into the corners and bulges over the rim" {
  box = by_keys(cup(420, 160, 80))
  outline = copy poured(box, 7).outline()
  for corner in box.line[1..3] { expect outline.any(point => distance(point, corner) < 20.0) }
  expect bounds(outline).top < box.bounds().top - 30.0
  expect bounds(outline).left < 420.0 and bounds(outline).right > 580.0
}

test "a lifted cat stretches a long way before its haunches leave the floor" {
  var cat = poured(none, 0)
  lying_length = bounds(cat.outline()).width()
  var hold = cat.hold_at(xy(500, 510))
  hold.hand = xy(500, 170)
  for _ in 0..200 { cat.dangle(edit hold, []) }
  expect bounds(cat.outline()).bottom > 545.0
  expect bounds(cat.outline()).height() > 2.0 * lying_length

  for _ in 0..500 { cat.dangle(edit hold, []) }
  expect bounds(cat.outline()).bottom < 470.0
  expect distance(cat.scruff(), hold.hand) < 20.0
}
