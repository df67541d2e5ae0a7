import ./geometry { bounds, distance }
import ./liquid
import ./room
import ./vessel { Vessel }

fn poured(vessels: [Vessel], dinners: Dinners) -> Flesh {
  var flesh = Flesh.ball(xy(500, 200), dinners, room.walls(vessels)) else panic("the air is clear")
  for _ in 0..900 {
    var forces = liquid.no_forces()
    liquid.add_pressure(edit forces, flesh.body.outline, 1.0)
    liquid.add_skin(edit forces, flesh.body.outline, liquid.melted_skin)
    expect flesh.step(forces)
  }

  flesh
}

test "a cat that's dropped on the floor spreads out and comes to rest" {
  flesh = poured([], 0)
  puddle = bounds(flesh.body.outline)
  expect puddle.bottom.is_near(552.0, 0.1)
  expect puddle.width() > 2.0 * puddle.height()
  expect flesh.speed() < 2.0
}

test "a cat in a box oozes into the corners and bulges over the rim" {
  box = Vessel.turned(500, [xy(80, 0), xy(80, 90)])
  outline = poured([box], 3).body.outline
  for corner in box.line[1..3] { expect outline.any(point => distance(point, corner) < 20.0) }
  expect bounds(outline).top < box.bounds().top - 30.0
}
