import ./pieces { Pot }
import ./samples { Sample, pinned, pot }

fn figures(drawn: Pot) -> (Int, Int, Int) {
  size = Measures.of(drawn.vessel())
  (size.width, size.height, size.mouth)
}

expect Sample.all.map(sample => figures(pot(sample))) == [
  (32, 16, 32), (40, 16, 24), (48, 16, 32), (24, 44, 24), (16, 48, 16), (40, 40, 40), (40, 32, 16),
  (32, 40, 16),
]

test "figures are rounded to the nearest centimeter" {
  expect figures(pinned([(500, 400), (500, 492), (612, 492), (612, 400)])) == (22, 18, 22)
  expect figures(pinned([(500, 400), (500, 493), (613, 493), (613, 400)])) == (23, 19, 23)
}

test "a slanting mouth is measured sideways, and the height is that of the higher rim" {
  pins = [(500, 300), (500, 500), (600, 500), (600, 420)]
  expect figures(pinned(if each(true, false) { pins } else { pins.reversed() })) == (20, 40, 20)
}
