import ./geometry { xy }
import ./pots { Pot }
import ./samples { Sample, from_either_end, pinned, pot }

fn figures(drawn: Pot) -> (Int, Int, Int) {
  size = Measures.of(drawn.vessel())
  (size.width, size.height, size.mouth)
}

expect Sample.all.map(sample => figures(pot(sample))) == [
  (32, 16, 32), (40, 16, 24), (48, 16, 32), (24, 44, 24), (16, 48, 16), (40, 40, 40), (40, 32, 16),
  (32, 40, 16),
]

test "figures are rounded to the nearest centimeter" {
  expect figures(pinned([xy(500, 400), xy(500, 492), xy(612, 492), xy(612, 400)])) == (22, 18, 22)
  expect figures(pinned([xy(500, 400), xy(500, 493), xy(613, 493), xy(613, 400)])) == (23, 19, 23)
}

test "a slanting mouth is measured sideways, and the height is that of the higher rim" {
  pins = [xy(500, 300), xy(500, 500), xy(600, 500), xy(600, 420)]
  expect figures(pinned(from_either_end(pins))) == (20, 40, 20)
}
