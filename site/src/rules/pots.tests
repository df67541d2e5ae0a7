import ./geometry { xy }
import ./samples { Sample, pinned, pot }

test "a pot is the same wherever it stands, whatever its color and whichever end it's drawn from" {
  sample = each(Sample.all)
  first = pot(sample, shift: -300)
  second = pinned(samples.corners(sample).reversed(), shift: each(-300, 0, 101), beside: [first])
  expect second.color != first.color and second.line != first.line
  for other in Sample.all { expect second.is_twin_of(pot(other)) == (other == sample) }
}

test "a corner that's pinned along a straight side doesn't make a new pot" {
  pins = [
    xy(560, 460), xy(560, 500), xy(560, 540), xy(600, 540), xy(680, 540), xy(720, 540),
    xy(720, 460),
  ]
  expect pinned(pins).is_twin_of(pot(:tray))

  // A pot that was saved some time ago can still have such corners.
  expect Pot { color: :teal, line: pins.map(pin => pin + xy(0, 10)) }.is_twin_of(pot(:tray))
}

test "the least change of shape or size makes a new pot, though its measures are the same" {
  pins: List<Point> = each(
    [xy(560, 460), xy(560, 540), xy(721, 540), xy(721, 460)],
    [xy(560, 461), xy(560, 540), xy(720, 540), xy(720, 460)],
    [xy(560, 460), xy(561, 500), xy(560, 540), xy(720, 540), xy(720, 460)],
  )
  expect not pinned(pins).is_twin_of(pot(:tray))
}

test "a twin doesn't share a pot's first nap" {
  jar = pot(:jar)
  var pots: List<Pot> = [jar, pot(:jar, shift: 220, beside: [jar])]
  note_first_nap(edit pots, jar)
  expect pots.map(drawn => drawn.has_had_first_nap) == [true, false]
}
