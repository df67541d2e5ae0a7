import ./samples { Sample, pinned, pot }

test "a pot is the same wherever it stands, whatever its color and whichever end it's drawn from" {
  sample = each(Sample.all)
  first = pot(sample, shift: -300)
  second = pinned(samples.corners(sample).reversed(), shift: each(-300, 0, 101), beside: [first])
  expect second.color != first.color and second.line != first.line
  for other in Sample.all { expect second.is_same_as(pot(other)) == (other == sample) }
}

test "a corner that's pinned along a straight side doesn't make a new pot" {
  pins = [(560, 460), (560, 500), (560, 540), (600, 540), (680, 540), (720, 540), (720, 460)]
  expect pinned(pins).line.size == 7 and pinned(pins).is_same_as(pot(:tray))
}

test "the least change of shape or size makes a new pot, though its measures are the same" {
  pins: List<(Int, Int)> = each(
    [(560, 460), (560, 540), (721, 540), (721, 460)],
    [(560, 461), (560, 540), (720, 540), (720, 460)],
    [(560, 460), (561, 500), (560, 540), (720, 540), (720, 460)],
  )
  expect not pinned(pins).is_same_as(pot(:tray))
}

test "a twin doesn't share a pot's first nap" {
  jar = pot(:jar)
  var pots: List<Pot> = [jar, pot(:jar, shift: 220, beside: [jar])]
  note_first_nap(edit pots, jar)
  expect pots.map(drawn => drawn.has_had_first_nap) == [true, false]
}
