import ./geometry { xy }
import ./handling { lumpy_pot }
import ./samples { Sample, pinned, pot }

test "a pot is the same wherever it stands, whatever its color and whichever end it's drawn from" {
  sample = each(Sample.all)
  first = pot(sample, shift: -300)
  second = pinned(samples.corners(sample).reversed(), shift: each(-300, 0, 101), beside: [first])
  expect second.color != first.color and second.line != first.line
  for other in Sample.all { expect second.is_same_as(pot(other)) == (other == sample) }
}

test "a corner that's pinned along a straight side doesn't make a new pot" {
  pins = [(560, 460), (560, 500), (560, 540), (600, 540), (680, 540), (720, 540), (720, 460)]
  expect pinned(pins).line.size == 7 and pinned(pins).is_same_as(pot(:tray))
}

test "the least change of shape or size makes a new pot, though its measures are the same" {
  pins: List<(Int, Int)> = each(
    [(560, 460), (560, 540), (721, 540), (721, 460)],
    [(560, 461), (560, 540), (720, 540), (720, 460)],
    [(560, 460), (561, 500), (560, 540), (720, 540), (720, 460)],
  )
  expect not pinned(pins).is_same_as(pot(:tray))
}

test "a twin doesn't share a pot's first nap" {
  jar = pot(:jar)
  var pots: List<Pot> = [jar, pot(:jar, shift: 220, beside: [jar])]
  note_first_nap(edit pots, jar)
  expect pots.map(drawn => drawn.has_had_first_nap) == [true, false]
}

test "a pot comes home as it was, but without its first nap" {
  seed = each(0..20)
  held = Pot { color: :gold, line: lumpy_pot(seed).line, has_had_first_nap: true }
  var pots = List<Pot>()
  for _ in 0..2 { bring_home(edit pots, held) }
  expect pots == [Pot { color: :gold, line: held.line }]
}

test "a pot that comes home lands, or is refused, just as if it were drawn again" (
  cups: List<(u8, u8)>,
  sample: Sample,
) {
  var pots = List<Pot>()
  for (across, width) in cups {
    (left, right) = (F64(across) * 4.0, F64(across) * 4.0 + 64.0 + F64(width / 2))
    cup = [xy(left, 0), xy(left, 70), xy(right, 70), xy(right, 0)]
    pots.push(Pot.drawn(cup, pots) catch _ { continue })
  }

  stroke = samples.corners(sample).map(((x, y)) => xy(F64(x), F64(y)))
  redrawn = Pot.drawn(stroke, pots) catch problem {
    bring_home(edit pots, pot(sample)) catch refusal {
      expect refusal == problem
      return
    }

    panic("it came home where it couldn't be drawn")
  }

  expected = pots + [redrawn]
  bring_home(edit pots, pot(sample))
  expect pots == expected and redrawn.is_same_as(pot(sample))
}

test "a pot whose twin is in a full room is already home" {
  var pots = List<Pot>()
  for _ in 0..4 { pots.push(pot(:tube, shift: -300, beside: pots)) }
  full = copy pots
  bring_home(edit pots, pot(:tube))
  expect bring_home(edit pots, pot(:jar)) fails Problem.too_many
  expect pots == full
}
