import ./handling { lumpy_pot }
import ./samples { Sample, cup, pot }

test "a pot comes home as it was, but without its first nap" {
  seed = each(0..20)
  held = Pot { color: :gold, line: lumpy_pot(seed).line, has_had_first_nap: true }
  var pots = List<Pot>()
  for _ in 0..2 { bring_home(edit pots, held) }
  expect pots == [Pot { color: :gold, line: held.line }]
}

test "a pot that comes home lands, or is refused, just as if it were drawn again" (
  cups: List<(u8, u8)>,
  sample: Sample,
) {
  var pots = List<Pot>()
  for (across, width) in cups {
    pots.push(new_pot(cup(F64(across) * 4.0, 64.0 + F64(width / 2), 70), pots) catch _ { continue })
  }

  stroke = samples.corners(sample)
  redrawn = new_pot(stroke, pots) catch problem {
    bring_home(edit pots, pot(sample)) catch refusal {
      expect refusal == problem
      return
    }

    panic("it came home where it couldn't be drawn")
  }

  expected = pots + [redrawn]
  bring_home(edit pots, pot(sample))
  expect pots == expected and redrawn.is_twin_of(pot(sample))
}

test "a pot whose twin is in a full room is already home" {
  var pots = List<Pot>()
  for _ in 0..4 { pots.push(pot(:tube, shift: -300, beside: pots)) }
  full = copy pots
  bring_home(edit pots, pot(:tube))
  expect bring_home(edit pots, pot(:jar)) fails Problem.too_many
  expect pots == full
}
