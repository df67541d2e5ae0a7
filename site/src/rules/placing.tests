import ./handling { lumpy_pot }
import ./samples { Sample, by_keys, cup, pinned, pot }

test "a cup moves off the rug, or aside for a neighbor" {
  expect by_keys(cup(50, 120, 90)).bounds().left == 320.0
  neighbor = pinned(cup(500, 120, 90))
  expect pinned(cup(560, 120, 90), beside: [neighbor]).vessel().bounds().left == 652.0
}

expect by_keys(cup(100, 800, 90)) fails Problem.no_room

test "a pot comes home as it was, but without its first nap" {
  seed = each(0..20)
  held = Pot { color: :gold, line: lumpy_pot(seed).line, has_had_first_nap: true }
  var pots = List<Pot>()
  for _ in 0..2 { bring_home(edit pots, held) }
  expect pots == [Pot { color: :gold, line: held.line }]
}

test "a pot that comes home lands, or is refused, just as if it were drawn again" (
  cups: List<(u8, u8)>,
  sample: Sample,
) {
  var pots = List<Pot>()
  for (across, width) in cups {
    corners = cup(F64(across) * 4.0, 64.0 + F64(width / 2), 70)
    pots.push(new_pot(:pinned(corners), pots) catch _ { continue })
  }

  redrawn = new_pot(:pinned(samples.corners(sample)), pots) catch problem {
    bring_home(edit pots, pot(sample)) catch refusal {
      expect refusal == problem
      return
    }

    panic("it came home where it couldn't be drawn")
  }

  expected = pots + [redrawn]
  bring_home(edit pots, pot(sample))
  expect pots == expected and redrawn.is_twin_of(pot(sample))
}

test "a pot whose twin is in a full room is already home" {
  var pots = List<Pot>()
  for _ in 0..4 { pots.push(pot(:tube, shift: -300, beside: pots)) }
  full = copy pots
  bring_home(edit pots, pot(:tube))
  expect bring_home(edit pots, pot(:jar)) fails Problem.too_many
  expect pots == full
}

test "in a full room, even a poor drawing is refused as one too many" {
  var pots = List<Pot>()
  for _ in 0..4 { pots.push(pot(:tube, shift: -300, beside: pots)) }
  saucer = cup(500, 120, 20)
  expect new_pot(each(Drawing.pinned(saucer), Drawing.swept(saucer)), pots) fails Problem.too_many
}
