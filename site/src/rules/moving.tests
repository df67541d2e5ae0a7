import ./handling { lumpy_pot }
import ./placing { bring_home, new_pot }
import ./samples { Sample, pot }

fn spans(pots: [Pot]) -> List<(F64, F64)> {
  pots.map(drawn => (drawn.vessel().bounds().left, drawn.vessel().bounds().right))
}

test "a pot moves as far as it's asked to, but stops at either end of the floor" {
  (wanted, left) = each(
    (0, 560.0),
    (100, 660.0),
    (-239, 321.0),
    (261, 820.0),
    (Int.max_value(), 820.0),
    (Int.min_value(), 320.0),
  )
  var pots: List<Pot> = [pot(:tray)]
  move(edit pots, pot(:tray), wanted)
  expect spans(pots) == [(left, left + 160.0)]
}

test "a pot stops at the usual gap from another, even with room for it beyond" {
  tube = pot(:tube)
  var pots: List<Pot> = [tube, pot(:jar, shift: -260, beside: [tube])]
  move(edit pots, copy pots[1], 500)
  expect spans(pots) == [(600.0, 680.0), (448.0, 568.0)]
  move(edit pots, tube, -280)
  expect spans(pots) == [(600.0, 680.0), (448.0, 568.0)]
}

test "a pot that's no longer there moves nothing" {
  var pots: List<Pot> = [pot(:tray)]
  move(edit pots, pot(:jar), 20)
  expect pots == [pot(:tray)]
}

test "saved pots that were made to overlap by hand can be drawn apart, but no closer" {
  var pots: List<Pot> = [pot(:tray), Pot { ..pot(:jar), color: :plum }]
  move(edit pots, pot(:tray), 20)
  expect spans(pots)[0] == (560.0, 720.0)
  move(edit pots, pot(:tray), -200)
  expect spans(pots)[0] == (360.0, 520.0)
}

fn is_orderly(places: [(F64, F64)]) -> Bool {
  row = places.sorted_by(place => place.0)
  row.all(place => place.0 >= 320.0 and place.1 <= 980.0)
    and List.filled_by(max(row.size - 1, 0), i => row[i + 1].0 - row[i].1).all(gap => gap >= 32.0)
}

// The plain way to move a pot: a unit at a time, until it would be where no pot may stand.
fn inched(take places: List<(F64, F64)>, index: Int, wanted: Int) -> List<(F64, F64)> {
  step = if wanted < 0 { -1.0 } else { 1.0 }
  for _ in 0..wanted.abs() {
    var next = copy places
    next[index] = (next[index].0 + step, next[index].1 + step)
    if not is_orderly(next) { break }
    places = next
  }

  places
}

type Chore = draw(Sample, u8) | fetch(Sample) | put_away(u8) | move(u8, i8)

test "however pots come, go and move, they keep apart, off the rug and as they were made" (
  chores: List<Chore>,
) {
  var pots: List<Pot> = [Pot { color: :gold, line: lumpy_pot(1).line, has_had_first_nap: true }]
  for chore in chores {
    match chore {
      :draw(sample, at) => {
        corners = geometry.shifted(samples.corners(sample), 4.0 * F64(at) - 600.0)
        pots.push(new_pot(:pinned(corners), pots) catch _ { continue })
      }
      :fetch(sample) => bring_home(edit pots, pot(sample)) catch _ { continue }
      :put_away(which) => if pots.size > 1 { _ = pots.remove(Int(which) % pots.size) }
      :move(which, far) => {
        (before, index, wanted) = (copy pots, Int(which) % pots.size, 5 * Int(far))
        move(edit pots, before[index], wanted)
        expect spans(pots) == inched(spans(before), index, wanted)
        for i, was in before {
          expect pots[i].is_twin_of(was) and Pot { ..pots[i], line: was.line } == was
        }
      }
    }

    expect is_orderly(spans(pots))
  }
}
