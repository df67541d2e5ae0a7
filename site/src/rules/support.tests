import ./body { Dinners, size_after }
import ./dishes { Dish }
import ./geometry { xy }
import ./handling { pass, pour, vase }
import ./samples { by_keys, cup }

const box = by_keys(cup(442, 116, 150))

fn block(left: F64, top: F64, right: F64, bottom: F64) -> List<Point> {
  [xy(left, top), xy(right, top), xy(right, bottom), xy(left, bottom)]
}

test "support is the share of the outline that touches the inside" {
  expect measured(block(450, 442, 550, 542), box) == 75
  expect measured(block(450, 522, 530, 542), box) == 50
  expect measured(block(470, 502, 530, 542), box) == 30
  expect measured(block(470, 450, 530, 500), box) == 0
}

test "the skin has to be within 11 of the middle of a wall" {
  expect measured(block(453, 445, 547, 539), box) == 75
  expect measured(block(453.1, 445, 546.9, 538.9), box) == 0
}

test "support is rounded down, so 54.9% isn't enough" {
  // The bottom and the sides are 121.6 of its 221.6.
  expect measured(block(450, 531.2, 550, 542), box) == 54
}

test "leaning on the outside doesn't count" { expect measured(block(334, 442, 434, 542), box) == 0 }

test "a vessel that's far too small or too wide promises less than one that fits" {
  expect expected(12_000, box) > 65
  expect expected(12_000, by_keys(cup(460, 80, 40))) < 35
  expect expected(12_000, by_keys(cup(320, 500, 150))) < 50
}

// The choice of a snugger dish is only as good as this estimate.
test "every dish gives within 6 points of the support that it promises" {
  set_time_limit(120s)
  dish = each(Dish.all)
  dinners: Dinners = each(0, 4, 8)
  var visit = pour([dish.vessel()], 0, dinners)
  pass(edit visit, 4.0)
  promised = expected(F64(size_after(dinners)), dish.vessel())
  expect (visit.support - promised).abs() <= 6
}

// Whether she gets through a neck between these widths depends on how she lands.
test "a vase promises a fit just if it gives one, whether its neck is too narrow or wide enough" {
  set_time_limit(120s)
  pot = vase(650, each(16.0, 28.0, 38.0, 64.0, 80.0))
  dinners: Dinners = each(0, 4, 8)
  var visit = pour([pot], 0, dinners)
  while visit.activity is not :napping(_) | :eyeing(_, _) { pass(edit visit, 0.5) }
  promised = expected(F64(size_after(dinners)), pot)
  expect (promised >= 55) == (visit.support >= 55) and (visit.support - promised).abs() <= 10
}
