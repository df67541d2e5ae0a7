import ./geometry { xy }

const box = Vessel.turned(500, [xy(58, 0), xy(58, 150)])

fn block(left: F64, top: F64, right: F64, bottom: F64) -> List<Point> {
  [xy(left, top), xy(right, top), xy(right, bottom), xy(left, bottom)]
}

test "support is the share of the outline that touches the inside" {
  expect measured(block(450, 442, 550, 542), box) == 75
  expect measured(block(450, 522, 530, 542), box) == 50
  expect measured(block(470, 502, 530, 542), box) == 30
  expect measured(block(470, 450, 530, 500), box) == 0
}

test "leaning on the outside doesn't count" { expect measured(block(334, 442, 434, 542), box) == 0 }

test "a vessel that's far too small or too wide promises less than one that fits" {
  expect expected(12_000, box) > 65
  expect expected(12_000, Vessel.turned(500, [xy(40, 0), xy(40, 40)])) < 35
  expect expected(12_000, Vessel.turned(500, [xy(250, 0), xy(250, 150)])) < 50
}
