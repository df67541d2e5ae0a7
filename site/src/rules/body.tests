import ./geometry { xy }

// A rectangle whose top left corner is at (left, 0), with 16 points to a side.
fn block(left: F64, width: F64, height: F64) -> List<Point> {
  sides = edges([xy(left, 0), xy(left + width, 0), xy(left + width, height), xy(left, height)])
  List.filled_by(outline_size, i => sides[i / 16].at(F64(i % 16) / 16.0))
}

fn beside_a_wall() -> Body {
  wall = Segment { from: xy(300, -500), to: xy(300, 500) }
  Body.of(block(0, 120, 100), 0, [wall]) else panic("the wall is well clear")
}

expect size_after(0) == 12_000 and size_after(8) == 24_000

test "a squeeze has to keep the area" {
  var body = beside_a_wall()
  expect body.squeeze(block(0, 240, 50))
  expect not body.squeeze(block(0, 240, 49.9)) and not body.squeeze(block(0, 240, 50.1))
  expect body.outline == block(0, 240, 50)
}

test "the cat grows by a whole dinner or not at all" {
  var body = beside_a_wall()
  expect not body.change_to(block(0, 127.5, 100), 1)
  expect not body.squeeze(block(0, 135, 100))
  expect body.change_to(block(0, 135, 100), 1)
}

test "the cat can't lie across a wall, or skip to its far side" {
  var body = beside_a_wall()
  expect body.squeeze(block(179, 120, 100))
  expect not body.squeeze(block(181, 120, 100))
  expect not body.squeeze(block(400, 120, 100))
}

test "a wall that moves can't cross the cat or skip over it, but the cat can go along" {
  var body = beside_a_wall()
  for (x, distance, is_taken) in [
    (60.0, 0.0, false), (-50.0, 0.0, false), (310.0, 400.0, false), (130.0, 0.0, true),
    (-370.0, -500.0, true),
  ] {
    expect body.shift(distance, [Segment { from: xy(x, -500), to: xy(x, 500) }]) == is_taken
  }

  expect body.outline == block(-500, 120, 100)
}

test "a wall can't poke in between two points, or be swallowed" {
  spike = Segment { from: xy(200, 3), to: xy(110, 3) }
  crumb = Segment { from: xy(50, 50), to: xy(60, 50) }
  expect Body.of(block(0, 120, 100), 0, [each(spike, crumb)]) is none
}

test "an outline that's inside out, short of points or not a number is refused" {
  var body = beside_a_wall()
  expect not body.squeeze(block(0, 120, 100).reversed())
  expect not body.squeeze([xy(0, 0), xy(120, 0), xy(120, 100), xy(0, 100)])
  expect not body.squeeze(block(F64.nan(), 120, 100))
}

test "an outline that doubles back over itself is refused, though its area is right" {
  var body = beside_a_wall(), outline = block(0, 120, 100)
  outline.swap(4, 6)
  expect area(outline) == 12_000.0 and not body.squeeze(outline)
}
