// Paints the small copies of the pots that a household has ordered. They're flat, pale and high on
// the wall, like the rest of the scenery, so that nobody tries to pour the cat into one.
import browser
import ../rules/dishes { Place }
import ../rules/geometry { Point, xy }
import ../rules/pots { Pot }
import ./furniture { shelf }
import ./pottery
import ./shapes { Pen, line, polygon }

const room_for_each = 70.0
const largest_scale = 0.3

// The middle of the shelf's top, and its color. Mr. Sato uses his window sill, which is there
// already.
table shelf_at(place: Place) -> (Point, Str?)? {
  :kitchen  => (xy(745, 112), "#c99a6b")
  :new_flat => (xy(543, 262), "#8c94b8")
  :sunroom  => (xy(500, 324), none)
  :attic    => (xy(520, 280), "#8a7264")
  :home     => none
}

pub fn paint(pen: Pen, place: Place, pots: [Pot]) {
  (middle, wood) = shelf_at(place) else return
  if pots.is_empty() { return }
  for i, pot in pots {
    across = (F64(i) - F64(pots.size - 1) / 2.0) * room_for_each
    paint_copy(pen, pot, middle + xy(across, -2))
  }

  if wood is some(color) {
    shelf(pen, middle.x - room_for_each, middle.y, 2.0 * room_for_each, color)
  }
}

fn paint_copy(pen: Pen, pot: Pot, foot: Point) {
  (span, glaze) = (pot.vessel().bounds(), pottery.glaze_of(:pot(pot)))
  scale = min((room_for_each - 12.0) / span.width(), largest_scale)
  small = pot.line.map(point => foot + (point - xy(span.center().x, span.bottom)) * scale)
  polygon(pen, small, glaze.inside)
  line(pen, small, glaze.wall, 4)
}
