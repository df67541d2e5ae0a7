// Paints the cat, all but its face.
import browser
import ../rules/figure { Ear, Figure }
import ../rules/geometry { Point, Segment, outward, xy }
import ../rules/spine
import ./shapes {
  Pen, fill, ink, isolated, line, polygon, stroke, trace_blob, trace_curve, trace_line, trace_oval,
}

const fur = "#f4a24c"
pub const stripe = "#d9772b"
pub const cream = "#fff1dc"
pub const pink = "#f28f8f"

pub fn paint(pen: Pen, figure: Figure) {
  paint_tail(pen, figure.tail)
  trace_blob(pen, figure.outline)
  stroke(pen, ink, 6)
  fill(pen, fur)
  isolated(pen, () => {
    pen.clip()
    paint_belly(pen, figure)
    paint_stripes(pen, figure)
  })

  for leg in figure.legs { paint_leg(pen, leg) }
  for ear in figure.ears { paint_ear(pen, ear, figure.face) }
}

fn paint_tail(pen: Pen, tail: [Point]) {
  line(pen, tail, ink, 19)
  line(pen, tail, fur, 13)
  isolated(pen, () => {
    pen.set_line_dash([8, 11])
    pen.stroke_style = stripe
    pen.line_cap = :butt
    pen.stroke()
  })

  line(pen, tail[max(tail.size - 2, 0)..], cream, 13)
}

fn paint_belly(pen: Pen, figure: Figure) {
  middle = 0.5 - 0.5 * figure.facing
  trace_blob(pen, List.filled_by(24, i => {
    around = geometry.heading(F64(i * 15).to_radians())
    spine.place(figure.outline, 17.5 + 10.0 * around.x, middle + 0.24 * around.y)
  }))

  fill(pen, "#fdd9a6")
}

// Stripes run down from the back. Seen from the front, their tips show on both flanks.
fn paint_stripes(pen: Pen, figure: Figure) {
  for number in 13..=28 by 3 {
    longest = min(
      spine.rib(figure.outline, number).length() * 0.5,
      if number % 2 == 0 { 40.0 } else { 31.0 },
    )
    paint_stripe(pen, figure.outline, number, longest * (1.0 - figure.facing) / 2.0)
    paint_stripe(pen, figure.outline, spine.twin(number), longest * (1.0 + figure.facing) / 2.0)
  }
}

fn paint_stripe(pen: Pen, outline: [Point], index: Int, length: F64) {
  if length < 1.0 { return }
  out = outward(outline, index).normalize_or_zero()
  (root, half) = (outline[index] + out * 3.0, out.perpendicular() * 6.5)
  trace_curve(pen, root - half, root - out * (2.0 * length + 6.0), root + half)
  fill(pen, stripe)
}

fn paint_leg(pen: Pen, leg: Segment) {
  if leg.length() > 6.0 {
    line(pen, [leg.at(0.4), leg.to], ink, 18)
    line(pen, [leg.from, leg.to], fur, 13)
  }

  trace_oval(pen, leg.to.x, leg.to.y, 10, 7.5)
  fill(pen, cream)
  stroke(pen, ink, 2.4)
  for toe in [-3.0, 3.0] {
    line(pen, [leg.to + xy(toe, 2), leg.to + xy(toe, 6.5)], ink, 1.5)
  }
}

fn paint_ear(pen: Pen, ear: Ear, face: Point) {
  corners = [ear.inner, ear.tip, ear.outer]

  // The fur reaches down over the body's outline, so that no line crosses the ear's base.
  polygon(
    pen,
    [ear.inner.mix(face, 0.2), ear.inner, ear.tip, ear.outer, ear.outer.mix(face, 0.2)],
    fur,
  )
  line(pen, corners, ink, 3)
  middle = geometry.average(corners)
  trace_line(pen, corners.map(corner => corner.mix(middle, 0.58)))
  fill(pen, pink)
  stroke(pen, pink, 2)
}
