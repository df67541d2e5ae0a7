// Paints a pot while it's being drawn, and the dotted hints that say what to do.
import browser
import ../rules/geometry { Point, xy }
import ../rules/vessel { Vessel }
import ./shapes { Pen, disc, ink, isolated, line, stroke, trace_curve }

const example = Vessel.turned(650, [xy(36, 0), xy(76, 46), xy(42, 102), xy(56, 130)]).rounded()

pub fn paint_stroke(pen: Pen, points: [Point]) {
  line(pen, points, ink, 12)
  line(pen, points, "#fffaf0", 7)
}

// The pen that the keys move, and the stretch that leads to it from the last corner.
pub fn paint_nib(pen: Pen, corner: Point, nib: Point) {
  paint_stroke(pen, [corner, nib])
  disc(pen, nib.x, nib.y, 11, ink)
  disc(pen, nib.x, nib.y, 6, "#f4a24c")
}

pub fn paint_example(pen: Pen) {
  isolated(pen, () => {
    pen.set_line_dash([1, 13])
    line(pen, example.line, ink, 6)
  })

  caption(pen, "Draw a pot, in one line", xy(650, 380))
}

// Fills the square frame of an order that has no pot yet.
pub fn paint_unknown_pot(pen: Pen) {
  zoom = F64(pen.canvas.width) / 190.0
  pen.scale(zoom, zoom)
  pen.translate(95.0 - example.bounds().center().x, 170.0 - example.bounds().bottom)
  pen.set_line_dash([1, 11])
  line(pen, example.line, "#a8805f", 5)
}

// Shows a newcomer the way from the rug to the first dish.
pub fn paint_invitation(pen: Pen) {
  isolated(pen, () => {
    pen.set_line_dash([1, 11])
    trace_curve(pen, xy(160, 435), xy(300, 260), xy(405, 385))
    stroke(pen, ink, 5)
  })

  line(pen, [xy(390, 388), xy(414, 396), xy(412, 371)], ink, 5)
  caption(pen, "Lift her in", xy(455, 322))
}

fn caption(pen: Pen, words: Str, at: Point) {
  pen.font = "italic 30px Palatino, Georgia, serif"
  pen.text_align = :center
  pen.fill_style = ink
  pen.fill_text(words, at.x, at.y)
}
