// Paints a pot while it's being drawn, and a dotted one to trace when there are none.
import browser
import ../rules/geometry { Point, xy }
import ../rules/vessel { Vessel }
import ./shapes { Pen, ink, isolated, line }

const example = Vessel.turned(650, [xy(36, 0), xy(76, 46), xy(42, 102), xy(56, 130)]).rounded()

pub fn paint_stroke(pen: Pen, points: [Point]) {
  line(pen, points, ink, 12)
  line(pen, points, "#fffaf0", 7)
}

pub fn paint_example(pen: Pen) {
  isolated(pen, () => {
    pen.set_line_dash([1, 13])
    line(pen, example.line, ink, 6)
    pen.font = "italic 30px Palatino, Georgia, serif"
    pen.text_align = :center
    pen.fill_style = ink
    pen.fill_text("Draw a pot, in one line", 650, 385)
  })
}
