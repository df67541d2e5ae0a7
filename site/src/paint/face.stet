// Paints the cat's face, which is drawn round the origin and then moved into place.
import browser
import ../rules/figure { Figure, face_radius }
import ../rules/geometry { edges, xy }
import ./coat { cream, pink, stripe }
import ./shapes {
  Pen, disc, fill, ink, isolated, line, oval, stroke, trace_curve, trace_line, trace_oval,
}

pub type Mood = asleep | unimpressed | alarmed | curious | blissful

pub fn paint(pen: Pen, figure: Figure, mood: Mood) {
  room = edges(figure.outline).map(side => side.distance_to(figure.face)).min() else face_radius
  size = (0.25 + 0.8 * room / face_radius).clamp(0.7, 1.05)
  isolated(pen, () => {
    pen.translate(figure.face.x, figure.face.y)
    pen.rotate(figure.tilt)
    pen.scale(size, size)
    line(pen, [xy(0, -27), xy(0, -16)], stripe, 4)
    oval(pen, 0, 9, 14, 9.5, cream)
    for side in [-1.0, 1.0] {
      paint_cheek(pen, side)
      paint_eye(pen, side * 15.0, mood, figure.facing)
    }

    paint_mouth(pen, mood)
  })
}

fn paint_cheek(pen: Pen, side: F64) {
  line(pen, [xy(side * 8.0, -25), xy(side * 7.0, -18)], stripe, 3.5)
  oval(pen, side * 21.0, 6, 6, 3.8, "#f47f6c90")
  line(pen, [xy(side * 22.0, 8), xy(side * 37.0, 5)], ink, 1.2)
  line(pen, [xy(side * 22.0, 12), xy(side * 36.0, 14)], ink, 1.2)
}

fn paint_eye(pen: Pen, x: F64, mood: Mood, facing: F64) {
  match mood {
    :asleep => trace_curve(pen, xy(x - 6.5, -4), xy(x, 3), xy(x + 6.5, -4))
    :blissful => trace_curve(pen, xy(x - 6.5, -1), xy(x, -10), xy(x + 6.5, -1))
    :unimpressed => {
      trace_curve(pen, xy(x - 7.0, -6), xy(x, 9), xy(x + 7.0, -6))
      fill(pen, "#e4efa3")
      stroke(pen, ink, 1.5)
      oval(pen, x, -3, 2.4, 3.4, ink)
      trace_line(pen, [xy(x - 8.0, -6), xy(x + 8.0, -6)])
    }
    :alarmed | :curious => {
      disc(pen, x, -4, 7, "#e4efa3")
      disc(pen, x + facing * 2.0, -4, if mood == :alarmed { 2.8 } else { 4.6 }, ink)
      disc(pen, x + facing * 2.0 + 1.4, -5.6, 1.3, "white")
      trace_oval(pen, x, -4, 7, 7)
    }
  }

  stroke(pen, ink, 2.4)
}

fn paint_mouth(pen: Pen, mood: Mood) {
  if mood == :blissful { oval(pen, 0, 12.5, 3.2, 4.5, pink) }
  if mood == :alarmed { oval(pen, 0, 13, 2.6, 3.2, ink) }
  for side in [-1.0, 1.0] {
    trace_curve(pen, xy(0, 6), xy(side * 3.0, 14), xy(side * 8.0, 8.5))
    stroke(pen, ink, 1.8)
  }

  trace_line(pen, [xy(-2.8, 2), xy(2.8, 2), xy(0, 5), xy(-2.8, 2)])
  fill(pen, "#d9646b")
  stroke(pen, "#d9646b", 2.2)
}
