// Paints an order's limits on size, to draw by. They're measured from the line that pots stand on.
import browser
import ../rules/geometry { Point, xy }
import ../rules/measures { units_per_cm }
import ../rules/orders { Condition }
import ../rules/pots { leftmost, rightmost, tallest }
import ../rules/vessel { base }
import ./shapes { Pen, isolated, line }

const blue = "#24609c"
const middle = 640.0

// Returns false if none of the conditions is about size.
pub fn paint(pen: Pen, conditions: [Condition]) -> Bool {
  var has_guides = false
  for condition in conditions {
    match condition {
      :height_at_most(cm) | :height_at_least(cm) => {
        y = base - F64(cm) * units_per_cm
        dashed(pen, xy(leftmost, y), xy(rightmost, y))
        label(pen, condition.words(), xy(rightmost - 125.0, y - 12.0))
      }
      :width_at_most(cm) => {
        uprights(pen, cm, base - tallest, base)
        label(pen, condition.words(), xy(middle, base - tallest - 14.0))
      }
      :mouth_at_least(cm) => {
        mouth(pen, cm)
        label(pen, condition.words(), xy(middle, base - tallest))
      }
      // Any mouth will do, so this shows the proportion for one that she can get through.
      :twice_as_wide_as_mouth => {
        mouth(pen, 18)
        uprights(pen, 36, base - 120.0, base)
        label(pen, condition.words(), xy(middle, base - tallest))
      }
      :fully_fed | :had_first_nap | :slid_in | :support_at_least(_) => continue
    }

    has_guides = true
  }

  if has_guides { dashed(pen, xy(leftmost, base), xy(rightmost, base)) }
  has_guides
}

fn mouth(pen: Pen, cm: Int) {
  (half, y) = (F64(cm) * units_per_cm / 2.0, base - 200.0)
  uprights(pen, cm, y - 18.0, y + 18.0)
  dashed(pen, xy(middle - half, y), xy(middle + half, y))
}

fn uprights(pen: Pen, cm_apart: Int, top: F64, bottom: F64) {
  half = F64(cm_apart) * units_per_cm / 2.0
  for x in [middle - half, middle + half] { dashed(pen, xy(x, top), xy(x, bottom)) }
}

fn dashed(pen: Pen, from: Point, to: Point) {
  isolated(pen, () => {
    pen.set_line_dash([12, 10])
    line(pen, [from, to], blue, 3)
  })
}

// The pale edge keeps the words readable in front of a pot.
fn label(pen: Pen, words: Str, at: Point) {
  pen.font = "italic 26px Palatino, Georgia, serif"
  pen.text_align = :center
  pen.stroke_style = "#f6ddd0"
  pen.line_width = 5
  pen.stroke_text(words, at.x, at.y)
  pen.fill_style = blue
  pen.fill_text(words, at.x, at.y)
}
