// Paints a whole frame, from the back of the room to the front.
import browser
import ../rules/figure { Figure }
import ../rules/geometry { bounds, xy }
import ../rules/pieces { Piece }
import ../rules/room
import ../rules/visit { Visit }
import ./coat
import ./face { Mood }
import ./shapes { Pen, ink, isolated, line, oval }
import ./pottery

pub fn paint(pen: Pen, pieces: [Piece], visit: Visit, figure: Figure, seconds_since_dinner: F64) {
  glazes = pieces.map(pottery.glaze_of)
  mood = if seconds_since_dinner < 1.0 { Mood.blissful } else { mood_of(visit) }
  pen.clear_rect(0, 0, room.width, room.height)
  paint_shadow(pen, figure)
  for i, vessel in visit.vessels { pottery.paint_back(pen, vessel, glazes[i]) }
  coat.paint(pen, figure)
  for i, vessel in visit.vessels { pottery.paint_front(pen, vessel, glazes[i]) }
  face.paint(pen, figure, mood)
  if seconds_since_dinner < 1.0 {
    paint_fishbone(pen, figure, seconds_since_dinner)
  } else if mood is :asleep | :blissful {
    paint_snores(pen, figure, visit.seconds)
  }
}

// A close-up that fills a square canvas.
pub fn paint_portrait(pen: Pen, piece: Piece, sleeper: read Figure?) {
  (vessel, glaze) = (piece.vessel(), pottery.glaze_of(piece))
  span = bounds(
    if sleeper is some(figure) { vessel.line + figure.outline + figure.tail } else { vessel.line }
  )
  side = max(span.width(), span.height()) + 64.0
  zoom = F64(pen.canvas.width) / side
  pen.scale(zoom, zoom)
  pen.translate(side / 2.0 - span.center().x, side - 24.0 - span.bottom)
  pottery.paint_back(pen, vessel, glaze)
  if sleeper is some(figure) { coat.paint(pen, figure) }
  pottery.paint_front(pen, vessel, glaze)
  if sleeper is some(figure) { face.paint(pen, figure, :blissful) }
}

fn mood_of(visit: Visit) -> Mood {
  match visit.activity {
    :lounging => if visit.cat.flesh.speed() > 220.0 { :alarmed } else { :asleep }
    :held(_) => if bounds(visit.cat.outline()).height() > 370.0 { :alarmed } else { :unimpressed }
    :settling(_) => :unimpressed
    :napping(_) => :blissful
    :doubting(_, _) | :eyeing(_, _) | :leaving(_) => :curious
  }
}

fn paint_shadow(pen: Pen, figure: Figure) {
  span = bounds(figure.outline)
  strength = 0.2 / (1.0 + (room.floor - span.bottom) / 150.0)
  oval(
    pen,
    span.center().x,
    room.floor - 4.0,
    span.width() / 2.0 + 8.0,
    8,
    "rgb(43 20 10 / {strength.to_fixed(2)})",
  )
}

// A dinner goes down too fast to see, but its bones come flying back out.
fn paint_fishbone(pen: Pen, figure: Figure, seconds: F64) {
  center = figure.face + xy(130.0.copysign(figure.facing), 300.0 * seconds - 380.0) * seconds
  backbone = [
    xy(12, 0), xy(12, -8), xy(25, 0), xy(12, 8), xy(12, 0), xy(-18, 0), xy(-26, -7), xy(-26, 7),
    xy(-18, 0),
  ]
  isolated(pen, () => {
    pen.global_alpha = min(4.0 * (1.0 - seconds), 1.0)
    pen.translate(center.x, center.y)
    pen.rotate(seconds * 7.0)
    for (color, width) in [(ink, 7.0), (coat.cream, 3.5)] {
      line(pen, backbone, color, width)
      for x in [-11.0, -3.0, 5.0] {
        line(pen, [xy(x - 2.0, -8), xy(x, 0), xy(x - 2.0, 8)], color, width)
      }
    }
  })
}

fn paint_snores(pen: Pen, figure: Figure, seconds: F64) {
  for i in 0..3 {
    age = seconds / 3.6 - F64(i) / 3.0
    if age < 0.0 { continue }
    rise = age.floor_mod(1.0)
    center = figure.face + xy(34.0 + rise * 30.0 + (rise * 7.0).sin() * 5.0, -54.0 - rise * 64.0)
    zigzag = [xy(-1, -1), xy(1, -1), xy(-1, 1), xy(1, 1)].map(
      corner => center + corner * (3.5 + rise * 5.0)
    )
    isolated(pen, () => {
      pen.global_alpha = min(rise * 8.0, (1.0 - rise) * 2.0).clamp(0.0, 1.0)
      line(pen, zigzag, "#fffaf0", 6)
      line(pen, zigzag, ink, 2.4)
    })
  }
}
