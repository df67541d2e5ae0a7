// Paints containers. Their fronts are sheer, so that the cat shows through.
import browser
import ../rules/dishes { Dish }
import ../rules/geometry { xy }
import ../rules/pieces { Piece }
import ../rules/pots { Color }
import ../rules/room
import ../rules/vessel { Vessel, wall_thickness }
import ./shapes { Pen, box, disc, fill, ink, isolated, line, oval, polygon, trace_line }

pub type Pattern = bands | dots | tape | blossoms | glint

pub data Glaze { wall: Text, inside: Text, pattern: Pattern }

pub fn glaze_of(piece: Piece) -> Glaze {
  match piece {
    :dish(dish) => dish_glaze(dish)
    :pot(pot) => pot_glaze(pot.color)
  }
}

table pot_glaze(color: Color) -> Glaze {
  :teal => Glaze { wall: "#3fa39b", inside: "#c9ebe4", pattern: :dots }
  :plum => Glaze { wall: "#8e5ba6", inside: "#e3d0ec", pattern: :blossoms }
  :gold => Glaze { wall: "#e0b236", inside: "#faedbf", pattern: :bands }
  :rose => Glaze { wall: "#e2718b", inside: "#fadbe0", pattern: :dots }
}

table dish_glaze(dish: Dish) -> Glaze {
  :mixing_bowl                                  => Glaze { wall: "#4f9bb8", inside: "#cfe8ec", pattern: :dots }
  :stockpot                                     => Glaze { wall: "#c9524a", inside: "#e9b8ad", pattern: :bands }
  :shoebox                                      => Glaze { wall: "#e2718b", inside: "#f3c9cf", pattern: :bands }
  :poster_tube or :moving_box                   => Glaze { wall: "#cf9f66", inside: "#a67a4c", pattern: :tape }
  :flowerpot                                    => Glaze { wall: "#c9683f", inside: "#96492e", pattern: :bands }
  :blue_vase                                    => Glaze { wall: "#3f63b5", inside: "#dfe7f7", pattern: :blossoms }
  :lily_basin                                   => Glaze { wall: "#4f9c84", inside: "#bfe0cf", pattern: :blossoms }
  :jam_jar or :fishbowl or :hourglass or :flask => Glaze { wall: "#cdeef2", inside: "#d9f4fa55", pattern: :glint }
}

pub fn paint_back(pen: Pen, vessel: Vessel, glaze: Glaze) {
  span = vessel.bounds()
  oval(pen, span.center().x, room.floor - 3.0, span.width() / 2.0 + 12.0, 8, "#2b140a30")
  polygon(pen, vessel.line, glaze.inside)
  line(pen, [vessel.mouth().from, vessel.mouth().to], glaze.wall, 4)
}

pub fn paint_front(pen: Pen, vessel: Vessel, glaze: Glaze) {
  isolated(pen, () => {
    trace_line(pen, vessel.line)
    pen.clip()
    pen.global_alpha = 0.08
    fill(pen, glaze.wall)
    pen.global_alpha = 0.6
    line(pen, [vessel.mouth().from, vessel.mouth().to], glaze.wall, 3)
    paint_pattern(pen, vessel, glaze)
  })

  line(pen, vessel.line, ink, wall_thickness + 2.0)
  line(pen, vessel.line, glaze.wall, wall_thickness - 3.0)
}

// The patterns keep to the bottom or the side, away from the cat's face.
fn paint_pattern(pen: Pen, vessel: Vessel, glaze: Glaze) {
  span = vessel.bounds()
  middle = span.center().x
  match glaze.pattern {
    :bands => {
      box(pen, span.left, span.bottom - 16.0, span.width(), 6, glaze.wall)
      box(pen, span.left, span.bottom - 22.0, span.width(), 2, glaze.wall)
    }
    :dots => for i in -16..=16 {
      disc(pen, middle + F64(i) * 20.0, span.bottom - 18.0, 4, glaze.wall)
    }
    :tape => box(pen, middle - 13.0, span.bottom - 34.0, 26, 34, "#f7e6bd")
    :blossoms => for i in -9..=9 {
      paint_blossom(
        pen,
        middle + F64(i) * 36.0,
        span.bottom - 22.0 - F64(i.abs() % 2) * 12.0,
        glaze.wall,
      )
    }
    :glint => {
      shine = vessel.line[..vessel.line.size / 2].map(point => point + xy(17, 0))
      line(
        pen,
        shine.filter(point => span.top + 10.0 < point.y < span.bottom - 9.0),
        "#ffffffb0",
        5,
      )
    }
  }
}

pub fn paint_blossom(pen: Pen, x: F64, y: F64, color: Str) {
  for petal in 0..5 {
    angle = F64(petal * 72).to_radians()
    oval(pen, x + angle.cos() * 5.5, y + angle.sin() * 5.5, 4, 2.6, color, angle: angle)
  }
}
