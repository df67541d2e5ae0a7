// The things that rooms are furnished with. They're only scenery, and the cat passes in front.
import browser
import ../rules/geometry { Bounds, heading, xy }
import ../rules/room
import ./shapes { Pen, box, disc, fill, isolated, line, oval, polygon, stroke, trace_curve }

// The back wall meets the floor a little above the line that things stand on.
const skirting: F64 = room.floor - 48.0

pub fn wall(pen: Pen, color: Str) { box(pen, 0, 0, room.width, room.height, color) }

pub fn floorboards(pen: Pen, wood: Str, trim: Str) {
  box(pen, 0, skirting - 18.0, room.width, 18, trim)
  box(pen, 0, skirting, room.width, room.height - skirting, wood)
  box(pen, 0, skirting, room.width, 5, "#00000018")
  for board in -7..=7 {
    (back, front) = (500.0 + F64(board) * 72.0, 500.0 + F64(board) * 104.0)
    line(pen, [xy(back, skirting + 1.0), xy(front, room.height)], "#00000016", 2)
  }
}

pub fn rug(pen: Pen, color: Str, band: Str) {
  oval(pen, room.rug, room.floor, 146, 30, color)
  oval(pen, room.rug, room.floor - 1.0, 128, 23, band)
  oval(pen, room.rug, room.floor - 1.0, 118, 19, color)
}

pub fn window_onto(pen: Pen, glass: Bounds, frame: Str, paint_view: fn()) {
  box(
    pen,
    glass.left - 10.0,
    glass.top - 10.0,
    glass.width() + 20.0,
    glass.height() + 20.0,
    frame,
    radius: 6,
  )
  isolated(pen, () => {
    box(pen, glass.left, glass.top, glass.width(), glass.height(), "#c4e5f2")
    pen.clip()
    paint_view()
  })

  box(pen, glass.center().x - 3.0, glass.top, 6, glass.height(), frame)
  box(pen, glass.left, glass.center().y - 3.0, glass.width(), 6, frame)
  shelf(pen, glass.left - 20.0, glass.bottom + 4.0, glass.width() + 40.0, frame)
}

pub fn cloud(pen: Pen, x: F64, y: F64) {
  box(pen, x - 38.0, y, 76, 20, "white", radius: 10)
  disc(pen, x - 10.0, y, 16, "white")
  disc(pen, x + 13.0, y + 2.0, 12, "white")
}

pub fn shelf(pen: Pen, x: F64, y: F64, width: F64, color: Str) {
  box(pen, x + 4.0, y + 8.0, width - 8.0, 9, "#00000014", radius: 4)
  box(pen, x, y, width, 11, color, radius: 3)
}

pub fn books(pen: Pen, x: F64, shelf_top: F64, count: Int) {
  colors = ["#b5675f", "#6c94a3", "#d2b06b", "#7d9b76", "#9580ad"]
  for i in 0..count {
    (left, height) = (x + F64(i) * 19.0, 46.0 + F64((i * 7 + count) % 4) * 7.0)
    box(pen, left, shelf_top - height, 17, height, colors[(i * 2 + count) % colors.size], radius: 2)
    box(pen, left + 3.0, shelf_top - height + 9.0, 11, 3, "#ffffff70")
  }
}

pub fn plant(pen: Pen, x: F64, shelf_top: F64, pot: Str) {
  for leaf in -3..=3 {
    angle = F64(leaf * 24 - 90).to_radians()
    center = xy(x, shelf_top - 26.0) + heading(angle) * 27.0
    oval(
      pen,
      center.x,
      center.y,
      25,
      7,
      if leaf % 2 == 0 { "#6fa377" } else { "#8dbb86" },
      angle: angle,
    )
  }

  polygon(
    pen,
    [xy(-19, -30), xy(19, -30), xy(14, 0), xy(-14, 0)].map(corner => corner + xy(x, shelf_top)),
    pot,
  )
}

pub fn clock(pen: Pen, x: F64, y: F64, rim: Str) {
  disc(pen, x, y, 42, rim)
  disc(pen, x, y, 35, "#fffaf0")
  for hour in 0..12 {
    mark = xy(x, y) + heading(F64(hour * 30).to_radians()) * 29.0
    disc(pen, mark.x, mark.y, 1.6, rim)
  }

  line(pen, [xy(x - 5.0, y - 24.0), xy(x, y), xy(x + 1.0, y + 17.0)], "#7a6258", 3)
}

pub fn lamp(pen: Pen, x: F64, y: F64, shade: Str) {
  glow = pen.create_radial_gradient(x, y, 10, x, y + 120.0, 400)
  glow.add_color_stop(0, "#ffe9a860")
  glow.add_color_stop(1, "#ffe9a800")
  pen.fill_style = glow
  pen.fill_rect(0, 0, room.width, room.height)
  line(pen, [xy(x, 0), xy(x, y)], "#6b5a55", 3)
  disc(pen, x, y, 13, "#fff6cf")
  trace_curve(pen, xy(x - 46.0, y), xy(x, y - 76.0), xy(x + 46.0, y))
  fill(pen, shade)
}

// A framed portrait of a fish.
pub fn picture(pen: Pen, x: F64, y: F64, frame: Str) {
  box(pen, x - 56.0, y - 42.0, 112, 84, frame, radius: 4)
  box(pen, x - 48.0, y - 34.0, 96, 68, "#fffaf0")
  oval(pen, x - 6.0, y, 26, 14, "#86b4c6")
  polygon(pen, [xy(x + 14.0, y), xy(x + 34.0, y - 13.0), xy(x + 34.0, y + 13.0)], "#86b4c6")
  disc(pen, x - 20.0, y - 3.0, 2.5, "#fffaf0")
}
