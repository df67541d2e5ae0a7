// Paints each household's room.
import ../rules/dishes { Place }
import ../rules/geometry { Bounds, xy }
import ../rules/room
import ./furniture {
  books, clock, cloud, floorboards, lamp, picture, plant, rug, shelf, wall, window_onto,
}
import ./pottery { paint_blossom }
import ./shapes { Pen, box, disc, line, oval, polygon }

pub fn paint(pen: Pen, place: Place) {
  match place {
    :kitchen => kitchen(pen)
    :new_flat => new_flat(pen)
    :sunroom => sunroom(pen)
    :attic => attic(pen)
    :home => home(pen)
  }
}

fn kitchen(pen: Pen) {
  wall(pen, "#fbeccb")
  for stripe in 0..25 { box(pen, F64(stripe) * 40.0 + 10.0, 0, 18, 350, "#f7e3b9") }
  tiles(pen)
  window_onto(pen, Bounds { left: 90, top: 90, right: 310, bottom: 280 }, "#fffaf0", () => {
    disc(pen, 262, 132, 22, "#fff0a8")
    cloud(pen, 150, 135)
    oval(pen, 130, 290, 130, 62, "#b5d6a0")
    oval(pen, 290, 300, 130, 58, "#98c58c")
  })

  for scallop in 0..9 {
    color = if scallop % 2 == 0 { "#e58c7e" } else { "#fff4e6" }
    box(pen, 65.0 + F64(scallop) * 30.0, 62, 30, 48, color, radius: 14)
  }

  shelf(pen, 58, 60, 284, "#c99a6b")
  clock(pen, 480, 130, "#e58c7e")
  for x in [668.0, 744.0, 820.0] { plate(pen, x, 185) }
  plant(pen, 910, 220, "#e58c7e")
  shelf(pen, 625, 220, 325, "#c99a6b")
  floorboards(pen, "#d8b48c", "#fffaf0")
  rug(pen, "#7fb0b8", "#e9f3ee")
}

fn tiles(pen: Pen) {
  box(pen, 0, 350, room.width, 150, "#d5e8dc")
  for row in 0..4 {
    for column in 0..15 {
      box(pen, F64(column * 72 - row % 2 * 36), F64(353 + row * 36), 69, 33, "#b3d3c3", radius: 3)
    }
  }

  shelf(pen, -10, 342, room.width + 20.0, "#fffaf0")
}

fn plate(pen: Pen, x: F64, y: F64) {
  disc(pen, x, y, 35, "#9dbfd6")
  disc(pen, x, y, 29, "#fffaf0")
  disc(pen, x, y, 19, "#eef1ee")
  paint_blossom(pen, x, y, "#9dbfd6")
}

fn new_flat(pen: Pen) {
  wall(pen, "#d9dff0")
  for i, swatch in ["#f0c4ca", "#f3e0ae", "#b5d8cd"] {
    box(pen, F64(70 + i * 62), F64(150 + i % 2 * 12), 52, 84, swatch, radius: 8)
  }

  window_onto(pen, Bounds { left: 640, top: 130, right: 920, bottom: 320 }, "#ffffff", () => {
    wall(pen, "#fbdcc4")
    disc(pen, 850, 205, 34, "#fff3d1")
    for tower in 0..6 {
      tower_block(pen, F64(636 + tower * 49), F64(190 + tower * 37 % 70))
    }
  })

  bunting(pen)
  picture(pen, 400, 230, "#8c94b8")
  floorboards(pen, "#e3cfb0", "#ffffff")
  stepladder(pen)
  rug(pen, "#8c94b8", "#f6ecd9")
}

fn stepladder(pen: Pen) {
  line(pen, [xy(85, 518), xy(125, 320), xy(175, 320), xy(215, 518)], "#b4b9d3", 9)
  for rung in [1.0, 2.0, 3.0] {
    box(pen, 125.0 - rung * 10.0, 316.0 + rung * 50.0, 50.0 + rung * 20.0, 8, "#b4b9d3")
  }

  box(pen, 133, 280, 34, 36, "white", radius: 3)
  box(pen, 133, 290, 34, 15, "#f0c4ca")
}

fn tower_block(pen: Pen, x: F64, top: F64) {
  box(pen, x, top, 45, 140, "#b4a9c9")
  for pane in 0..12 {
    box(pen, x + F64(9 + pane % 2 * 18), top + F64(10 + pane / 2 * 20), 9, 10, "#fdeecb")
  }
}

fn bunting(pen: Pen) {
  colors = ["#e58c9b", "#f2cf7d", "#86bdb0", "#9b9bd6"]
  string = List.filled_by(21, i => xy(F64(i) * 50.0, 72.0 - F64((i % 10 - 5).pow(2)) * 2.0))
  for i in 0..20 {
    (left, right) = (string[i].mix(string[i + 1], 0.1), string[i].mix(string[i + 1], 0.9))
    polygon(
      pen,
      [left, right, left.mix(right, 0.5) + (right - left).perpendicular()],
      colors[i % 4],
    )
  }

  line(pen, string, "#8c94b8", 2)
}

fn sunroom(pen: Pen) {
  wall(pen, "#e8edd8")
  for left in [60.0, 370.0, 680.0] {
    window_onto(
      pen,
      Bounds { left, top: 60, right: left + 260.0, bottom: 320 },
      "#b99872",
      () => garden(pen),
    )
  }

  plant(pen, 100, 324, "#f4efe2")
  plant(pen, 900, 324, "#8fa9c4")
  floorboards(pen, "#c5bfa6", "#b99872")
  rug(pen, "#7e9f7a", "#e8edd8")
}

fn garden(pen: Pen) {
  cloud(pen, 420, 110)
  cloud(pen, 870, 135)
  polygon(pen, [xy(560, 320), xy(745, 140), xy(775, 140), xy(980, 320)], "#a9c0d8")
  polygon(
    pen,
    [
      xy(710, 174), xy(745, 140), xy(775, 140), xy(814, 174), xy(780, 166), xy(760, 180),
      xy(740, 166),
    ],
    "white",
  )
  oval(pen, 300, 350, 420, 90, "#bcd9ac")
  oval(pen, 850, 360, 330, 80, "#a3cb9b")
  line(pen, [xy(50, 215), xy(140, 160), xy(215, 150), xy(300, 105)], "#8a6b5c", 7)
  line(pen, [xy(140, 160), xy(165, 95)], "#8a6b5c", 5)
  for i in 0..26 {
    paint_blossom(pen, F64(72 + i * 9), F64(140 - i * 2 + i * i * 29 % 71), "#f3adc0")
  }
}

fn attic(pen: Pen) {
  wall(pen, "#454a70")
  for board in 0..16 { box(pen, F64(board) * 64.0, 0, 2, room.height, "#00000018") }
  window_onto(pen, Bounds { left: 130, top: 170, right: 310, bottom: 340 }, "#8a7264", () => {
    wall(pen, "#232647")
    disc(pen, 265, 212, 24, "#fff3c4")
    disc(pen, 254, 205, 21, "#232647")
    for star in 0..18 {
      disc(pen, F64(135 + star * 67 % 170), F64(175 + star * star * 29 % 160), 1.4, "#fff3c4")
    }
  })

  books(pen, 720, 190, 7)
  shelf(pen, 700, 190, 190, "#8a7264")
  books(pen, 785, 300, 8)
  plant(pen, 730, 300, "#9580ad")
  shelf(pen, 680, 300, 280, "#8a7264")
  for (corner, peak) in [(-10.0, 300.0), (1010.0, 700.0)] {
    polygon(pen, [xy(corner, -10), xy(peak, -10), xy(corner, 170)], "#33365a")
    line(pen, [xy(peak, -10), xy(corner, 170)], "#6d584f", 24)
  }

  floorboards(pen, "#7d6659", "#6d584f")
  rug(pen, "#8f4a5c", "#d2b06b")
  lamp(pen, 520, 130, "#5f9b86")
}

fn home(pen: Pen) {
  wall(pen, "#f6ddd0")
  for dot in 0..168 {
    disc(pen, F64(dot % 21 * 50 + dot / 21 % 2 * 25), F64(30 + dot / 21 * 60), 3, "#eecbbb")
  }

  picture(pen, 170, 140, "#c98f7a")
  books(pen, 75, 310, 6)
  plant(pen, 245, 310, "#fffaf0")
  shelf(pen, 55, 310, 235, "#c98f7a")
  clock(pen, 890, 110, "#86a8a2")
  floorboards(pen, "#cfa584", "#fffaf0")
  rug(pen, "#c96f66", "#f6ddd0")
  lamp(pen, 650, 110, "#86a8a2")
}
