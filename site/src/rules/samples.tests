// The pots that the orders are tried with, as the corners that are pinned to draw them.
import ./geometry { Point, segments, xy }
import ./pieces { Pot }

pub type Sample = tray | tub | pan | jar | tube | funnel | bottle | flagon

pub table corners(sample: Sample) -> List<(Int, Int)> {
  :tray   => [(560, 460), (560, 540), (720, 540), (720, 460)]
  :tub    => [(580, 460), (540, 480), (540, 540), (740, 540), (740, 480), (700, 460)]
  :pan    => [(560, 460), (520, 480), (520, 540), (760, 540), (760, 480), (720, 460)]
  :jar    => [(580, 320), (580, 540), (700, 540), (700, 320)]
  :tube   => [(600, 300), (600, 540), (680, 540), (680, 300)]
  :funnel => [(540, 340), (600, 380), (600, 540), (680, 540), (680, 380), (740, 340)]
  :bottle => [(600, 380), (600, 420), (540, 460), (540, 540), (740, 540), (740, 460), (680, 420), (680, 380)]
  :flagon => [(600, 340), (600, 380), (560, 420), (560, 540), (720, 540), (720, 420), (680, 380), (680, 340)]
}

pub fn pinned(pins: [(Int, Int)], shift: Int = 0, beside: List<Pot> = []) -> Pot {
  Pot.drawn(pins.map(((x, y)) => xy(F64(x + shift), F64(y))), beside) catch problem {
    panic("{problem.advice}")
  }
}

pub fn pot(sample: Sample, shift: Int = 0, beside: List<Pot> = []) -> Pot {
  pinned(corners(sample), shift: shift, beside: beside)
}

// What a pointer reports as it goes straight from each corner to the next, in steps of about 5.
pub fn traced(corners: [Point]) -> List<Point> {
  corners[..1] + segments(corners).flat_map(leg => {
    steps = (leg.length() / 5.0).round().to_int_clamped(low: 1)
    List.filled_by(steps, i => leg.at(F64(i + 1) / F64(steps)))
  })
}

pub const crock: List<(Int, Int)> = [
  (580, 280), (580, 500), (620, 540), (660, 540), (700, 500), (700, 280),
]

// The crock as it used to be saved if (600, 520) was pinned too. Squashing took that off its side.
pub fn kinked_crock() -> Pot {
  saved([(580, 310), (580, 513), (600, 532), (620, 550), (660, 550), (700, 513), (700, 310)])
}

pub fn saved(line: [(Int, Int)]) -> Pot {
  Pot { color: :teal, line: line.map(((x, y)) => xy(F64(x), F64(y))) }
}
