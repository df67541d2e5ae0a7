// Lines to draw, and the pots that they make, for other tests to use.
import ./geometry { Point, segments, shifted, xy }
import ./placing { new_pot }
import ./pots { Pot }
import ./vessel { Vessel }

// The orders are tried with these.
pub type Sample = tray | tub | pan | jar | tube | funnel | bottle | flagon

pub table corners(sample: Sample) -> List<Point> {
  :tray   => [xy(560, 460), xy(560, 540), xy(720, 540), xy(720, 460)]
  :tub    => [xy(580, 460), xy(540, 480), xy(540, 540), xy(740, 540), xy(740, 480), xy(700, 460)]
  :pan    => [xy(560, 460), xy(520, 480), xy(520, 540), xy(760, 540), xy(760, 480), xy(720, 460)]
  :jar    => [xy(580, 320), xy(580, 540), xy(700, 540), xy(700, 320)]
  :tube   => [xy(600, 300), xy(600, 540), xy(680, 540), xy(680, 300)]
  :funnel => [xy(540, 340), xy(600, 380), xy(600, 540), xy(680, 540), xy(680, 380), xy(740, 340)]
  :bottle => [xy(600, 380), xy(600, 420), xy(540, 460), xy(540, 540), xy(740, 540), xy(740, 460), xy(680, 420), xy(680, 380)]
  :flagon => [xy(600, 340), xy(600, 380), xy(560, 420), xy(560, 540), xy(720, 540), xy(720, 420), xy(680, 380), xy(680, 340)]
}

// A plain cup, as it's drawn in mid-air.
pub fn cup(left: F64, width: F64, depth: F64) -> List<Point> {
  [xy(left, 200), xy(left, 200.0 + depth), xy(left + width, 200.0 + depth), xy(left + width, 200)]
}

// What a line lands as in an empty room. These two fail with a Problem if it's refused.
pub fn by_keys(corners: [Point]) -> Vessel { new_pot(:pinned(corners), []).vessel() }
pub fn by_pointer(stroke: [Point]) -> Vessel { new_pot(:swept(stroke), []).vessel() }

pub fn pinned(pins: [Point], shift: Int = 0, beside: List<Pot> = []) -> Pot {
  new_pot(:pinned(shifted(pins, F64(shift))), beside) catch problem { panic("{problem.advice}") }
}

pub fn pot(sample: Sample, shift: Int = 0, beside: List<Pot> = []) -> Pot {
  pinned(corners(sample), shift: shift, beside: beside)
}

pub fn from_either_end(corners: [Point]) -> List<Point> {
  if each(true, false) { corners } else { corners.reversed() }
}

// What a pointer reports as it goes straight from each corner to the next, in steps of about 5.
pub fn traced(corners: [Point]) -> List<Point> {
  corners[..1] + segments(corners).flat_map(leg => {
    steps = (leg.length() / 5.0).round().to_int_clamped(low: 1)
    List.filled_by(steps, i => leg.at(F64(i + 1) / F64(steps)))
  })
}

pub const crock: List<Point> = [
  xy(580, 280), xy(580, 500), xy(620, 540), xy(660, 540), xy(700, 500), xy(700, 280),
]

// The same drawing, with one more corner along its second stretch.
pub const crock_with_extra_corner: List<Point> = crock[..2] + [xy(600, 520)] + crock[2..]

// That drawing as it used to be saved. Squashing took the extra corner off its side.
pub const kinked_crock = Pot {
  color: :teal,
  line: [
    xy(580, 310), xy(580, 513), xy(600, 532), xy(620, 550), xy(660, 550), xy(700, 513),
    xy(700, 310),
  ],
}
