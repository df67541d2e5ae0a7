// A pot lands as it was drawn.
import test_tabs { BrowserTab, css }
import ./player {
  choose, conditions, gauge_in_nap, open_at_home, open_idle, open_idle_at_home, pin, pixels, places,
  pot_sizes, pour_at, room, saved_pots, sweep,
}
import ./rules/geometry { Point, xy }
import ./rules/samples { from_either_end }

with test_tabs

// The corners are given from the left rim, with the bottom at 540, and pots stand on 550.
fn has_landed_with(tab: BrowserTab, corners: [Point]) -> Bool {
  saved_pots(tab).map(pot => pot.line) == [corners.map(corner => corner + xy(0, 10))]
}

test "a large jar that's drawn by keys keeps its neck and its shoulders" {
  set_time_limit(120s)
  jar: List<Point> = [
    xy(600, 300), xy(600, 320), xy(480, 320), xy(480, 540), xy(800, 540), xy(800, 320),
    xy(680, 320), xy(680, 300),
  ]
  tab = open_idle()
  choose(tab, :retort)
  pin(tab, jar)
  expect pot_sizes(tab) == ["64 cm wide, 48 high, mouth 16"] and has_landed_with(tab, jar)
  expect conditions(tab)[0] == "Met: At least twice as wide as its mouth: 64 cm, mouth 16"
}

test "an umbrella stand that's traced along its guides, by mouse or finger, is high enough" {
  set_time_limit(120s)
  stand: List<Point> = [xy(585, 350), xy(585, 550), xy(695, 550), xy(695, 350)]
  tab = open_idle()
  choose(tab, :umbrella_stand)
  if each(true, false) {
    sweep(tab, stand)
  } else {
    for i, corner in stand {
      (across, down) = (pixels(tab, corner.x), pixels(tab, corner.y))
      if i == 0 {
        tab.finger_down(room(), across, down)
      } else {
        tab.finger_move(room(), across, down)
      }
    }

    tab.finger_up()
  }

  expect pot_sizes(tab) == ["22 cm wide, 40 high, mouth 22"]
  expect conditions(tab)[..2]
    == ["Met: At least 40 cm high: 40 cm", "Met: At most 22 cm wide: 22 cm"]
}

test "a planter that's traced to its guides has a wide enough mouth" {
  set_time_limit(120s)
  tab = open_idle()
  choose(tab, :planter)
  sweep(tab, from_either_end([
    xy(545, 350), xy(600, 400), xy(600, 550), xy(680, 550), xy(680, 400), xy(735, 350),
  ]))
  expect pot_sizes(tab) == ["38 cm wide, 40 high, mouth 38"]
  expect conditions(tab)[0] == "Met: A mouth of at least 38 cm: 38 cm"
}

const rimmed_tray: List<Point> = [
  xy(520, 460), xy(560, 460), xy(560, 540), xy(720, 540), xy(720, 460), xy(760, 460),
]

const rimmed_tube: List<Point> = [
  xy(560, 340), xy(600, 340), xy(600, 540), xy(680, 540), xy(680, 340), xy(720, 340),
]

const rimmed_bowl: List<Point> = [
  xy(520, 420), xy(560, 420), xy(560, 500), xy(600, 540), xy(680, 540), xy(720, 500), xy(720, 420),
  xy(760, 420),
]

test "a pot with a flat rim lands with all its corners" {
  set_time_limit(120s)
  (corners, shown) = each(
    (rimmed_tray, "48 cm wide, 16 high, mouth 48"),
    (rimmed_tube, "32 cm wide, 40 high, mouth 32"),
    (rimmed_bowl, "48 cm wide, 24 high, mouth 48"),
  )
  tab = open_idle_at_home()
  pin(tab, from_either_end(corners))
  expect pot_sizes(tab) == [shown] and has_landed_with(tab, corners)
}

test "she naps in a tray with a flat rim" {
  set_time_limit(120s)
  tab = open_at_home()
  pin(tab, rimmed_tray)
  pour_at(tab, 640)
  expect gauge_in_nap(tab).all(shown => 62 <= shown <= 66)
}

// Its shoulders are at 400, and its lips end at `y`.
fn lipped_jar(y: F64) -> List<Point> {
  [xy(600, y), xy(540, 400), xy(540, 540), xy(740, 540), xy(740, 400), xy(680, y)]
}

test "a jar keeps both of its level lips, by keys or by mouse, and even if they dip a little" {
  set_time_limit(120s)
  (is_by_keys, y) = each((true, 400.0), (false, 400.0), (false, 403.0))
  corners = from_either_end(lipped_jar(y))
  tab = open_idle()
  choose(tab, :retort)
  if is_by_keys { pin(tab, corners) } else { sweep(tab, corners) }
  expect pot_sizes(tab) == ["40 cm wide, 28 high, mouth 16"]
  expect conditions(tab)[0] == "Met: At least twice as wide as its mouth: 40 cm, mouth 16"
}

test "lips that curl down are trimmed" {
  set_time_limit(120s)
  tab = open_idle_at_home()
  pin(tab, from_either_end(lipped_jar(420)))
  expect pot_sizes(tab) == ["40 cm wide, 28 high, mouth 40"]
}

fn expect_refused(tab: BrowserTab, advice: Str) {
  toasts = tab.texts(css(".toast"))
  expect pot_sizes(tab) == [] and toasts.size == 1 and toasts[0].starts_with(advice)
}

test "a line that doubles back along its rim is refused as crossing itself" {
  set_time_limit(120s)
  tab = open_idle_at_home()
  pin(tab, [xy(540, 460), xy(500, 460), xy(560, 460), xy(560, 540), xy(720, 540), xy(720, 460)])
  expect_refused(tab, "That line crosses itself.")
}

test "level lips that leave a mouth of 12 cm are refused" {
  set_time_limit(120s)
  tab = open_idle_at_home()
  pin(tab, [xy(600, 400), xy(540, 400), xy(540, 540), xy(740, 540), xy(740, 400), xy(660, 400)])
  expect_refused(tab, "She needs a way in.")
}

test "a stroke takes the place of an unfinished drawing by keys" {
  set_time_limit(120s)
  tab = open_idle_at_home()
  tab.focus(room())
  for key in ["d", "space", "down", "down", "down", "space"] { tab.press(key) }
  sweep(tab, [xy(760, 450), xy(760, 550), xy(900, 550), xy(900, 450)])
  expect places(tab) == [(760.0, 900.0)] and pot_sizes(tab) == ["28 cm wide, 20 high, mouth 28"]
  expect tab.count(css(".toast")) == 0
}
