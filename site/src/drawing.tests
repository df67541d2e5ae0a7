// Drawing pots at home, by pointer and by keys, and how they land.
import test_tabs { BrowserTab, css, wait }
import ./player {
  choose, conditions, drag_through, draw, gauge_in_nap, go_home, is_ginger, open, open_at_home,
  open_idle, open_idle_at_home, pin, pixels, places, point, pot_names, pot_sizes, pour_at, room,
  saved_pots, sweep,
}
import ./rules/geometry { Point, xy }
import ./rules/samples { cup, from_either_end }

with test_tabs

// The corners are given from the left rim, with the bottom at 540, and pots stand on 550.
fn has_landed_with(tab: BrowserTab, corners: [Point]) -> Bool {
  saved_pots(tab).map(pot => pot.line) == [corners.map(corner => corner + xy(0, 10))]
}

test "a large jar that's drawn by keys keeps its neck and its shoulders" {
  set_time_limit(120s)
  jar: List<Point> = [
    xy(600, 300), xy(600, 320), xy(480, 320), xy(480, 540), xy(800, 540), xy(800, 320),
    xy(680, 320), xy(680, 300),
  ]
  tab = open_idle()
  choose(tab, :retort)
  pin(tab, jar)
  expect pot_sizes(tab) == ["64 cm wide, 48 high, mouth 16"] and has_landed_with(tab, jar)
  expect conditions(tab)[0] == "Met: At least twice as wide as its mouth: 64 cm, mouth 16"
}

test "an umbrella stand that's traced along its guides, by mouse or finger, is high enough" {
  set_time_limit(120s)
  stand: List<Point> = [xy(585, 350), xy(585, 550), xy(695, 550), xy(695, 350)]
  tab = open_idle()
  choose(tab, :umbrella_stand)
  if each(true, false) {
    sweep(tab, stand)
  } else {
    for i, corner in stand {
      (across, down) = (pixels(tab, corner.x), pixels(tab, corner.y))
      if i == 0 {
        tab.finger_down(room(), across, down)
      } else {
        tab.finger_move(room(), across, down)
      }
    }

    tab.finger_up()
  }

  expect pot_sizes(tab) == ["22 cm wide, 40 high, mouth 22"]
  expect conditions(tab)[..2]
    == ["Met: At least 40 cm high: 40 cm", "Met: At most 22 cm wide: 22 cm"]
}

test "a planter that's traced to its guides has a wide enough mouth" {
  set_time_limit(120s)
  tab = open_idle()
  choose(tab, :planter)
  sweep(tab, from_either_end([
    xy(545, 350), xy(600, 400), xy(600, 550), xy(680, 550), xy(680, 400), xy(735, 350),
  ]))
  expect pot_sizes(tab) == ["38 cm wide, 40 high, mouth 38"]
  expect conditions(tab)[0] == "Met: A mouth of at least 38 cm: 38 cm"
}

const rimmed_tray: List<Point> = [
  xy(520, 460), xy(560, 460), xy(560, 540), xy(720, 540), xy(720, 460), xy(760, 460),
]

const rimmed_tube: List<Point> = [
  xy(560, 340), xy(600, 340), xy(600, 540), xy(680, 540), xy(680, 340), xy(720, 340),
]

const rimmed_bowl: List<Point> = [
  xy(520, 420), xy(560, 420), xy(560, 500), xy(600, 540), xy(680, 540), xy(720, 500), xy(720, 420),
  xy(760, 420),
]

test "a pot with a flat rim lands with all its corners" {
  set_time_limit(120s)
  (corners, shown) = each(
    (rimmed_tray, "48 cm wide, 16 high, mouth 48"),
    (rimmed_tube, "32 cm wide, 40 high, mouth 32"),
    (rimmed_bowl, "48 cm wide, 24 high, mouth 48"),
  )
  tab = open_idle_at_home()
  pin(tab, from_either_end(corners))
  expect pot_sizes(tab) == [shown] and has_landed_with(tab, corners)
}

test "she naps in a tray with a flat rim" {
  set_time_limit(120s)
  tab = open_at_home()
  pin(tab, rimmed_tray)
  pour_at(tab, 640)
  expect gauge_in_nap(tab).all(shown => 62 <= shown <= 66)
}

// Its shoulders are at 400, and its lips end at `y`.
fn lipped_jar(y: F64) -> List<Point> {
  [xy(600, y), xy(540, 400), xy(540, 540), xy(740, 540), xy(740, 400), xy(680, y)]
}

test "a jar keeps both of its level lips, by keys or by mouse, and even if they dip a little" {
  set_time_limit(120s)
  (is_by_keys, y) = each((true, 400.0), (false, 400.0), (false, 403.0))
  corners = from_either_end(lipped_jar(y))
  tab = open_idle()
  choose(tab, :retort)
  if is_by_keys { pin(tab, corners) } else { sweep(tab, corners) }
  expect pot_sizes(tab) == ["40 cm wide, 28 high, mouth 16"]
  expect conditions(tab)[0] == "Met: At least twice as wide as its mouth: 40 cm, mouth 16"
}

test "lips that curl down are trimmed" {
  set_time_limit(120s)
  tab = open_idle_at_home()
  pin(tab, from_either_end(lipped_jar(420)))
  expect pot_sizes(tab) == ["40 cm wide, 28 high, mouth 40"]
}

fn expect_refused(tab: BrowserTab, advice: Str) {
  toasts = tab.texts(css(".toast"))
  expect pot_sizes(tab) == [] and toasts.size == 1 and toasts[0].starts_with(advice)
}

test "a line that doubles back along its rim is refused as crossing itself" {
  set_time_limit(120s)
  tab = open_idle_at_home()
  pin(tab, [xy(540, 460), xy(500, 460), xy(560, 460), xy(560, 540), xy(720, 540), xy(720, 460)])
  expect_refused(tab, "That line crosses itself.")
}

test "level lips that leave a mouth of 12 cm are refused" {
  set_time_limit(120s)
  tab = open_idle_at_home()
  pin(tab, [xy(600, 400), xy(540, 400), xy(540, 540), xy(740, 540), xy(740, 400), xy(660, 400)])
  expect_refused(tab, "She needs a way in.")
}

test "a stroke takes the place of an unfinished drawing by keys" {
  set_time_limit(120s)
  tab = open_idle_at_home()
  tab.focus(room())
  press_all(tab, [("d", 1), ("space", 1), ("down", 3), ("space", 1)])
  sweep(tab, [xy(760, 450), xy(760, 550), xy(900, 550), xy(900, 450)])
  expect places(tab) == [(760.0, 900.0)] and pot_sizes(tab) == ["28 cm wide, 20 high, mouth 28"]
  expect tab.count(css(".toast")) == 0
}

fn press_all(tab: BrowserTab, keys: [(Str, Int)]) {
  for (key, times) in keys {
    for _ in 0..times { tab.press(key) }
  }
}

test "a pot can be drawn with the keyboard alone" {
  set_time_limit(120s)
  tab = open_idle_at_home()
  tab.press_in(room(), "d")
  press_all(tab, [("space", 1), ("down", 5), ("space", 1), ("right", 6), ("space", 1), ("up", 5)])
  tab.press("enter")
  expect pot_names(tab) == ["teal pot"]
}

test "each pot shows its width, its height and its mouth" {
  set_time_limit(120s)
  tab = open_idle_at_home()
  draw(tab, :tub)
  draw(tab, :jar, shift: 220)
  expect pot_sizes(tab) == ["40 cm wide, 16 high, mouth 24", "24 cm wide, 44 high, mouth 24"]
}

test "a drawing by keys shows its pen, outlasts a loss of focus, and is dropped by Escape" {
  set_time_limit(120s)
  tab = open()
  tab.press_in(room(), "d")
  wait(200ms)
  expect not is_ginger(tab, 580, 300)
  go_home(tab)
  wait(3s)
  tab.press_in(room(), "d")
  press_all(tab, [("space", 1), ("down", 5)])
  tab.focus("Serve dinner")
  wait(200ms)
  expect is_ginger(tab, 580, 400) and not is_ginger(tab, 580, 300)
  tab.press_in(room(), "escape")
  wait(200ms)
  expect not is_ginger(tab, 580, 400) and pot_names(tab) == [] and tab.count(css(".toast")) == 0
}

test "the keys draw the same pot, or get the same advice, as a pointer that visits those corners" {
  set_time_limit(120s)
  corners: List<Point> = each(
    [xy(460, 300), xy(460, 400), xy(580, 400), xy(580, 300)],
    [xy(760, 260), xy(720, 320), xy(780, 400), xy(640, 400), xy(680, 320), xy(660, 260)],
    [xy(580, 300), xy(580, 320), xy(700, 320), xy(700, 300)],
  )
  tabs = ["pointer", "keys"].map(browser => test_tabs.open_tab("/", browser: browser))
  for tab in tabs {
    tab.set_frame_rate(1)
    go_home(tab)
  }

  drag_through(tabs[0], corners)
  pin(tabs[1], corners)
  expect tabs[1].stored(:local, "pots") == tabs[0].stored(:local, "pots")
  expect tabs[1].texts(css(".toast")) == tabs[0].texts(css(".toast"))
  expect pot_names(tabs[1]).size + tabs[1].count(css(".toast")) == 1
}

test "a poor drawing gets advice, and so does one pot too many" {
  set_time_limit(120s)
  tab = open()
  go_home(tab)
  drag_through(tab, cup(600, 130, 10))
  expect pot_names(tab) == [] and tab.has_text(css(".toast"), "Draw it deeper")
  for _ in 0..4 { drag_through(tab, cup(330, 100, 100)) }
  expect pot_names(tab) == ["teal pot", "plum pot", "gold pot", "rose pot"]
    and tab.count(css(".toast")) == 1
  drag_through(tab, cup(870, 100, 100))
  expect pot_names(tab).size == 4 and tab.has_text(css(".toast"), "Four pots is plenty")
}

test "a click, or a drawing that's interrupted, leaves nothing behind" {
  set_time_limit(120s)
  tab = open()
  go_home(tab)
  drag_through(tab, cup(600, 0, 0))
  point(tab, 600, 200)
  tab.pointer_down()
  point(tab, 650, 400)
  point(tab, 750, 200)
  tab.press("escape")
  tab.pointer_up()
  expect pot_names(tab) == [] and tab.count(css(".toast")) == 0
}
