// What a person does to the page and reads from it, in the room's own coordinates.
import json
import test_tabs { BrowserTab, css, role, wait }
import ./rules/album { Photo }
import ./rules/figure { Figure }
import ./rules/geometry { Point, xy }
import ./rules/handling
import ./rules/ledger { Delivery }
import ./rules/orders { Order }
import ./rules/pots { Color, Pot }
import ./rules/samples { Sample, cup }

pub fn room() -> Text { css("#room") }

pub fn pixels(tab: BrowserTab, units: F64) -> F64 {
  units * tab.bounding_box(room()).width / 1000.0
}

// Opens the page, and waits for the cat to land. A low frame rate makes the waits cheaper.
pub fn open() -> BrowserTab {
  tab = test_tabs.open_tab("/")
  tab.set_frame_rate(10)
  wait(3s)
  tab
}

pub fn open_at_home() -> BrowserTab {
  tab = test_tabs.open_tab("/")
  tab.set_frame_rate(10)
  return_to_rug(tab)
  tab
}

// For a test in which the cat plays no part.
pub fn open_idle() -> BrowserTab {
  tab = test_tabs.open_tab("/")
  tab.set_frame_rate(1)
  tab
}

pub fn open_idle_at_home() -> BrowserTab {
  tab = open_idle()
  go_home(tab)
  tab
}

pub fn go_to(tab: BrowserTab, place: Str) { tab.click(role(:tab, place)) }

pub fn go_home(tab: BrowserTab) { go_to(tab, "Draw your own") }

// She drops in above the rug whenever the room changes.
pub fn return_to_rug(tab: BrowserTab) {
  go_to(tab, "Nana Bea")
  go_home(tab)
  wait(3s)
}

pub fn serve(tab: BrowserTab, dinners: Int) {
  for _ in 0..dinners { tab.click("Serve dinner") }
  wait(2s)
}

pub fn point(tab: BrowserTab, x: F64, y: F64) {
  tab.point_at(room(), pixels(tab, x), pixels(tab, y))
}

// Lifts the cat from where she lands at a neighbor's, and holds her above `x`.
pub fn dangle_over(tab: BrowserTab, x: F64) {
  point(tab, 165, 520)
  tab.pointer_down()
  point(tab, x, 80)
  wait(5s)
}

pub fn pour_at(tab: BrowserTab, x: F64) {
  dangle_over(tab, x)
  tab.pointer_up()
}

pub fn draw(tab: BrowserTab, sample: Sample, shift: Int = 0) {
  pin(tab, samples.corners(sample), shift: shift)
}

// The pen starts at (580, 300), and each press of an arrow moves it by 20.
pub fn pin(tab: BrowserTab, corners: [Point], shift: Int = 0) {
  tab.press_in(room(), "d")
  var pen = xy(F64(580 - shift), 300)
  for corner in corners {
    presses = (corner - pen) / 20.0
    (across, down) = (presses.x.to_int_clamped(), presses.y.to_int_clamped())
    for (key, times) in [("right", across), ("left", -across), ("down", down), ("up", -down)] {
      for _ in 0..times { tab.press(key) }
    }

    tab.press("space")
    pen = corner
  }

  tab.press("enter")
}

// Presses at the first place, jumps to each of the others, and lets go at the last.
pub fn drag_through(tab: BrowserTab, stroke: [Point]) {
  scale = pixels(tab, 1.0)
  for i, place in stroke {
    tab.point_at(room(), place.x * scale, place.y * scale)
    if i == 0 { tab.pointer_down() }
  }

  tab.pointer_up()
}

// The same, but the pointer goes from each corner to the next in small steps, as a hand does.
pub fn sweep(tab: BrowserTab, corners: [Point]) { drag_through(tab, samples.traced(corners)) }

pub fn saved_pots(tab: BrowserTab) -> List<Pot> {
  json.try_decode<List<Pot>>(tab.stored(:local, "pots") else "[]") else panic("bad pots")
}

// Where each saved pot stands, from its leftmost corner to its rightmost.
pub fn places(tab: BrowserTab) -> List<(F64, F64)> {
  saved_pots(tab).map(pot => (pot.vessel().bounds().left, pot.vessel().bounds().right))
}

pub fn pot_names(tab: BrowserTab) -> List<Text> { tab.texts(css(".pots div > button")) }

pub fn pot_sizes(tab: BrowserTab) -> List<Text> { tab.texts(css(".pots small")) }

pub fn handle(color: Color) -> Text { css("#handle-{color.name}") }

// Presses the pointer on the middle of a pot's handle, and returns where in the room that is.
pub fn press_handle(tab: BrowserTab, color: Color) -> (F64, F64) {
  tab.hover(handle(color))
  tab.pointer_down()
  (grip, stage) = (tab.bounding_box(handle(color)), tab.bounding_box(room()))
  units = 1000.0 / stage.width
  ((grip.x + grip.width / 2.0 - stage.x) * units, (grip.y + grip.height / 2.0 - stage.y) * units)
}

pub fn story(tab: BrowserTab) -> Text { tab.texts(css(".story")).join("") }

pub fn comes_to_say(tab: BrowserTab, words: Str) -> Bool {
  for _ in 0..40 {
    if story(tab) == words { return true }
    wait(500ms)
  }

  false
}

pub fn gauge(tab: BrowserTab) -> Int {
  tab.texts(css("#snugness"))[0].strip_suffix("%")?.to_int() else panic("the gauge has no number")
}

pub fn is_napping(tab: BrowserTab) -> Bool { story(tab).starts_with("The cat fits!") }

// What the gauge shows in each frame of the first three seconds of her next nap.
pub fn gauge_in_nap(tab: BrowserTab) -> List<Int> {
  var shown = List<Int>()
  for _ in 0..300 {
    if is_napping(tab) { shown.push(gauge(tab)) }
    if shown.size == 30 { return shown }
    wait(100ms)
  }

  panic("she didn't nap")
}

// Each thing that the page says in the time to come, in order.
pub fn told_over(tab: BrowserTab, seconds: Int) -> List<Text> {
  var told: List<Text> = [story(tab)]
  for _ in 0..seconds * 5 {
    wait(200ms)
    words = story(tab)
    if told.last() != words { told.push(words) }
  }

  told
}

// This is true of the fur and its stripes, even through a dish.
pub fn is_ginger(tab: BrowserTab, x: F64, y: F64) -> Bool {
  color = tab.color_at(room(), pixels(tab, x), pixels(tab, y))
  color.r > 190 and color.r - color.b > 110 and 110 < color.g < 185
}

// The canvas spans the room, and the color is in the form 0xrrggbb.
pub fn has_color(tab: BrowserTab, canvas: Str, x: F64, y: F64, wanted: Int) -> Bool {
  color = tab.color_at(canvas, pixels(tab, x), pixels(tab, y))
  Int(color.r) * 0x10000 + Int(color.g) * 0x100 + Int(color.b) == wanted
}

pub fn is_teal(tab: BrowserTab, x: F64, y: F64) -> Bool { has_color(tab, room(), x, y, 0x3fa39b) }

// Whether her fur shows in the middle of a frame's picture, this share of the way down.
pub fn has_cat_in(tab: BrowserTab, picture: Str, down: F64) -> Bool {
  side = tab.bounding_box(picture).width
  color = tab.color_at(picture, side * 0.5, side * down)
  color.a == 255 and color.r - color.b > 50
}

pub fn is_at_home(tab: BrowserTab) -> Bool {
  tab.attribute(role(:tab, "Draw your own"), "aria-selected") == "true"
}

pub fn frame(order: Order) -> Text { css("#order-{order.name} .plain") }

pub fn choose(tab: BrowserTab, order: Order) { tab.click(frame(order)) }

// Each of the chosen order's conditions, as in "Met: 8 dinners: 8".
pub fn conditions(tab: BrowserTab) -> List<Text> {
  (wanted, figures) = (tab.texts(css(".docket .wanted")), tab.texts(css(".docket .figure")))
  List.filled_by(wanted.size, i => {
    mark = tab.name_of(css(".docket li:nth-child({i + 1}) span[role=img]"))
    "{mark}: {wanted[i]}: {figures[i]}"
  })
}

pub fn is_in_view(tab: BrowserTab, target: Str, width: Int, height: Int) -> Bool {
  tab.bounding_boxes(target).all(
    part => part.x.round() >= 0.0
      and (part.x + part.width).round() <= F64(width)
      and part.y.round() >= 0.0
      and (part.y + part.height).round() <= F64(height)
  )
}

// The room and every part of the card are on the screen, and nothing sticks out of the card.
pub fn expect_bench_in_view(tab: BrowserTab, width: Int, height: Int) {
  expect is_in_view(tab, css("#room, .docket, .docket *"), width, height)
  expect not tab.overflows_horizontally(css("html, .docket"))
}

pub fn remark(tab: BrowserTab) -> Text { tab.texts(css(".docket p")).join("") }

// Small cups in a row, each in its own color's place, as they would be saved.
pub fn saved_cups(colors: [Color]) -> Text {
  json.encode(colors.map(color => {
    left = 330.0 + 150.0 * F64(Int(color))
    Pot { ..samples.pinned(cup(left, 100, 100)), color }
  }))
}

pub fn orders_tally(tab: BrowserTab) -> Text { tab.texts(css("#orders-tally"))[0].first_bytes(6) }

// Returns the highest that the gauge showed in the nap, which has to be within 2 of `about`.
pub fn nap_at(tab: BrowserTab, x: F64, about: Int) -> Int {
  pour_at(tab, x)
  highest = gauge_in_nap(tab).max() else 0
  expect (highest - about).abs() <= 2
  highest
}

// Fills each order with its pot, at 100%, as another tab might.
pub fn store_orders(tab: BrowserTab, held: [(Order, Pot)]) {
  photo = Photo { support: 100, figure: Figure.of(handling.arrive([], 0).cat, [], 0.0, 0.0) }
  filled = Map.of(held, ((order, pot)) => (order, Delivery { pot, photo }))
  tab.store(:local, "orders", `{"filled":` + json.encode(filled) + "}")
}
