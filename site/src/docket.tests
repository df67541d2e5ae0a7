import test_tabs { BrowserTab, css, wait }
import ./player {
  choose, conditions, draw, expect_bench_in_view, frame, go_to, is_at_home, is_in_view, open_idle,
  open_idle_at_home, pixels, remark, room, store_orders,
}
import ./rules/geometry { Point, xy }
import ./rules/orders { Order }
import ./rules/samples { Sample }

with test_tabs

test "choosing an order, by pointer or keys, goes to the drawing room and lists its conditions" {
  set_time_limit(120s)
  tab = open_idle()
  expect conditions(tab) == [] and not is_at_home(tab)
  if each(true, false) { choose(tab, :retort) } else { tab.press_in(frame(:retort), "enter") }
  expect is_at_home(tab) and tab.is_focused(room())
  expect tab.texts(css(".docket h2")) == ["Dr. Quill's retort"]
  expect conditions(tab)
    == ["Not met: At least twice as wide as its mouth: no pot", "Not met: At least 85% snug: 0%"]
  draw(tab, :bottle)
  expect conditions(tab)[0] == "Met: At least twice as wide as its mouth: 40 cm, mouth 16"
  expect remark(tab) == "These figures are for the teal pot. She has to nap in it."
}

test "one order is chosen at most, until it's set aside, and that lasts through a reload" {
  set_time_limit(120s)
  tab = open_idle()
  choose(tab, :pie_dish)
  choose(tab, :planter)
  tab.reload()
  expect tab.texts(css(".orders [aria-current=true] strong")) == ["planter"] and is_at_home(tab)
  go_to(tab, "Mr. Sato")
  expect remark(tab) == "Only a pot that you draw can fill it."
  tab.click("Set aside")
  expect conditions(tab) == [] and tab.count(css(".orders [aria-current=true]")) == 0
  tab.reload()
  expect conditions(tab) == [] and not is_at_home(tab)
}

test "only the dinners that have gone down count" {
  set_time_limit(120s)
  tab = open_idle()
  choose(tab, :bread_crock)

  // All eight are served at once, and she digests one in each frame.
  tab.store(:local, "dinners", "8")
  expect tab.count(css(".is-eaten")) == 8 and conditions(tab)[0].starts_with("Not met: 8 dinners")
  wait(7s)
  expect conditions(tab)[0] == "Met: 8 dinners: 8"
}

test "the conditions are in view with the room, even on a phone" {
  set_time_limit(120s)
  (width, height) = each((360, 640), (740, 360), (844, 390), (1280, 720))
  tab = open_idle()
  tab.resize(width, height)
  for order in [Order.box, Order.spare_bed] {
    choose(tab, order)
    wait(1s)
    (stage, docket) = (tab.bounding_box(room()), tab.bounding_box(css(".docket")))
    expect not stage.overlaps(docket) and not tab.overflows_horizontally(css("html"))
    for part in [stage, docket] {
      expect part.y.round() >= 0.0 and (part.y + part.height).round() <= F64(height)
    }
  }
}

// Each order holds one of the samples, and the box's is the jar.
fn fill_every_order(tab: BrowserTab) {
  store_orders(tab, Order.all.map(order => (order, samples.pot(Sample.all[Int(order)]))))
}

test "the whole of a filled order's card is in view, even on a small phone on its side" {
  set_time_limit(120s)
  (width, height) = each((740, 360), (667, 375), (640, 360), (844, 390), (360, 640))
  tab = open_idle_at_home()
  draw(tab, :jar)
  fill_every_order(tab)
  tab.resize(width, height)
  for order in Order.all {
    choose(tab, order)
    expect tab.is_visible("Filled at 100%")
    expect_bench_in_view(tab, width, height)
  }
}

test "on a wide screen, choosing an order from below shows all the words about her too" {
  set_time_limit(120s)
  (width, height) = each((1366, 768), (1280, 720), (1920, 1080), (900, 600))
  tab = open_idle()
  tab.resize(width, height)

  // The browser scrolls differently if some of the room still shows.
  for depth in [100.0, 300.0, 500.0, 2000.0] {
    tab.scroll_by(css(".orders h2"), 0, -3000)
    tab.scroll_by(room(), 0, 150.0 + depth)
    expect not is_in_view(tab, css(".story"), width, height)
    choose(tab, :pie_dish)
    expect_bench_in_view(tab, width, height)
    expect is_in_view(tab, css(".story"), width, height)
    tab.click("Set aside")
  }
}

fn is_guide(tab: BrowserTab, point: Point) -> Bool {
  color = tab.color_at(room(), pixels(tab, point.x), pixels(tab, point.y))
  color.a > 128 and color.b - color.r > 80
}

// Each point is in the first dash of a guide. Pots stand on 550, and widths are centered on 640.
test "limits on size are drawn in the drawing room, while their order is chosen" {
  set_time_limit(120s)
  case: (Order, List<Point>) = each(
    (Order.pie_dish, [xy(326, 460)]),
    (Order.petri_dish, [xy(326, 460)]),
    (Order.umbrella_stand, [xy(326, 350), xy(585, 316), xy(695, 316)]),
    (Order.planter, [xy(545, 338), xy(735, 338)]),
    (Order.retort, [xy(595, 338), xy(685, 338), xy(550, 436), xy(730, 436)]),
  )
  (order, points) = case
  tab = open_idle()
  choose(tab, order)
  wait(1s)
  expect points.all(point => is_guide(tab, point))
  tab.click("Set aside")
  wait(1s)
  expect not points.any(point => is_guide(tab, point))
}
