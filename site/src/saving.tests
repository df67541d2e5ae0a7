// What's saved in the browser: reloads, old and damaged saves, full storage, and two tabs at once.
import json
import test_tabs { css, wait }
import ./player {
  choose, dangle_over, drag_through, draw, gauge_in_nap, go_home, is_napping, is_teal, nap_at, open,
  open_at_home, open_idle, open_idle_at_home, orders_tally, pin, places, pot_names, pot_sizes,
  remark, saved_cups, saved_pots, serve, store_orders,
}
import ./rules/pots { Pot }
import ./rules/samples { crock, cup }

with test_tabs

test "pots last through a reload, and two tabs share them" {
  set_time_limit(120s)
  (first, second) = (open(), open())
  go_home(first)
  go_home(second)
  drag_through(first, cup(400, 130, 110))
  drag_through(second, cup(700, 130, 110))
  wait(1s)
  expect is_teal(second, 400, 500)
  first.reload()
  go_home(first)
  expect pot_names(first) == ["teal pot", "plum pot"]
}

test "a pot that was saved before there were orders opens, and goes even after an unheard first nap" {
  set_time_limit(120s)
  tab = open_idle()
  line = `[{"x":330,"y":450},{"x":330,"y":550},{"x":430,"y":550},{"x":430,"y":450}]`
  tab.store(:local, "pots", `[{"color":"teal","line":` + line + "}]")
  go_home(tab)
  expect pot_names(tab) == ["teal pot"]
  napped_in = `[{"color":"teal","has_had_first_nap":true,"line":` + line + "}]"
  tab.store(:local, "pots", napped_in, is_heard: false)
  tab.click("Put away the teal pot")
  expect tab.stored(:local, "pots") == "[]"
}

test "an order's pot that was saved with a corner just off its side is known when it's drawn again" {
  set_time_limit(120s)
  tab = open_idle()
  store_orders(tab, [(:bread_crock, samples.kinked_crock)])
  choose(tab, :box)
  pin(tab, samples.crock_with_extra_corner)
  expect remark(tab) == "The teal pot is Nana Bea's bread crock, so it can't fill this order."
}

test "two orders that were filled by one squashed pot, and that pot, still load as they were saved" {
  set_time_limit(120s)
  tab = open_idle()
  store_orders(tab, [(:bread_crock, samples.pinned(crock)), (:box, samples.kinked_crock)])
  tab.store(:local, "pots", json.encode<List<Pot>>([samples.kinked_crock]))
  saved = ["orders", "pots"].map(key => tab.stored(:local, key))
  tab.reload()
  expect tab.texts(css("#orders-tally"))[0].starts_with("2 of 8")
  expect ["orders", "pots"].map(key => tab.stored(:local, key)) == saved
  choose(tab, :planter)
  expect pot_sizes(tab) == ["24 cm wide, 48 high, mouth 24"]
  expect remark(tab).ends_with("so it can't fill this order.")
}

test "saved values that make no sense are ignored" {
  set_time_limit(120s)
  tab = test_tabs.open_blank_tab()
  tab.store(:local, "dinners", "2.5")
  tab.store(
    :local,
    "pots",
    `[{"color":"teal","line":[{"x":0,"y":110},{"x":999,"y":110},{"x":9,"y":9}]}]`,
  )
  tab.visit("/")
  go_home(tab)
  expect pot_names(tab) == [] and tab.texts(css("#weight")) == ["3.2 kg of cat"]
}

test "dinners and pots still work when the browser won't save them" {
  set_time_limit(120s)
  tab = open()
  tab.set_storage_full(true)
  go_home(tab)
  for _ in 0..2 {
    tab.click("Serve dinner")
    drag_through(tab, cup(600, 130, 110))
  }

  wait(500ms)
  expect pot_names(tab) == ["teal pot", "plum pot"]
    and tab.texts(css("#weight")) == ["4.0 kg of cat"]
}

test "a pot can be moved when the browser won't save it" {
  set_time_limit(120s)
  tab = open_idle_at_home()
  draw(tab, :tray)
  tab.set_storage_full(true)
  for _ in 0..3 { tab.click("Move right: teal pot") }
  tab.set_storage_full(false)
  tab.click("Move right: teal pot")
  expect places(tab) == [(640.0, 800.0)]
}

test "two tabs that nap at the same time both get their photos" {
  set_time_limit(120s)
  (first, second) = (open(), open())
  dangle_over(first, 420)
  dangle_over(second, 610)
  first.pointer_up()
  second.pointer_up()
  wait(6s)
  for tab in [first, second] {
    expect tab.texts(css(".is-filled strong")) == ["mixing bowl", "jam jar"]
  }
}

test "two tabs that nap at the same time fill an order once" {
  set_time_limit(180s)
  tabs = [open_at_home(), open_at_home()]
  draw(tabs[0], :funnel)
  choose(tabs[1], :planter)
  for tab in tabs { dangle_over(tab, 640) }
  for tab in tabs { tab.pointer_up() }
  wait(5s)
  expect tabs.all(tab => is_napping(tab) and orders_tally(tab) == "1 of 8")
  expect tabs.sum(tab => tab.count(css(".toast"))) == 1
}

test "a tab that hasn't heard of another's pot yet draws its own beside it, in the next color" {
  set_time_limit(120s)
  tab = open_idle_at_home()
  tab.store(:local, "pots", saved_cups([:teal]), is_heard: false)
  drag_through(tab, cup(330, 100, 100))
  saved = saved_pots(tab)
  expect saved.map(pot => (pot.color, pot.line[0].x)) == [(:teal, 330.0), (:plum, 462.0)]
}

test "a tab that hasn't heard that a pot was redrawn doesn't put away the new one" {
  set_time_limit(120s)
  tab = open_idle_at_home()
  drag_through(tab, cup(600, 130, 110))
  tab.store(:local, "pots", saved_cups([:teal]), is_heard: false)
  tab.click("Put away the teal pot")
  expect tab.stored(:local, "pots") == saved_cups([:teal])
}

test "a tab that hasn't heard of another's dinners yet still changes them by one" {
  set_time_limit(120s)
  (elsewhere, button, expected) = each(
    (6, "Serve dinner", 7),
    (6, "Walk one off", 5),
    (8, "Serve dinner", 8),
    (0, "Walk one off", 0),
  )
  tab = open_idle()
  tab.click("Serve dinner")
  tab.store(:local, "dinners", "{elsewhere}", is_heard: false)
  tab.click(button)
  expect tab.stored(:local, "dinners") == "{expected}"
}

test "a tab that hasn't heard of another's pot yet still stops short of it" {
  set_time_limit(120s)
  tab = open_idle_at_home()
  draw(tab, :tray)
  tray = samples.pot(:tray)
  both: List<Pot> = [tray, samples.pot(:jar, shift: 180, beside: [tray])]
  tab.store(:local, "pots", json.encode(both), is_heard: false)
  tab.click("Move right: teal pot")
  expect places(tab) == [(568.0, 728.0), (760.0, 880.0)]
}

test "a tab that hasn't heard that its pot has filled one order doesn't fill another with it" {
  set_time_limit(180s)
  tab = open_at_home()
  choose(tab, :pie_dish)
  serve(tab, 2)
  draw(tab, :pan)
  _ = nap_at(tab, 640, about: 69)
  choose(tab, :petri_dish)
  filled = tab.stored(:local, "orders")
  tab.store(:local, "orders", `{"chosen":"petri_dish"}`)
  tab.store(:local, "orders", filled, is_heard: false)
  expect orders_tally(tab) == "0 of 8"
  serve(tab, 6)
  _ = gauge_in_nap(tab)
  expect tab.stored(:local, "orders") == filled and orders_tally(tab) == "1 of 8"
}
