// Drawing pots at home, and dragging them by their handles.
import json
import test_tabs { BrowserTab, css, wait }
import ./player {
  comes_to_say, drag_through, draw, gauge, gauge_in_nap, go_home, handle, is_ginger, is_teal, open,
  open_at_home, open_idle, open_idle_at_home, pin, pixels, places, point, pot_names, pot_sizes,
  pour_at, press_handle, return_to_rug, room, saved_pots, story,
}
import ./rules/pieces { Color, Pot }
import ./rules/samples { cup }

with test_tabs

test "the cat naps in a drawn pot, and flops to the floor when it's put away" {
  set_time_limit(120s)
  tab = open()
  go_home(tab)
  wait(3s)
  drag_through(tab, cup(600, 130, 110))
  wait(500ms)
  expect pot_names(tab) == ["teal pot"] and is_teal(tab, 600, 500) and not is_teal(tab, 600, 250)
  pour_at(tab, 665)
  expect comes_to_say(tab, "The cat fits! Custard is asleep in the teal pot.")
  tab.click("Put away the teal pot")
  wait(3s)
  expect pot_names(tab) == [] and is_ginger(tab, 645, 515) and gauge(tab) == 0

  // A pot that's drawn on top of her sends her back to the rug.
  drag_through(tab, cup(600, 130, 110))
  wait(3s)
  expect is_ginger(tab, 150, 515) and not is_ginger(tab, 645, 515)
}

fn press_all(tab: BrowserTab, keys: [(Str, Int)]) {
  for (key, times) in keys {
    for _ in 0..times { tab.press(key) }
  }
}

test "a pot can be drawn with the keyboard alone" {
  set_time_limit(120s)
  tab = open_idle_at_home()
  tab.press_in(room(), "d")
  press_all(tab, [("space", 1), ("down", 5), ("space", 1), ("right", 6), ("space", 1), ("up", 5)])
  tab.press("enter")
  expect pot_names(tab) == ["teal pot"]
}

test "each pot shows its width, its height and its mouth" {
  set_time_limit(120s)
  tab = open_idle_at_home()
  draw(tab, :tub)
  draw(tab, :jar, shift: 220)
  expect pot_sizes(tab) == ["40 cm wide, 16 high, mouth 24", "24 cm wide, 44 high, mouth 24"]
}

test "a drawing by keys shows its pen, outlasts a loss of focus, and is dropped by Escape" {
  set_time_limit(120s)
  tab = open()
  tab.press_in(room(), "d")
  wait(200ms)
  expect not is_ginger(tab, 580, 300)
  go_home(tab)
  wait(3s)
  tab.press_in(room(), "d")
  press_all(tab, [("space", 1), ("down", 5)])
  tab.focus("Serve dinner")
  wait(200ms)
  expect is_ginger(tab, 580, 400) and not is_ginger(tab, 580, 300)
  tab.press_in(room(), "escape")
  wait(200ms)
  expect not is_ginger(tab, 580, 400) and pot_names(tab) == [] and tab.count(css(".toast")) == 0
}

test "the keys draw the same pot, or get the same advice, as a pointer that visits those corners" {
  set_time_limit(120s)
  corners: List<Point> = each(
    [xy(460, 300), xy(460, 400), xy(580, 400), xy(580, 300)],
    [xy(760, 260), xy(720, 320), xy(780, 400), xy(640, 400), xy(680, 320), xy(660, 260)],
    [xy(580, 300), xy(580, 320), xy(700, 320), xy(700, 300)],
  )
  tabs = ["pointer", "keys"].map(browser => test_tabs.open_tab("/", browser: browser))
  for tab in tabs {
    tab.set_frame_rate(1)
    go_home(tab)
  }

  drag_through(tabs[0], corners)
  pin(tabs[1], corners)
  expect tabs[1].stored(:local, "pots") == tabs[0].stored(:local, "pots")
  expect tabs[1].texts(css(".toast")) == tabs[0].texts(css(".toast"))
  expect pot_names(tabs[1]).size + tabs[1].count(css(".toast")) == 1
}

test "a poor drawing gets advice, and so does one pot too many" {
  set_time_limit(120s)
  tab = open()
  go_home(tab)
  drag_through(tab, cup(600, 130, 10))
  expect pot_names(tab) == [] and tab.has_text(css(".toast"), "Draw it deeper")
  for _ in 0..4 { drag_through(tab, cup(330, 100, 100)) }
  expect pot_names(tab) == ["teal pot", "plum pot", "gold pot", "rose pot"]
    and tab.count(css(".toast")) == 1
  drag_through(tab, cup(870, 100, 100))
  expect pot_names(tab).size == 4 and tab.has_text(css(".toast"), "Four pots is plenty")
}

test "a click, or a drawing that's interrupted, leaves nothing behind" {
  set_time_limit(120s)
  tab = open()
  go_home(tab)
  drag_through(tab, cup(600, 0, 0))
  point(tab, 600, 200)
  tab.pointer_down()
  point(tab, 650, 400)
  point(tab, 750, 200)
  tab.press("escape")
  tab.pointer_up()
  expect pot_names(tab) == [] and tab.count(css(".toast")) == 0
}

test "pots last through a reload, and two tabs share them" {
  set_time_limit(120s)
  (first, second) = (open(), open())
  go_home(first)
  go_home(second)
  drag_through(first, cup(400, 130, 110))
  drag_through(second, cup(700, 130, 110))
  wait(1s)
  expect is_teal(second, 400, 500)
  first.reload()
  go_home(first)
  expect pot_names(first) == ["teal pot", "plum pot"]
}

// The second click lands on the same spot, whatever has moved there since the first.
fn click_twice(tab: BrowserTab, target: Str) {
  tab.point_at(target, 20, 10)
  for _ in 0..2 {
    tab.pointer_down()
    tab.pointer_up()
    wait(150ms)
  }
}

test "a double click puts away just one pot" {
  set_time_limit(120s)
  tab = open()
  go_home(tab)
  for _ in 0..3 { drag_through(tab, cup(330, 100, 100)) }
  click_twice(tab, "Put away the teal pot")
  expect pot_names(tab) == ["plum pot", "gold pot"]
}

fn saved_cups(colors: [Color]) -> Text {
  json.encode(colors.map(color => {
    left = 330.0 + 150.0 * F64(Int(color))
    Pot { ..samples.pinned(cup(left, 100, 100)), color }
  }))
}

test "whichever pots there are, pressing a pot's button twice puts away that pot and no other" {
  set_time_limit(120s)
  by_keys = each(false, true)
  tab = open_idle_at_home()
  for chosen in 1..16 {
    colors = Color.all.filter(color => (chosen >> Int(color)) & 1 == 1)
    for color in colors {
      tab.store(:local, "pots", saved_cups(colors))
      button = "Put away the {color.name} pot"
      if by_keys {
        tab.press_in(button, "enter")
        tab.press("enter")
      } else {
        click_twice(tab, button)
      }

      expect tab.stored(:local, "pots") == saved_cups(colors.filter(other => other != color))
    }
  }
}

test "a tab that hasn't heard of another's pot yet draws its own beside it, in the next color" {
  set_time_limit(120s)
  tab = open_idle_at_home()
  tab.store(:local, "pots", saved_cups([:teal]), is_heard: false)
  drag_through(tab, cup(330, 100, 100))
  saved = saved_pots(tab)
  expect saved.map(pot => (pot.color, pot.line[0].x)) == [(:teal, 330.0), (:plum, 462.0)]
}

test "a tab that hasn't heard that a pot was redrawn doesn't put away the new one" {
  set_time_limit(120s)
  tab = open_idle_at_home()
  drag_through(tab, cup(600, 130, 110))
  tab.store(:local, "pots", saved_cups([:teal]), is_heard: false)
  tab.click("Put away the teal pot")
  expect tab.stored(:local, "pots") == saved_cups([:teal])
}

test "a pot that was saved before there were orders opens, and goes even after an unheard first nap" {
  set_time_limit(120s)
  tab = open_idle()
  line = `[{"x":330,"y":450},{"x":330,"y":550},{"x":430,"y":550},{"x":430,"y":450}]`
  tab.store(:local, "pots", `[{"color":"teal","line":` + line + "}]")
  go_home(tab)
  expect pot_names(tab) == ["teal pot"]
  napped_in = `[{"color":"teal","has_had_first_nap":true,"line":` + line + "}]"
  tab.store(:local, "pots", napped_in, is_heard: false)
  tab.click("Put away the teal pot")
  expect tab.stored(:local, "pots") == "[]"
}

test "a tab that hasn't heard of another's dinners yet still changes them by one" {
  set_time_limit(120s)
  (elsewhere, button, expected) = each(
    (6, "Serve dinner", 7),
    (6, "Walk one off", 5),
    (8, "Serve dinner", 8),
    (0, "Walk one off", 0),
  )
  tab = open_idle()
  tab.click("Serve dinner")
  tab.store(:local, "dinners", "{elsewhere}", is_heard: false)
  tab.click(button)
  expect tab.stored(:local, "dinners") == "{expected}"
}

test "saved values that make no sense are ignored" {
  set_time_limit(120s)
  tab = test_tabs.open_blank_tab()
  tab.store(:local, "dinners", "2.5")
  tab.store(
    :local,
    "pots",
    `[{"color":"teal","line":[{"x":0,"y":110},{"x":999,"y":110},{"x":9,"y":9}]}]`,
  )
  tab.visit("/")
  go_home(tab)
  expect pot_names(tab) == [] and tab.texts(css("#weight")) == ["3.2 kg of cat"]
}

test "dinners and pots still work when the browser won't save them" {
  set_time_limit(120s)
  tab = open()
  tab.set_storage_full(true)
  go_home(tab)
  for _ in 0..2 {
    tab.click("Serve dinner")
    drag_through(tab, cup(600, 130, 110))
  }

  wait(500ms)
  expect pot_names(tab) == ["teal pot", "plum pot"]
    and tab.texts(css("#weight")) == ["4.0 kg of cat"]
}

test "a pot follows its handle along the floor, is saved there, and is as snug as before" {
  set_time_limit(180s)
  tab = open_at_home()
  draw(tab, :tray)
  lounging = story(tab)
  (x, y) = press_handle(tab, :teal)
  expect x.is_near(640.0, 1.0) and 560.0 < y < 620.0
  point(tab, x + 100.0, y - 50.0)
  wait(200ms)
  expect places(tab) == [(660.0, 820.0)] and story(tab) == lounging
  expect is_teal(tab, 660, 500) and is_teal(tab, 740, 550) and not is_teal(tab, 560, 500)
  tab.pointer_up()
  expect pot_sizes(tab) == ["32 cm wide, 16 high, mouth 32"]
  expect tab.count(css(".toast")) == 0 and is_ginger(tab, 150, 515)
  tab.reload()
  return_to_rug(tab)
  pour_at(tab, 740)
  expect gauge_in_nap(tab).all(shown => 62 <= shown <= 66)
}

test "a pot keeps up with a finger's flick, and stops at either end of the floor" {
  set_time_limit(120s)
  tab = open_idle_at_home()
  if each(false, true) { tab.resize(360, 740) }
  draw(tab, :tray)
  grip = tab.bounding_box(handle(:teal))
  expect grip.width >= 44.0 and grip.height >= 44.0
  tab.finger_down(handle(:teal), 22, 42)
  tab.finger_move(room(), pixels(tab, 1000), pixels(tab, 590))
  tab.finger_up()
  expect places(tab) == [(820.0, 980.0)]
  (_, y) = press_handle(tab, :teal)
  point(tab, 0, y)
  expect places(tab) == [(320.0, 480.0)]
}

test "a dragged pot stops at the usual gap from another, and its buttons go on from there" {
  set_time_limit(120s)
  tab = open_idle_at_home()
  draw(tab, :tray)
  draw(tab, :jar, shift: 220)
  (_, y) = press_handle(tab, :teal)
  point(tab, 1000, y)
  tab.pointer_up()
  expect places(tab) == [(608.0, 768.0), (800.0, 920.0)]
  tab.click("Move right: teal pot")
  expect places(tab) == [(608.0, 768.0), (800.0, 920.0)]
  tab.click("Move left: teal pot")
  expect places(tab) == [(588.0, 748.0), (800.0, 920.0)]
  (x, _) = press_handle(tab, :plum)
  point(tab, x + 30.0, y)
  expect places(tab) == [(588.0, 748.0), (830.0, 950.0)]
}

test "where two handles overlap on a small screen, a press takes the nearer pot" {
  set_time_limit(120s)
  tab = open_idle_at_home()
  tab.resize(320, 640)
  for shift in [0, 20] { draw(tab, :tube, shift: shift) }
  expect places(tab) == [(600.0, 680.0), (712.0, 792.0)]
  pressed = tab.bounding_box(room()).x + pixels(tab, 688)
  (teal, plum) = (tab.bounding_box(handle(:teal)), tab.bounding_box(handle(:plum)))
  expect plum.x < pressed < teal.x + teal.width

  // The plum pot's handle is the one on top.
  tab.point_at(handle(:plum), pressed - plum.x, 10)
  tab.pointer_down()
  point(tab, 588, 590)
  tab.pointer_up()
  expect places(tab) == [(500.0, 580.0), (712.0, 792.0)]
}

test "she sleeps on, just as snug, while her pot is dragged" {
  set_time_limit(180s)
  tab = open_at_home()
  draw(tab, :jar)
  pour_at(tab, 640)
  shown = gauge_in_nap(tab).last()
  expect shown is some(70..=74)
  (x, y) = press_handle(tab, :teal)
  for dragged in [5.0, 10.0, 60.0, 199.0, 200.0] {
    point(tab, x + dragged, y)
    for _ in 0..2 {
      expect story(tab) == "The cat fits! Custard is asleep in the teal pot."
      expect gauge(tab) == shown
      wait(100ms)
    }
  }

  tab.pointer_up()
  expect places(tab) == [(780.0, 900.0)]
    and is_ginger(tab, 840, 520)
    and not is_ginger(tab, 640, 520)
}

test "a second finger moves no pot, and a drag ends when it's interrupted or its pot goes" {
  set_time_limit(120s)
  tab = open_idle_at_home()
  tab.store(:local, "pots", saved_cups([:teal, :rose]))
  tab.finger_down(handle(:teal), 22, 20)
  tab.finger_down(handle(:rose), 22, 20, finger: 2)
  tab.finger_move(room(), pixels(tab, 900), pixels(tab, 590), finger: 2)
  tab.finger_up(finger: 2)
  tab.finger_move(room(), pixels(tab, 480), pixels(tab, 590))
  tab.cancel_touch()
  expect places(tab) == [(430.0, 530.0), (780.0, 880.0)]
  tab.finger_down(handle(:teal), 22, 20)
  tab.store(:local, "pots", saved_cups([:rose]))
  tab.finger_move(room(), pixels(tab, 600), pixels(tab, 590))
  tab.finger_up()
  drag_through(tab, cup(400, 100, 100))
  expect places(tab) == [(780.0, 880.0), (400.0, 500.0)]
}
