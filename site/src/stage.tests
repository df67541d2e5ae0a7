// Putting pots away, and dragging them by their handles.
import test_tabs { BrowserTab, css, wait }
import ./player {
  comes_to_say, drag_through, draw, gauge, gauge_in_nap, go_home, handle, is_ginger, is_teal, open,
  open_at_home, open_idle_at_home, pixels, places, point, pot_names, pot_sizes, pour_at,
  press_handle, return_to_rug, room, saved_cups, story,
}
import ./rules/pots { Color }
import ./rules/samples { cup }

with test_tabs

test "the cat naps in a drawn pot, and flops to the floor when it's put away" {
  set_time_limit(120s)
  tab = open()
  go_home(tab)
  wait(3s)
  drag_through(tab, cup(600, 130, 110))
  wait(500ms)
  expect pot_names(tab) == ["teal pot"] and is_teal(tab, 600, 500) and not is_teal(tab, 600, 250)
  pour_at(tab, 665)
  expect comes_to_say(tab, "The cat fits! Custard is asleep in the teal pot.")
  tab.click("Put away the teal pot")
  wait(3s)
  expect pot_names(tab) == [] and is_ginger(tab, 645, 515) and gauge(tab) == 0

  // A pot that's drawn on top of her sends her back to the rug.
  drag_through(tab, cup(600, 130, 110))
  wait(3s)
  expect is_ginger(tab, 150, 515) and not is_ginger(tab, 645, 515)
}

// The second click lands on the same spot, whatever has moved there since the first.
fn click_twice(tab: BrowserTab, target: Str) {
  tab.point_at(target, 20, 10)
  for _ in 0..2 {
    tab.pointer_down()
    tab.pointer_up()
    wait(150ms)
  }
}

test "a double click puts away just one pot" {
  set_time_limit(120s)
  tab = open()
  go_home(tab)
  for _ in 0..3 { drag_through(tab, cup(330, 100, 100)) }
  click_twice(tab, "Put away the teal pot")
  expect pot_names(tab) == ["plum pot", "gold pot"]
}

test "whichever pots there are, pressing a pot's button twice puts away that pot and no other" {
  set_time_limit(120s)
  by_keys = each(false, true)
  tab = open_idle_at_home()
  for chosen in 1..16 {
    colors = Color.all.filter(color => (chosen >> Int(color)) & 1 == 1)
    for color in colors {
      tab.store(:local, "pots", saved_cups(colors))
      button = "Put away the {color.name} pot"
      if by_keys {
        tab.press_in(button, "enter")
        tab.press("enter")
      } else {
        click_twice(tab, button)
      }

      expect tab.stored(:local, "pots") == saved_cups(colors.filter(other => other != color))
    }
  }
}

test "a pot follows its handle along the floor, is saved there, and is as snug as before" {
  set_time_limit(180s)
  tab = open_at_home()
  draw(tab, :tray)
  lounging = story(tab)
  (x, y) = press_handle(tab, :teal)
  expect x.is_near(640.0, 1.0) and 560.0 < y < 620.0
  point(tab, x + 100.0, y - 50.0)
  wait(200ms)
  expect places(tab) == [(660.0, 820.0)] and story(tab) == lounging
  expect is_teal(tab, 660, 500) and is_teal(tab, 740, 550) and not is_teal(tab, 560, 500)
  tab.pointer_up()
  expect pot_sizes(tab) == ["32 cm wide, 16 high, mouth 32"]
  expect tab.count(css(".toast")) == 0 and is_ginger(tab, 150, 515)
  tab.reload()
  return_to_rug(tab)
  pour_at(tab, 740)
  expect gauge_in_nap(tab).all(shown => 62 <= shown <= 66)
}

test "a pot keeps up with a finger's flick, and stops at either end of the floor" {
  set_time_limit(120s)
  tab = open_idle_at_home()
  if each(false, true) { tab.resize(360, 740) }
  draw(tab, :tray)
  grip = tab.bounding_box(handle(:teal))
  expect grip.width >= 44.0 and grip.height >= 44.0
  tab.finger_down(handle(:teal), 22, 42)
  tab.finger_move(room(), pixels(tab, 1000), pixels(tab, 590))
  tab.finger_up()
  expect places(tab) == [(820.0, 980.0)]
  (_, y) = press_handle(tab, :teal)
  point(tab, 0, y)
  expect places(tab) == [(320.0, 480.0)]
}

test "a dragged pot stops at the usual gap from another, and its buttons go on from there" {
  set_time_limit(120s)
  tab = open_idle_at_home()
  draw(tab, :tray)
  draw(tab, :jar, shift: 220)
  (_, y) = press_handle(tab, :teal)
  point(tab, 1000, y)
  tab.pointer_up()
  expect places(tab) == [(608.0, 768.0), (800.0, 920.0)]
  tab.click("Move right: teal pot")
  expect places(tab) == [(608.0, 768.0), (800.0, 920.0)]
  tab.click("Move left: teal pot")
  expect places(tab) == [(588.0, 748.0), (800.0, 920.0)]
  (x, _) = press_handle(tab, :plum)
  point(tab, x + 30.0, y)
  expect places(tab) == [(588.0, 748.0), (830.0, 950.0)]
}

test "where two handles overlap on a small screen, a press takes the nearer pot" {
  set_time_limit(120s)
  tab = open_idle_at_home()
  tab.resize(320, 640)
  for shift in [0, 20] { draw(tab, :tube, shift: shift) }
  expect places(tab) == [(600.0, 680.0), (712.0, 792.0)]
  pressed = tab.bounding_box(room()).x + pixels(tab, 688)
  (teal, plum) = (tab.bounding_box(handle(:teal)), tab.bounding_box(handle(:plum)))
  expect plum.x < pressed < teal.x + teal.width

  // The plum pot's handle is the one on top.
  tab.point_at(handle(:plum), pressed - plum.x, 10)
  tab.pointer_down()
  point(tab, 588, 590)
  tab.pointer_up()
  expect places(tab) == [(500.0, 580.0), (712.0, 792.0)]
}

test "she sleeps on, just as snug, while her pot is dragged" {
  set_time_limit(180s)
  tab = open_at_home()
  draw(tab, :jar)
  pour_at(tab, 640)
  shown = gauge_in_nap(tab).last()
  expect shown is some(70..=74)
  (x, y) = press_handle(tab, :teal)
  for dragged in [5.0, 10.0, 60.0, 199.0, 200.0] {
    point(tab, x + dragged, y)
    for _ in 0..2 {
      expect story(tab) == "The cat fits! Custard is asleep in the teal pot."
      expect gauge(tab) == shown
      wait(100ms)
    }
  }

  tab.pointer_up()
  expect places(tab) == [(780.0, 900.0)]
    and is_ginger(tab, 840, 520)
    and not is_ginger(tab, 640, 520)
}

test "a second finger moves no pot, and a drag ends when it's interrupted or its pot goes" {
  set_time_limit(120s)
  tab = open_idle_at_home()
  tab.store(:local, "pots", saved_cups([:teal, :rose]))
  tab.finger_down(handle(:teal), 22, 20)
  tab.finger_down(handle(:rose), 22, 20, finger: 2)
  tab.finger_move(room(), pixels(tab, 900), pixels(tab, 590), finger: 2)
  tab.finger_up(finger: 2)
  tab.finger_move(room(), pixels(tab, 480), pixels(tab, 590))
  tab.cancel_touch()
  expect places(tab) == [(430.0, 530.0), (780.0, 880.0)]
  tab.finger_down(handle(:teal), 22, 20)
  tab.store(:local, "pots", saved_cups([:rose]))
  tab.finger_move(room(), pixels(tab, 600), pixels(tab, 590))
  tab.finger_up()
  drag_through(tab, cup(400, 100, 100))
  expect places(tab) == [(780.0, 880.0), (400.0, 500.0)]
}
