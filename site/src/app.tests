import test_tabs { css, wait }
import ./player {
  comes_to_say, dangle_over, gauge, go_to, is_ginger, open, open_idle, pixels, point, pour_at, room,
  serve, story, told_over,
}

with test_tabs

const lounging = "Custard lies wherever she lands. Drag her into something."
const dangling = "That's all of her. Lower her into something, and let go."

// This is README.md's first nap.
test "the cat is carried from the floor to the bowl, and falls asleep in it" {
  set_time_limit(120s)
  tab = open()
  expect is_ginger(tab, 150, 515) and not is_ginger(tab, 395, 490)
  expect gauge(tab) == 0
  dangle_over(tab, 420)
  expect story(tab) == dangling and not is_ginger(tab, 150, 515)
  tab.pointer_up()
  expect comes_to_say(tab, "The cat fits! Custard is asleep in the mixing bowl.")
  expect is_ginger(tab, 395, 490) and tab.count(css(".gauge.is-enough")) == 1

  // About 260 of the outline's 430 units lie against the bowl.
  shown = gauge(tab)
  expect 58 <= shown <= 63
  filled = tab.attribute(css(".gauge .level"), "style")
  expect filled == "width: {shown}%;"
}

test "the cat leaves a pot that's too roomy, and says where she's going" {
  set_time_limit(120s)
  tab = open()
  pour_at(tab, 845)
  expect comes_to_say(tab, "The stockpot is too roomy. Custard is off to the jam jar.")
  expect tab.count(css(".gauge.is-enough")) == 0
  expect comes_to_say(tab, "The cat fits! Custard is asleep in the jam jar.")
  expect is_ginger(tab, 600, 500)
}

test "the gauge is dimmed while she slides, and at no other time" {
  set_time_limit(120s)
  tab = open()
  pour_at(tab, 845)
  var seen = List<(Text, Bool)>()
  for _ in 0..100 {
    now = (story(tab), tab.count(css(".is-dimmed .gauge")) == 1)
    if seen.last() != now { seen.push(now) }
    wait(200ms)
  }

  // She announces it before she sets off.
  complaint = "The stockpot is too roomy. Custard is off to the jam jar."
  expect seen == [
    (lounging, false),
    ("Custard is oozing into the stockpot…", false),
    (complaint, false),
    (complaint, true),
    ("Custard is oozing into the jam jar…", false),
    ("The cat fits! Custard is asleep in the jam jar.", false),
  ]
}

test "a cat that slips in off the poster tube's rim stays, and the gauge shows how snug it is" {
  set_time_limit(120s)
  tab = open()
  go_to(tab, "The Okafors")
  wait(3s)
  pour_at(tab, 520)
  expect told_over(tab, 10) == [
    lounging,
    "Custard is oozing into the poster tube…",
    "The cat fits! Custard is asleep in the poster tube.",
  ]
  expect 75 <= gauge(tab) <= 80
}

test "a cat that slips off the outside of the fishbowl lies where she lands, with no complaint" {
  set_time_limit(120s)
  tab = open()
  serve(tab, 6)
  go_to(tab, "Dr. Quill")
  wait(3s)
  pour_at(tab, 329)
  expect told_over(tab, 20) == [lounging, "Custard is oozing into the fishbowl…", lounging]
  expect gauge(tab) == 0 and is_ginger(tab, 220, 510)
}

test "a close fit gets one answer" {
  set_time_limit(120s)
  tab = open()
  serve(tab, 3)
  pour_at(tab, 845)
  expect told_over(tab, 22) == [
    lounging,
    "Custard is oozing into the stockpot…",
    "The stockpot is too roomy. Custard is off to the mixing bowl.",
    "Custard is oozing into the mixing bowl…",
    "The cat fits! Custard is asleep in the mixing bowl.",
  ]
}

test "a drag that misses the cat does nothing" {
  set_time_limit(120s)
  tab = open()
  point(tab, 500, 200)
  tab.pointer_down()
  point(tab, 165, 520)
  expect story(tab) == lounging
}

// README.md gives these keys too.
test "the cat can be poured with the keyboard alone" {
  set_time_limit(120s)
  tab = open()
  tab.focus(room())
  for _ in 0..11 { tab.press("up") }
  for _ in 0..10 { tab.press("right") }
  wait(5s)
  tab.press("space")
  expect comes_to_say(tab, "The cat fits! Custard is asleep in the jam jar.")
}

test "a long press of Space lets go of the cat, and doesn't pick her up again" {
  set_time_limit(120s)
  tab = open()
  tab.press_in(room(), "up")
  tab.key_down("space")
  tab.key_repeat("space")
  tab.key_up("space")
  expect story(tab) == lounging
}

test "a key that picks up or lets go does so once, however long it's held down" {
  set_time_limit(120s)
  tab = open_idle()
  tab.focus(room())
  for key in ["space", "enter"] {
    for is_held in [true, false] {
      tab.key_down(key)
      for _ in 0..3 {
        expect (story(tab) != lounging) == is_held
        tab.key_repeat(key)
      }

      tab.key_up(key)
    }
  }
}

test "an arrow key picks her up unless Ctrl, Alt or Meta is down, and Escape lets her go" {
  set_time_limit(120s)
  tab = open()
  for modifier in ["ctrl", "alt", "meta"] {
    tab.press_in(room(), "{modifier}+up")
    wait(500ms)
    expect story(tab) == lounging and is_ginger(tab, 150, 515)
  }

  tab.press("up")
  expect story(tab) == "Most of Custard would rather stay where she is. Keep lifting."
  tab.press("escape")
  expect story(tab) == lounging
}

test "the cat is let go when the focus leaves the room" {
  set_time_limit(120s)
  tab = open()
  tab.press_in(room(), "up")
  expect story(tab) == "Most of Custard would rather stay where she is. Keep lifting."
  tab.focus(css("[role=tab][aria-selected=true]"))
  expect story(tab) == lounging
}

test "a second finger can't drop the cat, but an interrupted touch does" {
  set_time_limit(120s)
  tab = open()
  tab.finger_down(room(), pixels(tab, 165), pixels(tab, 520))
  tab.finger_move(room(), pixels(tab, 165), pixels(tab, 100))
  wait(3s)
  tab.finger_down(room(), pixels(tab, 165), pixels(tab, 200), finger: 2)
  tab.finger_up(finger: 2)
  expect story(tab) == dangling
  tab.cancel_touch()
  expect story(tab) == lounging
}

test "each household has its own room and dishes" {
  set_time_limit(120s)
  tab = open()
  expect tab.color_at(css("#scenery"), 4, 100).r == 0xfb
  go_to(tab, "Mr. Sato")
  wait(3s)
  expect tab.color_at(css("#scenery"), 4, 100).r == 0xe8
  pour_at(tab, 590)
  expect comes_to_say(tab, "The cat fits! Custard is asleep in the blue vase.")
}

test "dinners fatten the cat up to a limit, last through a reload, and can be walked off" {
  set_time_limit(120s)
  tab = open()
  expect tab.texts(css("#weight")) == ["3.2 kg of cat"] and tab.is_disabled("Walk one off")
  expect not is_ginger(tab, 165, 462)
  serve(tab, 8)
  expect tab.texts(css("#weight")) == ["6.4 kg of cat"] and tab.is_disabled("Serve dinner")
  expect is_ginger(tab, 165, 462)
  go_to(tab, "Dr. Quill")
  expect tab.texts(css("#weight")) == ["6.4 kg of cat"]
  tab.click("Walk one off")
  tab.reload()
  expect tab.texts(css("#weight")) == ["6.0 kg of cat"] and tab.count(css(".is-eaten")) == 7
}

test "a cat that's fed until she overflows says that her jar is too small" {
  set_time_limit(120s)
  tab = open()
  pour_at(tab, 610)
  expect comes_to_say(tab, "The cat fits! Custard is asleep in the jam jar.")
  serve(tab, 6)
  expect comes_to_say(tab, "The jam jar is too small. Custard is off to the stockpot.")
}

test "the page fits a phone, and the cat can be poured there" {
  set_time_limit(120s)
  tab = open()
  tab.resize(360, 740)
  expect not tab.overflows_horizontally(css("html"))
  pour_at(tab, 610)
  expect comes_to_say(tab, "The cat fits! Custard is asleep in the jam jar.")
}

test "clicking and typing at random breaks nothing" {
  set_time_limit(120s)
  tab = open_idle()
  tab.run_random_steps(40)
}

test "the room keeps its shape when it's just as wide as a new canvas" {
  tab = test_tabs.open_blank_tab()
  tab.resize(316, 1600)
  tab.visit("/")
  wait(100ms)
  expect tab.attribute(room(), "width") == "300" and tab.attribute(room(), "height") == "186"
}
