// Moving pots by their buttons.
import test_tabs { css, wait }
import ./player {
  choose, conditions, draw, expect_bench_in_view, gauge_in_nap, is_ginger, is_napping, open_at_home,
  open_idle_at_home, places, pour_at, serve, story,
}

with test_tabs

const left = "Move left: teal pot"
const right = "Move right: teal pot"

test "moving a pot aside by keys makes room for one that was refused" {
  set_time_limit(120s)
  tab = open_idle_at_home()
  draw(tab, :tub)
  draw(tab, :pan)
  expect places(tab) == [(540.0, 740.0)] and tab.has_text(css(".toast"), "no room on the floor")
  tab.focus("Put away the teal pot")
  tab.press("tab")
  for _ in 0..11 { tab.press("enter") }
  expect places(tab) == [(320.0, 520.0)] and tab.is_focused(left)
  draw(tab, :pan)
  expect places(tab) == [(320.0, 520.0), (552.0, 792.0)]
  tab.click("Move right: plum pot")
  expect places(tab) == [(320.0, 520.0), (572.0, 812.0)]
}

test "the box's first nap is remembered when its pot is moved, and the order can be filled" {
  set_time_limit(240s)
  tab = open_at_home()
  choose(tab, :box)
  draw(tab, :jar)
  pour_at(tab, 640)
  _ = gauge_in_nap(tab)
  for _ in 0..5 {
    tab.click(left)
    expect is_napping(tab)
  }

  expect places(tab) == [(480.0, 600.0)] and conditions(tab)[0].starts_with("Met: First")
  serve(tab, 8)
  score = gauge_in_nap(tab).max() else 0
  expect 79 <= score <= 83 and tab.is_visible("Filled at {score}%")
  for (width, height) in [(740, 360), (667, 375)] {
    tab.resize(width, height)
    choose(tab, :box)
    expect_bench_in_view(tab, width, height)
  }
}

test "she sleeps on in one tab while two tabs take turns to move her pot" {
  set_time_limit(180s)
  (sleeper, other) = (open_at_home(), open_at_home())
  draw(sleeper, :jar)
  pour_at(sleeper, 640)
  _ = gauge_in_nap(sleeper)
  for _ in 0..4 {
    for tab in [other, sleeper] {
      tab.click(right)
      wait(100ms)
      expect is_napping(sleeper)
    }
  }

  expect places(other) == [(740.0, 860.0)]
  expect is_ginger(sleeper, 800, 520) and is_ginger(other, 150, 515)
}

test "a move in another tab that would squash her goes ahead, and she starts again on the rug" {
  set_time_limit(240s)
  sleeper = open_at_home()
  for shift in [0, -280] { draw(sleeper, :tube, shift: shift) }
  pour_at(sleeper, 640)
  _ = gauge_in_nap(sleeper)
  serve(sleeper, 8)

  // She slowly sags over the left rim, until she's in the twin's way.
  wait(20s)
  expect is_napping(sleeper) and is_ginger(sleeper, 560, 290)
  other = open_at_home()
  for _ in 0..9 { other.click(left) }
  wait(3s)
  for tab in [sleeper, other] { expect places(tab) == [(432.0, 512.0), (320.0, 400.0)] }
  expect story(sleeper) == "Custard lies wherever she lands. Drag her into something."
  expect is_ginger(sleeper, 150, 515)
}
