import test_tabs { css, open_tab, wait }

test "the cat lands in the bowl" with test_tabs {
  tab = open_tab("/")
  wait(3s)
  scale = tab.bounding_box(css("#room")).width / 1000.0
  color = tab.color_at(css("#room"), 420.0 * scale, 450.0 * scale)
  expect (color.r, color.g, color.b) == (244, 162, 76)
}
