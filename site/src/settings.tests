import test_tabs { BrowserTab, wait }
import ./player { comes_to_say, has_color, open, pour_at, room }

fn is_marked(tab: BrowserTab, x: F64, y: F64) -> Bool { has_color(tab, room(), x, y, 0x5cf29a) }

test "the X-ray marks where she's supported, and the purr can be turned on" with test_tabs {
  set_time_limit(120s)
  tab = open()
  tab.click("Purr in naps")
  pour_at(tab, 610)
  expect comes_to_say(tab, "The cat fits! Custard is asleep in the jam jar.")
  expect tab.is_checked("Purr in naps") and not is_marked(tab, 610, 542)
  tab.click("X-ray")
  wait(200ms)
  expect is_marked(tab, 610, 542) and is_marked(tab, 560, 500)
}
