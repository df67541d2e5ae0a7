// A pot lands as it was drawn.
import test_tabs { BrowserTab, css }
import ./player { choose, conditions, open_idle, pin }
import ./rules/geometry { xy }

with test_tabs

fn figures(tab: BrowserTab) -> List<Text> { tab.texts(css(".pots small")) }

// The corners are given from the left rim, with the bottom at 540, and pots stand on 550.
fn has_landed_with(tab: BrowserTab, corners: [(Int, Int)]) -> Bool {
  player.saved_pots(tab).map(pot => pot.line) == [corners.map(((x, y)) => xy(F64(x), F64(y + 10)))]
}

test "a large jar that's drawn by keys keeps its neck and its shoulders" {
  set_time_limit(120s)
  jar: List<(Int, Int)> = [
    (600, 300), (600, 320), (480, 320), (480, 540), (800, 540), (800, 320), (680, 320), (680, 300),
  ]
  tab = open_idle()
  choose(tab, :retort)
  pin(tab, jar)
  expect figures(tab) == ["64 cm wide, 48 high, mouth 16"] and has_landed_with(tab, jar)
  expect conditions(tab)[0] == "Met: At least twice as wide as its mouth: 64 cm, mouth 16"
}
