import test_tabs { BrowserTab, css, role, wait }
import ./player { comes_to_say, open, pour_at }

with test_tabs

// An empty jar is clear in the middle.
fn has_cat_in_jar_photo(tab: BrowserTab) -> Bool {
  photo = css("#photo-jam_jar")
  side = tab.bounding_box(photo).width
  color = tab.color_at(photo, side * 0.5, side * 0.65)
  color.a == 255 and color.r - color.b > 50
}

test "a nap earns a lasting photo, but a dish that she walks out of doesn't" {
  set_time_limit(120s)
  tab = open()
  expect tab.texts(css("#tally"))[0].starts_with("0 of 12") and not has_cat_in_jar_photo(tab)
  pour_at(tab, 845)
  expect comes_to_say(tab, "The cat fits! Custard is asleep in the jam jar.")
  wait(700ms)
  snugness = tab.texts(css("#snugness")).join("")
  expect tab.is_visible("A photo for the album! That's 1 of 12.") and has_cat_in_jar_photo(tab)
  tab.reload()
  expect tab.texts(css(".is-filled strong")) == ["jam jar"] and has_cat_in_jar_photo(tab)
  expect tab.texts(css(".is-filled small")) == ["{snugness} snug"]
  expect tab.texts(css("#tally"))[0].starts_with("1 of 12")
}

test "a frame leads to the household that has its dish" {
  tab = open()
  tab.click(css(".gallery button", showing: "hourglass"))
  expect tab.attribute(role(:tab, "Dr. Quill"), "aria-selected") == "true"
}
