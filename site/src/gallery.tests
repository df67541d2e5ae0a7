import json
import test_tabs { BrowserTab, css, role, wait }
import ./player {
  choose, comes_to_say, gauge, gauge_in_nap, go_to, has_cat_in, is_napping, open, pour_at, room,
  serve, story,
}
import ./rules/album { Album, Photo }
import ./rules/geometry { area }
import ./rules/support

with test_tabs

// An empty jar is clear in the middle.
fn has_cat_in_jar_photo(tab: BrowserTab) -> Bool {
  has_cat_in(tab, css("#photo-jam_jar canvas"), 0.65)
}

test "a nap earns a lasting photo, but a dish that she walks out of doesn't" {
  set_time_limit(120s)
  tab = open()
  expect tab.texts(css("#tally"))[0].starts_with("0 of 12") and not has_cat_in_jar_photo(tab)
  pour_at(tab, 845)
  snugness = "{gauge_in_nap(tab).max() else 0}%"
  expect story(tab) == "The cat fits! Custard is asleep in the jam jar."
  expect tab.is_visible("A photo for the album! That's 1 of 12.") and has_cat_in_jar_photo(tab)
  tab.reload()
  expect tab.texts(css(".is-filled strong")) == ["jam jar"] and has_cat_in_jar_photo(tab)
  expect tab.texts(css(".is-filled small")) == ["{snugness} snug"]
  expect tab.texts(css("#tally"))[0].starts_with("1 of 12")
}

fn saved_photo(tab: BrowserTab, dish: Dish) -> Photo {
  album =
    json.try_decode<Album>(tab.stored(:local, "album") else "") else panic("no album is saved")
  album.photos.get(dish) else panic("the dish has no photo")
}

// The colors down the middle of the jam jar's frame, which is enough to tell two naps apart.
fn strip_of_jar_photo(tab: BrowserTab) -> List<Text> {
  photo = css("#photo-jam_jar canvas")
  side = tab.bounding_box(photo).width
  List.filled_by(10, i => {
    color = tab.color_at(photo, side * 0.5, side * F64(i + 1) / 12.0)
    "{color.r} {color.g} {color.b}"
  })
}

fn nap_again_after(tab: BrowserTab, button: Str) {
  tab.click(button)
  expect comes_to_say(tab, "Custard is oozing into the jam jar…")
  expect comes_to_say(tab, "The cat fits! Custard is asleep in the jam jar.")
  wait(1s)
}

test "a photo shows the nap that earned its score, and only a snugger nap replaces it" {
  set_time_limit(120s)
  tab = open()
  pour_at(tab, 610)
  nap_again_after(tab, "Serve dinner")
  (fed, fed_strip) = (saved_photo(tab, :jam_jar), strip_of_jar_photo(tab))
  expect area(fed.figure.outline).is_near(13_500.0, 12.0)

  nap_again_after(tab, "Walk one off")
  (slim, slim_strip) = (saved_photo(tab, :jam_jar), strip_of_jar_photo(tab))
  expect area(slim.figure.outline).is_near(12_000.0, 12.0)
  expect slim.support > fed.support and slim_strip != fed_strip
  for photo in [fed, slim] {
    expect support.measured(photo.figure.outline, Dish.jam_jar.vessel()) == photo.support
  }

  nap_again_after(tab, "Serve dinner")
  expect saved_photo(tab, :jam_jar) == slim and strip_of_jar_photo(tab) == slim_strip
  expect tab.texts(css(".is-filled small")) == ["{slim.support}% snug"]
}

test "a nap that's broken off at once still scores what the gauge showed" {
  set_time_limit(120s)
  tab = open()
  pour_at(tab, 610)
  for _ in 0..50 {
    if not is_napping(tab) { wait(100ms) }
  }

  expect story(tab) == "The cat fits! Custard is asleep in the jam jar."
  shown = gauge(tab)
  tab.press_in(room(), "up")
  wait(2s)
  expect saved_photo(tab, :jam_jar).support == shown
}

test "a nap that grows snugger scores its highest, with a picture of that moment" {
  set_time_limit(120s)
  tab = open()
  choose(tab, :bread_crock)
  serve(tab, 8)
  go_to(tab, "Dr. Quill")
  wait(3s)
  pour_at(tab, 865)
  shown = gauge_in_nap(tab)
  photo = saved_photo(tab, :flask)
  expect 63 <= shown[0] <= 67 and 68 <= photo.support <= 71 and photo.support == shown.max()
  expect support.measured(photo.figure.outline, Dish.flask.vessel()) == photo.support
  expect tab.texts(css(".is-filled small")) == ["{photo.support}% snug"]
  expect tab.count(css(".toast")) == 1 and tab.texts(css("#orders-tally"))[0].starts_with("0 of 8")
}

test "a frame leads to the household that has its dish" {
  tab = open()
  tab.click(css(".gallery button", showing: "hourglass"))
  expect tab.attribute(role(:tab, "Dr. Quill"), "aria-selected") == "true"
}
