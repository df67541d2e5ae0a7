import json
import test_tabs { BrowserTab, css, role, wait }
import ./player {
  choose, comes_to_say, conditions, draw, gauge, gauge_in_nap, go_home, go_to, has_cat_in,
  has_color, is_at_home, is_napping, nap_at, open, open_at_home, orders_tally, pin, places,
  pot_sizes, pour_at, remark, return_to_rug, saved_pots, serve, story, told_over,
}
import ./rules/geometry { xy }
import ./rules/ledger { Delivery, Ledger }
import ./rules/samples { Sample, crock }
import ./rules/support

with test_tabs

fn caption(tab: BrowserTab, order: Order) -> Text { tab.texts(css("#order-{order.name} small"))[0] }

fn delivery(tab: BrowserTab, order: Order) -> Delivery? {
  (try json.try_decode<Ledger>(try tab.stored(:local, "orders"))).filled.get(order)
}

// The frame has this score, and the saved photo is of a nap that's as snug as that in this pot.
fn expect_filled(tab: BrowserTab, order: Order, sample: Sample, score: Int) {
  held = delivery(tab, order) else panic("the order isn't filled")
  expect caption(tab, order) == "{score}% snug" and held.pot.is_twin_of(samples.pot(sample))
  expect support.measured(held.photo.figure.outline, held.pot.vessel()) == score
}

fn swap_pot(tab: BrowserTab, sample: Sample, shift: Int = 0) {
  tab.click("Put away the teal pot")
  return_to_rug(tab)
  draw(tab, sample, shift: shift)
}

fn has_cat_in_photo(tab: BrowserTab, order: Order) -> Bool {
  has_cat_in(tab, css("#order-{order.name} canvas"), 0.75)
}

// Whether the inside of a small teal pot shows here on the wall.
fn is_on_shelf(tab: BrowserTab, x: F64, y: F64) -> Bool {
  has_color(tab, css("#scenery"), x, y, 0xc9ebe4)
}

test "an order that's chosen while she sleeps is filled, with thanks, and she sleeps on" {
  set_time_limit(180s)
  tab = open_at_home()
  draw(tab, :tray)
  score = nap_at(tab, 640, about: 64)
  expect orders_tally(tab) == "0 of 8" and not has_cat_in_photo(tab, :pie_dish)
  choose(tab, :pie_dish)
  for _ in 0..10 {
    expect is_napping(tab)
    wait(100ms)
  }

  expect_filled(tab, :pie_dish, :tray, score)
  expect tab.count(css(".toast")) == 1 and tab.has_text(css(".toast"), "Nana Bea says, “Thank you")
  expect tab.is_visible("Filled at {score}%")
  expect remark(tab) == "The teal pot has filled this order. A snugger nap raises the score."
  tab.reload()
  expect orders_tally(tab) == "1 of 8" and tab.texts(css("#tally"))[0].starts_with("0 of 12")
  expect has_cat_in_photo(tab, :pie_dish)
  for place in ["Nana Bea", "The Okafors"] {
    go_to(tab, place)
    expect is_on_shelf(tab, 745, 98) == (place == "Nana Bea") and not is_on_shelf(tab, 543, 248)
  }
}

test "a nap that meets only some of the conditions fills nothing" {
  set_time_limit(180s)
  tab = open_at_home()
  choose(tab, :umbrella_stand)
  draw(tab, :jar)
  _ = nap_at(tab, 640, about: 72)
  expect orders_tally(tab) == "0 of 8"
    and conditions(tab) == [
      "Met: At least 40 cm high: 44 cm",
      "Not met: At most 22 cm wide: 24 cm",
      "Not met: At least 80% snug: {gauge(tab)}%",
    ]
  expect remark(tab) == "This nap in the teal pot falls short of the conditions."
  swap_pot(tab, :tube)
  expect remark(tab) == "These figures are for the teal pot. She has to nap in it."
  expect_filled(tab, :umbrella_stand, :tube, nap_at(tab, 640, about: 85))
}

test "the page says whose a pot is, wherever it's drawn again" {
  set_time_limit(240s)
  tab = open_at_home()
  choose(tab, :pie_dish)
  serve(tab, 2)
  draw(tab, :pan)
  score = nap_at(tab, 640, about: 69)
  expect_filled(tab, :pie_dish, :pan, score)
  choose(tab, :petri_dish)
  serve(tab, 6)
  _ = gauge_in_nap(tab)
  taken = "The teal pot is Nana Bea's pie dish, so it can't fill this order."
  expect remark(tab) == taken and conditions(tab).all(line => line.starts_with("Met"))
  swap_pot(tab, :pan, shift: 100)
  _ = nap_at(tab, 740, about: 58)
  expect remark(tab) == taken
    and orders_tally(tab) == "1 of 8"
    and caption(tab, :petri_dish) == "Dr. Quill"
  expect_filled(tab, :pie_dish, :pan, score)
}

test "a squashed pot with one more corner along a straight side doesn't fill a second order" {
  set_time_limit(240s)
  tab = open_at_home()
  choose(tab, :bread_crock)
  pin(tab, crock)
  pour_at(tab, 640)
  _ = gauge_in_nap(tab)
  serve(tab, 8)
  _ = gauge_in_nap(tab)
  expect delivery(tab, :bread_crock)?.photo.support is some(80..=82)
  tab.click("Put away the teal pot")
  for _ in 0..8 { tab.click("Walk one off") }
  choose(tab, :box)
  return_to_rug(tab)
  pin(tab, samples.crock_with_extra_corner)
  taken = "The teal pot is Nana Bea's bread crock, so it can't fill this order."
  expect remark(tab) == taken
  pour_at(tab, 640)
  _ = gauge_in_nap(tab)
  serve(tab, 8)
  _ = gauge_in_nap(tab)
  expect conditions(tab).all(line => line.starts_with("Met"))
  expect remark(tab) == taken and orders_tally(tab) == "1 of 8"
}

test "only a snugger nap replaces an order's pot, and there are no second thanks" {
  set_time_limit(240s)
  tab = open_at_home()
  choose(tab, :pie_dish)
  serve(tab, 2)
  draw(tab, :pan)
  score = nap_at(tab, 640, about: 69)
  tab.click("Set aside")
  for _ in 0..2 { tab.click("Walk one off") }

  // The pan's copy is wider, and so lower, than the tub's.
  go_to(tab, "Nana Bea")
  expect is_on_shelf(tab, 745, 100) and not is_on_shelf(tab, 745, 88.5)
  go_home(tab)
  swap_pot(tab, :tray)
  choose(tab, :pie_dish)
  _ = nap_at(tab, 640, about: 64)
  expect_filled(tab, :pie_dish, :pan, score)
  expect remark(tab) == "This nap in the teal pot doesn't beat the score of {score}%."
  swap_pot(tab, :tub)
  expect_filled(tab, :pie_dish, :tub, nap_at(tab, 640, about: 75))
  expect tab.count(css(".toast")) == 0 and orders_tally(tab) == "1 of 8"
  go_to(tab, "Nana Bea")
  expect is_on_shelf(tab, 745, 88.5)
}

test "the box remembers its first nap through a reload, but not once the pot is put away" {
  set_time_limit(240s)
  is_redrawn = each(false, true)
  tab = open_at_home()
  choose(tab, :box)
  draw(tab, :jar)
  pour_at(tab, 640)
  expect told_over(tab, 6).count(words => words.starts_with("The cat fits!")) == 1
  expect is_napping(tab) and orders_tally(tab) == "0 of 8"
  expect conditions(tab)[..2]
    == ["Met: First, a nap of 70% or more in it with no dinners: yes", "Not met: 8 dinners: 0"]
  if is_redrawn { swap_pot(tab, :jar) }
  tab.reload()
  serve(tab, 8)
  wait(1s)
  score = nap_at(tab, 640, about: 81)
  if is_redrawn {
    expect orders_tally(tab) == "0 of 8" and conditions(tab)[0].starts_with("Not met: First")
  } else {
    expect_filled(tab, :box, :jar, score)
  }
}

test "a pot that's put away can be brought home, once, if there's room, and its order is unchanged" {
  set_time_limit(180s)
  tab = open_at_home()
  choose(tab, :pie_dish)
  draw(tab, :tray)
  _ = nap_at(tab, 640, about: 64)
  tab.click("Set aside")
  (filled, tray) = (tab.stored(:local, "orders"), tab.stored(:local, "pots"))
  (bring_it_home, elsewhere) = ("Bring it home: Nana Bea's pie dish", role(:tab, "Mr. Sato"))
  tab.click(bring_it_home)
  wait(200ms)
  expect is_napping(tab)
  tab.click("Put away the teal pot")
  expect orders_tally(tab) == "1 of 8"
  for _ in 0..2 {
    tab.click(elsewhere)
    tab.click(bring_it_home)
    expect is_at_home(tab) and tab.stored(:local, "pots") == tray
    expect pot_sizes(tab) == ["32 cm wide, 16 high, mouth 32"]
  }

  tab.click("Put away the teal pot")
  for _ in 0..4 { draw(tab, :tube) }
  tubes = tab.stored(:local, "pots")
  tab.click(elsewhere)
  tab.click(bring_it_home)
  expect tab.is_visible("Four pots is plenty. Put one away first.") and not is_at_home(tab)
  expect tab.stored(:local, "pots") == tubes and tab.stored(:local, "orders") == filled
}

test "a mirror image is another pot, and the order's own comes home beside it in a free color" {
  set_time_limit(180s)
  tab = open_at_home()
  choose(tab, :pie_dish)
  pin(tab, [xy(580, 460), xy(560, 480), xy(560, 540), xy(720, 540), xy(720, 460)])
  score = nap_at(tab, 640, about: 68)
  expect caption(tab, :pie_dish) == "{score}% snug"
  choose(tab, :petri_dish)
  expect remark(tab) == "The teal pot is Nana Bea's pie dish, so it can't fill this order."
  tab.click("Put away the teal pot")
  return_to_rug(tab)
  pin(tab, [xy(560, 460), xy(560, 540), xy(720, 540), xy(720, 480), xy(700, 460)])
  expect remark(tab) == "These figures are for the teal pot. She has to nap in it."

  tab.click("Bring it home: Nana Bea's pie dish")
  expect saved_pots(tab).map(pot => pot.color) == [:teal, :plum]
  expect places(tab) == [(560.0, 720.0), (368.0, 528.0)]
  expect pot_sizes(tab) == List.filled(2, "32 cm wide, 16 high, mouth 28")
  expect remark(tab) == "The plum pot is Nana Bea's pie dish, so it can't fill this order."
}

test "a pot that fills an order in another tab appears on its own household's shelf" {
  set_time_limit(180s)
  (potter, visitor) = (open_at_home(), open())
  go_to(visitor, "Dr. Quill")
  choose(potter, :retort)
  serve(potter, 4)
  draw(potter, :bottle)
  expect not is_on_shelf(visitor, 520, 266)
  expect_filled(visitor, :retort, :bottle, nap_at(potter, 640, about: 87))
  expect is_on_shelf(visitor, 520, 266)
}

test "the spare bed is only filled by a pot that she slid to" {
  set_time_limit(180s)
  tab = open_at_home()
  draw(tab, :pan)
  draw(tab, :jar, shift: 220)
  choose(tab, :spare_bed)
  _ = nap_at(tab, 860, about: 72)
  expect orders_tally(tab) == "0 of 8" and conditions(tab)[0].starts_with("Not met: She slid")
  return_to_rug(tab)
  pour_at(tab, 640)
  expect comes_to_say(tab, "The teal pot is too roomy. Custard is off to the plum pot.")
  expect test_tabs.becomes_true(3s, () => tab.count(css(".is-dimmed")) == 1)
  score = gauge_in_nap(tab).max() else 0
  expect 70 <= score <= 74 and story(tab) == "The cat fits! Custard is asleep in the plum pot."
  expect_filled(tab, :spare_bed, :jar, score)
}

test "a nap in a neighbor's dish fills no order" {
  set_time_limit(180s)
  tab = open()
  choose(tab, :spare_bed)
  go_to(tab, "Nana Bea")
  wait(3s)

  // She slides from the stockpot to the jam jar, which would do if it were drawn.
  pour_at(tab, 845)
  expect gauge_in_nap(tab).all(shown => shown >= 65)
  expect orders_tally(tab) == "0 of 8" and tab.texts(css("#tally"))[0].starts_with("1 of 12")
}
