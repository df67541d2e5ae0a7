import ./body { Dinners }
import ./figure { Figure }
import ./handling { pass, pour_at, settle }
import ./samples { Sample, pot }
import ./visit { Visit }

fn nap_of(visit: Visit, drawn: Pot) -> Nap? {
  Nap.of(visit, drawn, Figure.of(visit.cat, [], 0.0, 0.0))
}

fn nap_in(sample: Sample, dinners: Dinners, shift: Int = 0) -> Nap {
  drawn = pot(sample, shift: shift)
  var visit = pour_at([drawn.vessel()], dinners, F64(640 + shift))
  settle(edit visit)
  pass(edit visit, 1.5)
  nap_of(visit, drawn) else panic("she didn't nap")
}

test "there's no nap while she's settling, in another pot or with an old picture" {
  set_time_limit(120s)
  tray = pot(:tray)
  var visit = pour_at([tray.vessel()], 0, 640)
  pass(edit visit, 2.0)
  early = Figure.of(visit.cat, [], 0.0, 0.0)
  expect visit.activity == :settling(0) and visit.support >= 60 and nap_of(visit, tray) is none
  settle(edit visit)
  expect nap_of(visit, tray)?.photo.support == 64
  expect nap_of(visit, pot(:tray, shift: 20)) is none and Nap.of(visit, tray, early) is none
}

test "a fitting pot fills the chosen order, and no other" {
  set_time_limit(120s)
  case: (Order, Sample, Dinners, Int) = each(
    (Order.pie_dish, Sample.tray, 0, 64),
    (Order.umbrella_stand, Sample.tube, 0, 85),
    (Order.planter, Sample.funnel, 0, 78),
    (Order.retort, Sample.bottle, 4, 87),
    (Order.bread_crock, Sample.flagon, 8, 84),
  )
  (order, sample, dinners, score) = case
  nap = nap_in(sample, dinners)
  var ledger = Ledger()
  expect ledger.offer(nap) is none and ledger == Ledger()
  ledger.choose(:spare_bed)
  expect ledger.offer(nap) is none and ledger.filled.is_empty()
  ledger.choose(order)
  expect ledger.offer(nap) == order and ledger.offer(nap) is none
  expect ledger.filled.keys() == [order] and ledger.score(order) == score
}

test "a pot that one order holds fills no other until a snugger pot has replaced it" {
  set_time_limit(120s)
  var ledger = Ledger()
  ledger.choose(:pie_dish)
  expect ledger.offer(nap_in(:pan, 2)) == :pie_dish and ledger.score(:pie_dish) == 69
  ledger.choose(:petri_dish)
  large = nap_in(:pan, 8)
  for nap in [large, nap_in(:pan, 8, shift: 100)] {
    expect nap.fitting().suits(:petri_dish) and ledger.holder(nap.pot) == :pie_dish
    expect ledger.offer(nap) is none and ledger.score(:petri_dish) is none
  }

  ledger.choose(:pie_dish)
  expect ledger.offer(nap_in(:tray, 0)) is none and ledger.holder(pot(:pan)) == :pie_dish
  expect ledger.offer(nap_in(:tub, 0)) is none and ledger.holder(pot(:tub)) == :pie_dish
  expect ledger.score(:pie_dish) == 75
  ledger.choose(:petri_dish)
  expect ledger.offer(large) == :petri_dish and ledger.score(:petri_dish) == 58
  expect json.try_decode<Ledger>(json.encode(ledger)) == ledger
}

test "a tie replaces nothing" {
  set_time_limit(120s)
  (first, second) = (nap_in(:tube, 0), nap_in(:tube, 0, shift: 100))
  expect first.photo.support == second.photo.support
  var ledger = Ledger()
  ledger.choose(:umbrella_stand)
  for nap in [first, second] { _ = ledger.offer(nap) }
  expect ledger.filled.get(:umbrella_stand) == Delivery { pot: first.pot, photo: first.photo }
}

test "the box's first nap takes no dinners and 70%, while the box is chosen" {
  set_time_limit(120s)
  slim = nap_in(:jar, 0)
  var ledger = Ledger()
  expect not ledger.counts_as_first(slim)
  for order in Order.all {
    ledger.choose(order)
    expect ledger.counts_as_first(slim) == (order == :box)
  }

  ledger.choose(:box)
  expect not ledger.counts_as_first(nap_in(:jar, 1))
    and not ledger.counts_as_first(nap_in(:tray, 0))
}

test "a saved ledger in which two orders hold the same pot can't be read" {
  set_time_limit(120s)
  nap = nap_in(:tray, 0)
  other = each(Sample.tray, Sample.tub)
  entries = [(Order.pie_dish, nap.pot), (Order.planter, pot(other, shift: 100))].map(
    ((order, drawn)) => (order, Delivery { pot: drawn, photo: nap.photo })
  )
  saved = `{"filled":` + json.encode(Map.of(entries, entry => entry)) + "}"
  expect (json.try_decode<Ledger>(saved) is none) == (other == :tray)
}

test "a pot that two saved orders hold can't be taken again by either, or by a third" {
  set_time_limit(120s)
  drawn = samples.pinned(samples.crock)
  var visit = pour_at([drawn.vessel()], 0, 640)
  settle(edit visit)
  early = nap_of(visit, drawn) else panic("she didn't nap")
  entries = [(Order.bread_crock, drawn), (Order.box, samples.kinked_crock)].map(
    ((order, held)) => (order, Delivery { pot: held, photo: early.photo })
  )
  var ledger =
    json.decode<Ledger>(`{"filled":` + json.encode(Map.of(entries, entry => entry)) + "}")
  for _ in 0..8 { visit.digest(8) }
  settle(edit visit)
  pass(edit visit, 3.0)
  nap = nap_of(visit, drawn) else panic("she didn't nap")
  expect nap.fitting().suits(:bread_crock) and nap.photo.support > early.photo.support
  for order in Order.all {
    ledger.choose(order)
    expect not ledger.wants(nap) and ledger.holder(drawn) is some(other) and other != order
  }
}
