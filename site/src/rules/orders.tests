import ./geometry { xy }
import ./handling { arrive, pour_at, settle }
import ./samples { pinned, pot }

// These are in the room's units, of which five make a centimeter.
fn pot_of(width: F64, height: F64, mouth: F64) -> Pot {
  (left, right, rim) = (500.0, 500.0 + width, 540.0 - height)
  inset = ((width - mouth) / 2.0).floor()
  pinned([
    xy(left + inset, rim),
    xy(left, rim + 30.0),
    xy(left, 540),
    xy(right, 540),
    xy(right, rim + 30.0),
    xy(left + inset + mouth, rim),
  ])
}

fn snug_in(take drawn: Pot, dinners: Dinners = 0) -> Fitting {
  Fitting { pot: drawn, dinners, support: 100 }
}

test "a limit on size goes by the rounded figure" {
  expect snug_in(pot_of(160, 92, 160)).suits(:pie_dish)
  expect not snug_in(pot_of(160, 93, 160)).suits(:pie_dish)
  expect snug_in(pot_of(112, 198, 100)).suits(:umbrella_stand)
  expect not snug_in(pot_of(113, 198, 100)).suits(:umbrella_stand)
  expect not snug_in(pot_of(112, 197, 100)).suits(:umbrella_stand)
  expect snug_in(pot_of(240, 100, 188)).suits(:planter)
  expect not snug_in(pot_of(240, 100, 187)).suits(:planter)

  // 158 is less than twice 82, but they show as 32 and 16.
  expect snug_in(pot_of(158, 150, 82)).suits(:retort)
  expect not snug_in(pot_of(164, 150, 83)).suits(:retort)
}

test "each order takes just its own snugness" {
  (order, fitting, least) = each(
    (Order.pie_dish, snug_in(pot(:tray)), 60),
    (Order.bread_crock, snug_in(pot(:flagon), dinners: 8), 80),
    (Order.umbrella_stand, snug_in(pot(:tube)), 80),
    (Order.box, snug_in(Pot { ..pot(:jar), has_had_first_nap: true }, dinners: 8), 70),
    (Order.planter, snug_in(pot(:funnel)), 70),
    (Order.spare_bed, Fitting { ..snug_in(pot(:jar)), has_slid_in: true }, 65),
    (Order.petri_dish, snug_in(pot(:pan), dinners: 8), 55),
    (Order.retort, snug_in(pot(:bottle)), 85),
  )
  for support in 0..=100 {
    expect Fitting { ..fitting, support }.suits(order) == (support >= least)
  }
}

expect not snug_in(pot(:flagon), dinners: 7).suits(:bread_crock)
expect not snug_in(pot(:pan), dinners: 7).suits(:petri_dish)
expect not snug_in(pot(:jar), dinners: 8).suits(:petri_dish)
expect not snug_in(pot(:jar), dinners: 8).suits(:box)
expect not snug_in(pot(:jar)).suits(:spare_bed)

expect Order.pie_dish.title() == "Nana Bea's pie dish"
expect Order.box.title() == "The Okafors' box to grow into"

test "the figures are for the pot that she's in, or else the newest" {
  tray = pot(:tray)
  pots = [tray, pot(:tube, shift: 220, beside: [tray])]
  vessels = pots.map(drawn => drawn.vessel())
  expect Fitting.of(arrive([], 3), []) == Fitting { pot: none, dinners: 3 }
  expect Fitting.of(arrive(vessels, 0), pots) == Fitting { pot: pots[1], dinners: 0 }
  var visit = pour_at(vessels, 0, 640)
  settle(edit visit)
  expect Fitting.of(visit, pots) == Fitting { pot: tray, dinners: 0, support: 64 }
}
