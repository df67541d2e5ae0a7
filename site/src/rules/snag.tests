// Pots that are easier to get into than out of.
import ./geometry { bounds }
import ./handling { drawn, pour_at, settle }

const lidded = [(598.0, 448.0), (490, 453), (563, 550), (737, 550), (810, 453), (702, 448)]

const bottle = [
  (603.0, 370.0), (628, 420), (521, 454), (540, 550), (760, 550), (779, 454), (672, 420),
  (697, 370),
]

test "a cat slides out from under a lip, and out of a bottle" {
  set_time_limit(120s)
  (pot, dinners, x) = each((drawn(lidded), 2, 626.0), (drawn(bottle), 5, 646.0))
  var visit = pour_at([pot], dinners, x)
  settle(edit visit)
  expect visit.activity == :lounging and visit.tried == [0]
  expect bounds(visit.cat.outline()).right < pot.bounds().left
}
