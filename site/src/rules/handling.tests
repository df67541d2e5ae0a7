// The things that a person does with the cat, for other tests to use.
import random
import ./body { Dinners }
import ./geometry { Point, xy }
import ./samples
import ./vessel { Vessel }
import ./visit { Visit }

// A step that the body refused would leave the cat exactly still.
pub fn pass(edit visit: Visit, seconds: F64) {
  for _ in 0..(seconds * 180.0).to_int_clamped() {
    visit.step()
    expect visit.cat.flesh.speed() > 0.0
  }
}

pub fn arrive(vessels: [Vessel], dinners: Dinners) -> Visit {
  var visit = Visit.begin(vessels, dinners) else panic("there's room to drop in")
  pass(edit visit, 2.5)
  visit
}

pub fn carry(edit visit: Visit, to: Point, seconds: F64) {
  if visit.activity is not :held(_) { visit.pick_up(visit.cat.scruff()) }
  visit.move_hand(to)
  pass(edit visit, seconds)
}

pub fn pour(vessels: [Vessel], index: Int, dinners: Dinners) -> Visit {
  var visit = arrive(vessels, dinners)
  carry(edit visit, xy(vessels[index].entrance().x, 60), 5.0)
  visit.let_go()
  visit
}

// The cat is dragged from the rug to above `x`, as it would be by a pointer, and let go.
pub fn pour_at(vessels: [Vessel], dinners: Dinners, x: F64) -> Visit {
  var visit = arrive(vessels, dinners)
  pass(edit visit, 0.5)
  visit.pick_up(xy(165, 520))
  carry(edit visit, xy(x, 80), 5.0)
  visit.let_go()
  visit
}

// Waits until the cat is asleep in a vessel, or has been lying on the floor for a while.
pub fn settle(edit visit: Visit) {
  for _ in 0..120 {
    pass(edit visit, 0.5)
    if visit.activity is :napping(_) or (visit.activity is :lounging and visit.seconds > 2.5) {
      return
    }
  }

  panic("the cat was still restless after a minute")
}

// It's roomy enough for a cat, below a neck of this width.
pub fn vase(center: F64, neck: F64) -> Vessel {
  Vessel.turned(center, [xy(45, 0), xy(85, 50), xy(70, 95), xy(neck / 2.0, 130), xy(50, 170)])
}

pub fn lumpy_pot(seed: Int) -> Vessel {
  var dice = random.new(seed), stroke = List<Point>()
  rise = 20.0 + dice.float() * 50.0
  for level in [-4.0, -3.0, -2.0, -1.0, 1.0, 2.0, 3.0, 4.0] {
    across = (34.0 + dice.float() * 90.0).copysign(level)
    stroke.push(xy(650.0 + across, 500.0 - level.abs() * rise - dice.float() * 12.0))
  }

  samples.by_keys(stroke)
}
