import ./geometry { xy }

// How long the trial lasts, given the cat's depth and its support at each time.
fn length_of_trial(depth_at: fn(F64) -> F64, support_at: fn(F64) -> Percent) -> F64 {
  var trial = Trial()
  loop {
    cat = Cat.at(xy(500, depth_at(trial.seconds)), 0, []) else panic("there are no walls")
    support = support_at(trial.seconds)
    trial.observe(cat, support)
    if trial.is_over(support) { return trial.seconds }
  }
}

test "a fit is only judged once the cat has stopped sinking, unless it's plainly enough" {
  expect length_of_trial(_ => 0.0, _ => 30).is_near(2.4, 0.1)
  expect length_of_trial(time => 20.0 * min(time, 6.0), _ => 30).is_near(7.5, 0.1)
  expect length_of_trial(time => 20.0 * min(time, 6.0), _ => 61).is_near(7.5, 0.1)
  expect length_of_trial(time => time, _ => 62).is_near(2.4, 0.1)
}

test "a cat that never comes to rest decides all the same" {
  support: Percent = each(30, 54, 55)
  expect length_of_trial(time => time, _ => support).is_near(17.0, 0.1)
}

test "a fit from 53% to 56% takes 3 seconds of lying still" {
  support: Percent = each(52, 53, 54, 55, 56, 57)
  expected = if support is 52 | 57 { 2.4 } else { 3.0 }
  expect length_of_trial(_ => 0.0, _ => support).is_near(expected, 0.1)
}

test "a close fit has to be enough for 3 seconds without a break" {
  expect length_of_trial(_ => 0.0, time => if 1.9 < time < 2.0 { 54 } else { 55 }).is_near(5.0, 0.1)
}
