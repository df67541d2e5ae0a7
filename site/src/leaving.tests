// Getting out of drawn pots, as the page shows it.
import test_tabs
import ./player { comes_to_say, gauge, is_ginger, open_at_home, pin, pour_at, serve, told_over }
import ./rules/geometry { Point, xy }

with test_tabs

test "she turns down a roomy pot with a lip just once, and goes to the floor" {
  set_time_limit(240s)
  case: (List<Point>, Int, F64, Int) = each(
    (
      [xy(660, 400), xy(480, 420), xy(480, 540), xy(800, 540), xy(800, 380), xy(740, 360)],
      4,
      705.0,
      49,
    ),
    (
      [xy(480, 420), xy(420, 440), xy(420, 540), xy(860, 540), xy(860, 360), xy(620, 340)],
      8,
      556.0,
      43,
    ),
  )
  (corners, dinners, x, about) = case
  tab = open_at_home()
  pin(tab, corners)
  serve(tab, dinners)
  pour_at(tab, x)
  complaint = "The teal pot is too roomy. Custard is off to the floor."
  expect comes_to_say(tab, complaint) and (gauge(tab) - about).abs() <= 2
  expect told_over(tab, 20) == [complaint, "Custard saw nowhere snugger, so the floor will do."]

  // Her back is ginger, and is somewhere on the rug.
  expect [110.0, 165.0, 220.0].any(across => is_ginger(tab, across, 510))
}
