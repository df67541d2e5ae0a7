// The four households, and what each has left out on the floor. Home has only what's drawn there.
import json { Json }
import ./geometry { Point, xy }
import ./vessel { Vessel }

pub table Place | label: Str {
  kitchen       | "Nana Bea"
  new_flat      | "The Okafors"
  sunroom       | "Mr. Sato"
  attic         | "Dr. Quill"
  home          | "Draw your own"
}

pub table Dish | place: Place | label: Str    | center: F64 | is_round: Bool {
  mixing_bowl  | :kitchen     | "mixing bowl" | 420.0       | true
  jam_jar      | :kitchen     | "jam jar"     | 610.0       | false
  stockpot     | :kitchen     | "stockpot"    | 845.0       | false
  shoebox      | :new_flat    | "shoebox"     | 405.0       | false
  poster_tube  | :new_flat    | "poster tube" | 590.0       | false
  moving_box   | :new_flat    | "moving box"  | 835.0       | false
  flowerpot    | :sunroom     | "flowerpot"   | 395.0       | false
  blue_vase    | :sunroom     | "blue vase"   | 590.0       | true
  lily_basin   | :sunroom     | "lily basin"  | 845.0       | true
  fishbowl     | :attic       | "fishbowl"    | 425.0       | true
  hourglass    | :attic       | "hourglass"   | 650.0       | true
  flask        | :attic       | "flask"       | 865.0       | false
}

pub Dish is Json

// Half widths and heights, from the bottom up.
table profile(dish: Dish) -> List<Point> {
  :mixing_bowl => [xy(46, 0), xy(76, 34), xy(81, 91)]
  :jam_jar     => [xy(48, 0), xy(58, 10), xy(58, 82), xy(48, 96), xy(48, 108)]
  :stockpot    => [xy(108, 0), xy(118, 10), xy(118, 118)]
  :shoebox     => [xy(82, 0), xy(82, 68)]
  :poster_tube => [xy(50, 0), xy(50, 175)]
  :moving_box  => [xy(118, 0), xy(118, 130)]
  :flowerpot   => [xy(46, 0), xy(72, 108)]
  :blue_vase   => [xy(40, 0), xy(88, 56), xy(76, 112), xy(36, 140), xy(58, 176)]
  :lily_basin  => [xy(110, 0), xy(136, 36), xy(130, 84)]
  :fishbowl    => [xy(52, 0), xy(96, 42), xy(96, 102), xy(58, 138), xy(66, 150)]
  :hourglass   => [xy(70, 0), xy(70, 50), xy(24, 88), xy(68, 126), xy(70, 168)]
  :flask       => [xy(84, 0), xy(94, 8), xy(94, 20), xy(44, 118), xy(44, 156), xy(52, 168)]
}

pub fn Dish.vessel(self) -> Vessel {
  vessel = Vessel.turned(@center, profile(self))
  if @is_round { vessel.rounded() } else { vessel }
}

pub fn Place.dishes(self) -> List<Dish> { Dish.all.filter(dish => dish.place == self) }

pub fn Place.vessels(self) -> List<Vessel> { @dishes().map(dish => dish.vessel()) }

test "a household's three dishes stand side by side, with a gap between them" (place: Place) {
  if place == :home { return }
  spans = place.vessels().map(vessel => vessel.bounds())
  expect spans.size == 3
  for i in 1..3 { expect spans[i].left - spans[i - 1].right >= 30.0 }
}
