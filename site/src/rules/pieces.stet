// Everything that the cat can be poured into: the neighbors' dishes, and the pots drawn at home.
import ./dishes { Dish, Place }
import ./pots { Pot }
import ./vessel { Vessel }

pub type Piece = dish(Dish) | pot(Pot)

pub fn Piece.label(self) -> Text {
  match self {
    :dish(dish) => dish.label
    :pot(pot) => "{pot.color.name} pot"
  }
}

pub fn Piece.vessel(self) -> Vessel {
  match self {
    :dish(dish) => dish.vessel()
    :pot(pot) => pot.vessel()
  }
}

pub fn at(place: Place, pots: [Pot]) -> List<Piece> {
  if place == :home {
    pots.map(pot => Piece.pot(pot))
  } else {
    place.dishes().map(dish => Piece.dish(dish))
  }
}
