// A moment of a real nap in a drawn pot. Only this file can make one, and orders take nothing else.
import ./album { Photo }
import ./body { Dinners }
import ./figure { Figure }
import ./orders { Fitting }
import ./pots { Pot }
import ./visit { Visit }

pub type Nap {
  pub readonly pot: Pot,
  pub readonly photo: Photo,
  pub readonly dinners: Dinners,
  pub readonly has_slid_in: Bool,
}
  // No neighbor is ever sent a picture of a cat that was about to walk out.
  claim @photo.support >= 55

// Returns none unless the cat is asleep in this pot, and the figure is of the cat as it is now.
pub fn Nap.of(visit: Visit, pot: Pot, figure: Figure) -> Nap? {
  claim (result is not none)
    == (visit.activity is :napping(index)
      and visit.vessels[index].line == pot.line
      and figure.outline == visit.cat.flesh.body.outline)
  claim if result is some(nap) {
    identical(nap.pot, pot)
      and identical(nap.photo.figure, figure)
      and nap.photo.support == visit.support
      and nap.dinners == visit.cat.flesh.body.dinners
      and nap.has_slid_in == visit.slid_from.any(left => left.line != pot.line)
  }

  :napping(index) = visit.activity else return none
  if visit.vessels[index] != pot.vessel() or figure.outline != visit.cat.outline() { return none }
  Nap {
    pot,
    photo: Photo { support: visit.support, figure },
    dinners: visit.cat.dinners(),
    has_slid_in: visit.has_slid_in(),
  }
}

pub fn Nap.fitting(self) -> Fitting {
  Fitting { pot: @pot, dinners: @dinners, support: @photo.support, has_slid_in: @has_slid_in }
}
