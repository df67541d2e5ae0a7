// How the cat has to behave about containers, for Visit to claim. It's worded without any of
// Visit's own helpers or constants, so that a slip in one of those can't change the rule too.
import ./body { size_after }
import ./support
import ./visit { Visit }

spec fn support_in(visit: Visit, index: Int) -> Int {
  require 0 <= index < visit.vessels.size

  support.measured(visit.cat.flesh.body.outline, visit.vessels[index])
}

// The gauge shows the support of the outline that the cat has now, until it sets off.
pub spec fn has_true_gauge(visit: Visit) -> Bool {
  match visit.activity {
    :lounging | :held(_) => visit.support == 0
    :settling(index) | :napping(index) | :doubting(index, _) | :eyeing(index, _) =>
      visit.support == support_in(visit, index)
    :leaving(_) => true
  }
}

// A nap goes on, in the same vessel, for just as long as that gives enough support.
pub spec fn naps_while_supported(before: Visit, after: Visit) -> Bool {
  if before.activity is :napping(index) {
    index < after.vessels.size
      and (after.activity is :napping(same) and same == index) == (support_in(after, index) >= 55)
  }
}
