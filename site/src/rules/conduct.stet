// How the cat has to behave about containers, for Visit to claim. It's worded without any of
// Visit's own helpers or constants, so that a slip in one of those can't change the rule too.
import ./body { size_after }
import ./geometry { xy }
import ./room
import ./route
import ./slide { Slide }
import ./support
import ./visit { Visit }

fn support_in(visit: Visit, index: Int) -> Int {
  support.measured(visit.cat.flesh.body.outline, visit.vessels[index])
}

// The gauge shows the support of the outline that the cat has now, until it sets off.
pub spec fn has_true_gauge(visit: Visit) -> Bool {
  match visit.activity {
    :lounging | :held(_) => visit.support == 0
    :settling(index) | :napping(index) | :doubting(index, _) | :eyeing(index, _) =>
      visit.support == support_in(visit, index)
    :leaving(_) => true
  }
}

// The cat never naps on too little, going by the outline that it has.
pub spec fn naps_on_enough(visit: Visit) -> Bool {
  if visit.activity is :napping(index) { support_in(visit, index) >= 55 }
}

// A player who has been told that the cat fits isn't then told otherwise.
pub spec fn sleeps_on(before: Visit, after: Visit) -> Bool {
  if before.activity is :napping(index) { after.activity is :napping(same) and same == index }
}

// Of the vessels that the cat hasn't tried and isn't in, `choice` promises the most support, and
// more than the cat has. If none promises that much, the choice is the floor.
pub spec fn is_snuggest(visit: Visit, from: Int, choice: Int?) -> Bool {
  best = if choice is some(chosen) { promise_of(visit, chosen) } else { visit.support }
  (if choice is some(chosen) { is_untried(visit, from, chosen) and best > visit.support })
    and every i in 0..visit.vessels.size {
      not is_untried(visit, from, i) or promise_of(visit, i) <= best
    }
}

spec fn is_untried(visit: Visit, from: Int, index: Int) -> Bool {
  index != from and not visit.tried.has(index)
}

fn promise_of(visit: Visit, index: Int) -> Int {
  vessel = visit.vessels.get(index) else return 0
  support.expected(F64(size_after(visit.cat.flesh.body.dinners)), vessel)
}

// The cat only turns down a vessel that it's in, and that gives too little support. It chooses
// where to go there and then, and doesn't change its mind.
pub spec fn turns_down_fairly(before: Visit, after: Visit) -> Bool {
  if after.activity is :eyeing(from, choice) {
    if before.activity is :eyeing(same_from, same_choice) {
      same_from == from and same_choice == choice
    } else {
      after.cat.flesh.body.outline.count(point => after.vessels[from].holds(point)) >= 3
        and support_in(after, from) < 55
        and is_snuggest(after, from, choice)
        and not repeats_itself(after, from, choice)
    }
  }
}

// A cat that fell back into a vessel, and made for the same one again, might never get out.
spec fn repeats_itself(visit: Visit, from: Int, choice: Int?) -> Bool {
  visit.tried.has(from) and choice is not none and choice == visit.last_goal
}

// The cat only sets off from the vessel that it turned down, while that still gives too little. It
// remembers that vessel, and makes for the place that it chose until the slide is over.
pub spec fn sets_off_as_chosen(before: Visit, after: Visit) -> Bool {
  if after.activity is :leaving(slide) {
    match before.activity {
      :leaving(earlier) => earlier.from == slide.from
        and earlier.to == slide.to
        and identical(earlier.path, slide.path)
      :eyeing(from, choice) => from == slide.from
        and choice == slide.to
        and support_in(after, from) < 55
        and after.tried == before.tried + [from]
        and is_routed(after, slide)
      else => false
    }
  }
}

// The cat forgets no vessel that it has tried. Apart from setting off, it only adds one if it finds
// itself back in a vessel that it has left, and that's the one that it was making for.
pub spec fn remembers(before: Visit, after: Visit) -> Bool {
  if before.activity is :eyeing(_, _) and after.activity is :leaving(slide) {
    return after.last_goal == slide.to
  }

  after.last_goal == before.last_goal
    and (after.tried == before.tried
      or (after.activity is :settling(index)
        and before.tried.has(index)
        and before.last_goal is some(goal)
        and after.tried == before.tried + [goal]))
}

// A vessel is noted as the cat sets off from it, and at no other time.
pub spec fn notes_slides(before: Visit, after: Visit) -> Bool {
  if before.activity is :eyeing(from, _) and after.activity is :leaving(_) {
    identical(after.slid_from, before.slid_from + [before.vessels[from]])
  } else {
    identical(after.slid_from, before.slid_from)
  }
}

// One vessel moves sideways, as it is, and the others stay where they are.
pub spec fn moves_just_one(before: Visit, after: Visit, index: Int, distance: F64) -> Bool {
  after.vessels.size == before.vessels.size and every i, was in before.vessels {
    identical(after.vessels[i], if i == index { was.shifted(distance) } else { was })
  }
}

// A vessel that the cat has left still counts as left once it has moved, and no other becomes it.
pub spec fn follows_a_move(before: Visit, after: Visit, index: Int) -> Bool {
  require 0 <= index < min(before.vessels.size, after.vessels.size)

  (was, now) = (before.vessels[index], after.vessels[index])
  after.slid_from.size == before.slid_from.size and every i, left in before.slid_from {
    if left == was {
      identical(after.slid_from[i], now)
    } else {
      after.slid_from[i] != now and (left == now or identical(after.slid_from[i], left))
    }
  }
}

// A cat that finds its way again makes for the same place. Any other just carries on.
pub spec fn keeps_its_goal(before: Visit, after: Visit) -> Bool {
  :leaving(earlier) = before.activity else return identical(after.activity, before.activity)
  after.activity is :leaving(slide)
    and slide.from == earlier.from
    and slide.to == earlier.to
    and is_routed(after, slide)
}

// The slide takes the route to its vessel's mouth, or to the rug, if there is one.
spec fn is_routed(visit: Visit, slide: Slide) -> Bool {
  goal = if slide.to is some(to) and visit.vessels.get(to) is some(vessel) {
    vessel.entrance()
  } else {
    xy(room.rug, room.floor - 40.0)
  }

  if route.find(visit.cat.scruff(), goal, visit.cat.flesh.body.walls) returns some(path) {
    identical(slide.path, path)
  }
}

// A cat that never made up its mind would keep all of the rules above, so it mustn't linger, or
// lie in a vessel without noticing. One that has just turned round gets a step's grace.
pub spec fn is_prompt(visit: Visit, is_trial_over: Bool) -> Bool {
  match visit.activity {
    :settling(_) | :doubting(_, _) => not is_trial_over or visit.seconds == 0.0
    :eyeing(_, _) => not (visit.seconds > 1.5) or (visit.support >= 55 and not is_trial_over)
    :leaving(_) => not (visit.seconds > 14.0)
    :lounging => every vessel in visit.vessels {
      visit.cat.flesh.body.outline.count(point => vessel.holds(point)) < 3
    }
    :held(_) | :napping(_) => true
  }
}

// The cat neither falls asleep nor turns a vessel down before its trial of that vessel is over.
pub spec fn is_patient(before: Visit, after: Visit, is_trial_over: Bool) -> Bool {
  match after.activity {
    :napping(_) => is_trial_over or before.activity is :napping(_)
    :eyeing(_, _) => is_trial_over or before.activity is :eyeing(_, _)
    :lounging | :held(_) | :settling(_) | :doubting(_, _) | :leaving(_) => true
  }
}
