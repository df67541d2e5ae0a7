// Whether the cat stays where it's been put, and where it goes if not.
import ./support { Percent }

pub const enough = 55

pub type Verdict = stay | move_to(Int) | back_to_the_floor

// `prospects` has the support that the cat expects of each vessel in the room. `tried` has the one
// that it's in, and those that it has already left, so that it can't go back and forth for ever.
pub fn decide(support: Percent, prospects: [Percent], tried: [Int]) -> Verdict {
  claim (result is :stay) == (support >= 55)
  claim if result is :move_to(chosen) {
    0 <= chosen < prospects.size
      and not tried.has(chosen)
      and prospects[chosen] > support
      and every i in 0..prospects.size { tried.has(i) or prospects[i] <= prospects[chosen] }
  }

  claim if result is :back_to_the_floor {
    every i in 0..prospects.size { tried.has(i) or prospects[i] <= support }
  }

  if support >= enough { return :stay }
  var verdict = Verdict.back_to_the_floor, best = support
  for i, prospect in prospects {
    // `best` is what the choice so far promises, and no untried vessel so far promises more.
    invariant every seen in 0..i { tried.has(seen) or prospects[seen] <= best }
    invariant best == if verdict is :move_to(chosen) { prospects[chosen] } else { support }

    if prospect > best and not tried.has(i) {
      verdict = :move_to(i)
      best = prospect
    }
  }

  verdict
}

expect decide(55, [55, 90], [0]) == :stay
expect decide(54, [95, 60, 70], [0]) == :move_to(2)
expect decide(30, [30, 45, 45], [0]) == :move_to(1)
expect decide(40, [40, 40, 80], [2, 0]) == :back_to_the_floor
expect decide(0, [], []) == :back_to_the_floor
