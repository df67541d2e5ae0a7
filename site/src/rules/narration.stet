// Says in words what the cat is doing.
import ./body { size_after }
import ./geometry { area }
import ./visit { Visit }

// However roomy a vessel is, it gives more than this to a cat that lies on its bottom.
const support_of_an_underside = 30

// `names` has a name for each of the visit's vessels.
pub fn describe(visit: Visit, names: [Text]) -> Text {
  match visit.activity {
    :lounging if visit.chose_the_floor() => "Custard saw nowhere snugger, so the floor will do."
    :lounging => "Custard lies wherever she lands. Drag her into something."
    :held(hold) if hold.reluctance > 0.0 =>
      "Most of Custard would rather stay where she is. Keep lifting."
    :held(_) => "That's all of her. Lower her into something, and let go."
    :settling(index) | :doubting(index, _) => "Custard is oozing into the {names[index]}…"
    :napping(index) => "The cat fits! Custard is asleep in the {names[index]}."
    :eyeing(index, next) => departure(visit, names, index, next)
    :leaving(slide) => departure(visit, names, slide.from, slide.to)
  }
}

fn departure(visit: Visit, names: [Text], from: Int, to: Int?) -> Text {
  overflows = F64(size_after(visit.cat.dinners())) > area(visit.vessels[from].line).abs()
  is_perched = visit.support < support_of_an_underside
  complaint = if overflows { "small" } else if is_perched { "hard to get into" } else { "roomy" }
  goal = if to is some(next) { names[next] } else { "floor" }
  "The {names[from]} is too {complaint}. Custard is off to the {goal}."
}
