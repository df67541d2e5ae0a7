// What the page knows, and the ways in which that changes.
import storage
import ./rules/body { Dinners }
import ./rules/dishes { Place }
import ./rules/figure { Figure }
import ./rules/flesh { step_seconds }
import ./rules/geometry { Point }
import ./rules/narration
import ./rules/visit { Visit }

live served = storage.slot<Dinners>("dinners", 0)

pub var place = Place.kitchen
pub var visit = arrival(:kitchen, @served.value)
pub var figure = Figure.of(@visit.cat, [], 0.0, 0.0)
var clock = 0.0
pub var seconds_since_dinner = F64.infinity()

// The physics takes whole steps, so this is the time that's left over from the last frame.
var spare_seconds = 0.0

pub live dinners = @served.value
pub live names = @place.dishes().map(dish => "{dish.label}")
pub live story = narration.describe(@visit, @names)
pub live is_holding = @visit.activity is :held(_)

fn arrival(at: Place, dinners: Dinners) -> Visit {
  Visit.begin(at.vessels(), dinners) else panic("no vessel is tall enough to be in the way")
}

pub fn go_to(next: Place) {
  if next == @place { return }
  @visit = arrival(next, @visit.cat.dinners())
  @place = next
}

pub fn advance(seconds: F64) {
  @visit.digest(@dinners)
  @spare_seconds += seconds
  while @spare_seconds >= step_seconds {
    @spare_seconds -= step_seconds
    @visit.step()
  }

  @clock += seconds
  @seconds_since_dinner += seconds
  @figure = Figure.of(@visit.cat, @figure.tail, seconds, @clock)
}

pub fn serve_dinner() {
  @served.set(Dinners.of(@dinners + 1) else return)
  @seconds_since_dinner = 0.0
}

pub fn walk_off_dinner() { @served.set(Dinners.of(@dinners - 1) else return) }

pub fn pick_up(hand: Point) { @visit.pick_up(hand) }
pub fn move_hand(hand: Point) { @visit.move_hand(hand) }
pub fn let_go() { @visit.let_go() }
