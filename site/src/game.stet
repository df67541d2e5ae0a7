// What the page knows, and the ways in which that changes.
import storage
import widgets/toasts
import ./rules/album { Album, Photo }
import ./rules/body { Dinners, most_dinners }
import ./rules/dishes { Dish, Place }
import ./rules/figure { Figure }
import ./rules/flesh { step_seconds }
import ./rules/geometry { Point }
import ./rules/ledger { Ledger }
import ./rules/moving
import ./rules/nap { Nap }
import ./rules/narration
import ./rules/orders { Fitting, Order }
import ./rules/pieces { Piece }
import ./rules/placing
import ./rules/pots { Color, Pot, note_first_nap }
import ./rules/problem { Problem }
import ./rules/sketch { Drawing }
import ./rules/towing
import ./rules/vessel { Vessel }
import ./rules/visit { Visit }

live served = storage.slot<Dinners>("dinners", 0)
live saved_pots = storage.slot("pots", List<Pot>())
live saved_album = storage.slot("album", Album())
live saved_ledger = storage.slot("orders", Ledger())

pub var place = if @saved_ledger.value.chosen is none { Place.kitchen } else { Place.home }

// These are in the same order as the visit's vessels, and the two always change together.
pub var furnishings = pieces.at(@place, @saved_pots.value)
pub var visit = first_arrival()
pub var figure = Figure.of(@visit.cat, [], 0.0, 0.0)
var clock = 0.0
pub var has_been_lifted = false
pub var seconds_since_dinner = F64.infinity()

// The physics takes whole steps, so this is the time that's left over from the last frame.
var spare_seconds = 0.0

pub live dinners = @served.value
pub live album = @saved_album.value
pub live pots = @saved_pots.value
pub live ledger = @saved_ledger.value
pub live deliveries = @ledger.deliveries_to(@place)
pub live fitting = Fitting.of(@visit, if @place == :home { @pots } else { [] })
live names = @furnishings.map(piece => piece.label())
pub live story = narration.describe(@visit, @names)
pub live is_holding = @visit.activity is :held(_)
live bed: Piece? = if @visit.activity is :napping(index) { @furnishings[index] } else { none }

// The dish that's named, glazed and photographed is the one whose walls the cat is in.
tested claim @visit.vessels == @furnishings.map(piece => piece.vessel())

fn vessels() -> List<Vessel> { @furnishings.map(piece => piece.vessel()) }

fn arrival(dinners: Dinners) -> Visit {
  Visit.begin(vessels(), dinners) else panic("no vessel is tall enough to be in the way")
}

fn first_arrival() -> Visit { arrival(@served.value) }

pub fn go_to(next: Place) {
  if next == @place { return }
  @place = next
  @furnishings = pieces.at(next, @pots)
  @visit = arrival(@visit.cat.dinners())
}

// The pots can be changed by another tab, as well as by this one.
task follow_pots {
  restart on @pots

  refurnish()
}

fn refurnish() {
  @furnishings = pieces.at(@place, @pots)

  // Moving a pot, or noting a first nap in it, mustn't wake the cat.
  towing.catch_up(edit @visit, vessels())
  if vessels() == @visit.vessels { return }
  @visit = @visit.refurnished(vessels()) else arrival(@visit.cat.dinners())
}

fn photograph(dish: Dish) {
  // This is called for every frame of a nap, so it only saves one that's an improvement.
  if not @album.wants(dish, @visit.support) { return }
  photo = Photo { support: @visit.support, figure: @figure }
  is_first = @album.record(dish) is none
  @saved_album.change(it => it.offer(dish, photo))
  if is_first {
    toasts.show(
      "A photo for the album! That's {@album.photos.size} of {Dish.all.size}.",
      kind: :success,
    )
  }
}

fn judge(nap: Nap) {
  if @ledger.counts_as_first(nap) and not nap.pot.has_had_first_nap {
    @saved_pots.change(it => note_first_nap(edit it, nap.pot))
  }

  if @ledger.wants(nap) and @saved_ledger.change(it => it.offer(nap)) is some(order) {
    toasts.show(orders.thanks(order), kind: :success, duration: 7s)
  }
}

pub fn add_pot(drawing: Drawing) {
  @saved_pots.change(it => it.push(placing.new_pot(drawing, it))) catch problem { refuse(problem) }
}

// Returns false if the pot is refused.
pub fn bring_home(pot: Pot) -> Bool {
  @saved_pots.change(it => placing.bring_home(edit it, pot)) catch problem {
    refuse(problem)
    return false
  }

  go_to(:home)
  true
}

fn refuse(problem: Problem) { toasts.show(problem.advice, kind: :warning, duration: 7s) }

pub fn pot_named(color: Color) -> Pot? { @pots.first_where(pot => pot.color == color) }

pub fn put_away(pot: Pot) {
  @saved_pots.change(it => it.retain(other => not other.is_same_in_room(pot)))
}

// Moves the pot to the right, or to the left if `distance` is negative, as far as it will go.
pub fn move_pot(pot: Pot, distance: Int) {
  if @place != :home { return }
  index = @pots.find_where(other => other.is_same_in_room(pot)) else return
  towed = towing.tow(edit @visit, index, moving.room_to_move(@pots, index, distance))
  if towed == 0 { return }
  @saved_pots.change(it => moving.move(edit it, pot, towed))
  refurnish()
}

pub fn choose(order: Order) {
  @saved_ledger.change(it => it.choose(order))
  go_to(:home)
}

pub fn set_aside() { @saved_ledger.change(it => it.choose(none)) }

pub fn advance(seconds: F64) {
  @visit.digest(@dinners)
  @spare_seconds += seconds
  while @spare_seconds >= step_seconds {
    @spare_seconds -= step_seconds
    @visit.step()
  }

  @clock += seconds
  @seconds_since_dinner += seconds
  @figure = Figure.of(@visit.cat, @figure.tail, seconds, @clock)
  if @bed is some(:dish(dish)) { photograph(dish) }
  if @bed is some(:pot(pot)) and Nap.of(@visit, pot, @figure) is some(nap) { judge(nap) }
}

pub fn serve_dinner() {
  @served.change(it => it = min(it + 1, most_dinners))
  @seconds_since_dinner = 0.0
}

pub fn walk_off_dinner() { @served.change(it => it = max(it - 1, 0)) }

pub fn pick_up(hand: Point) {
  @has_been_lifted = true
  @visit.pick_up(hand)
}

pub fn move_hand(hand: Point) { @visit.move_hand(hand) }
pub fn let_go() { @visit.let_go() }
