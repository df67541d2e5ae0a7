// What a mouse or a finger does to the room, and to the pots' handles.
import ./game
import ./gesture
import ./rules/geometry { Point, distance, xy }
import ./rules/room

// A press that's within this many screen pixels of the cat picks her up.
const grab_pixels = 14.0

// A stroke that stays this near its start is a mere click, and not an attempt at a pot.
const click_reach = 12.0

pub var is_over_cat = false

fn position(event: PointerEvent) -> Point { xy(event.x, event.y) * (room.width / event.width) }

fn is_on_cat(event: PointerEvent) -> Bool {
  game.visit.is_on_cat(position(event), grab_pixels * room.width / event.width)
}

fn can_begin(event: PointerEvent) -> Bool { event.button == 0 and gesture.pointer is none }

pub fn press_room(event: PointerEvent) {
  if not can_begin(event) { return }
  if is_on_cat(event) {
    game.pick_up(position(event))
    gesture.begin(:carrying(event.id))
  } else if game.place == :home {
    gesture.begin(:sweeping(event.id, [position(event)]))
  }
}

pub fn move_in_room(event: PointerEvent) {
  @is_over_cat = is_on_cat(event)
  if gesture.pointer != event.id { return }
  match gesture.current {
    :carrying(_) => game.move_hand(position(event))
    :sweeping(_, _) => gesture.sweep_to(position(event))
    :idle | :tugging(_, _, _) | :pinning(_, _) => {}
  }
}

// On a small screen two handles can overlap, and then the nearer one is meant.
pub fn press_handle(event: PointerEvent) {
  if not can_begin(event) { return }
  x = position(event).x
  pot = game.pots.min_by(drawn => (drawn.middle() - x).abs()) else return
  game.let_go()
  gesture.begin(:tugging(event.id, pot.color, x - pot.middle()))
}

pub fn drag_handle(event: PointerEvent) {
  if gesture.pointer != event.id { return }
  :tugging(_, color, offset) = gesture.current else return
  pot = game.pot_named(color) else return
  game.move_pot(pot, (position(event).x - offset - pot.middle()).round().to_int_clamped())
}

pub fn release(event: PointerEvent) {
  if gesture.pointer != event.id { return }
  if gesture.current is :sweeping(_, stroke)
      and stroke.any(point => distance(point, stroke[0]) > click_reach) {
    game.add_pot(:swept(stroke + [position(event)]))
  }

  gesture.end()
}

pub fn cancel(event: PointerEvent) {
  if gesture.pointer == event.id { gesture.end() }
}
