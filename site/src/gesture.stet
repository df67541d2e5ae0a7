// What the player is in the middle of doing to the room. There's only one gesture at a time.
import ./game
import ./rules/geometry { Point }
import ./rules/pots { Color }

// The keys can carry the cat without a gesture, since the visit knows where that hand is.
pub type Gesture =
  | idle
  | carrying(pointer: Int)
  // A mouse or a finger is drawing a pot.
  | sweeping(pointer: Int, stroke: List<Point>)
  // A pot's handle was taken this far to the right of its middle.
  | tugging(pointer: Int, color: Color, offset: F64)
  // The keys are drawing a pot, with the pen at `nib`.
  | pinning(corners: List<Point>, nib: Point)

pub var current = Gesture.idle

// The one pointer that's doing something. Any other finger is ignored until this one lifts.
pub live pointer: Int? = match @current {
  :carrying(id) | :sweeping(id, _) | :tugging(id, _, _) => id
  :idle | :pinning(_, _) => none
}

pub live is_tugging = @current is :tugging(_, _, _)
pub live is_pinning = @current is :pinning(_, _)

// This takes the place of any gesture that's unfinished.
pub fn begin(take gesture: Gesture) { @current = gesture }

// This also lets go of the cat, even if it's the keys that have her.
pub fn end() {
  @current = :idle
  game.let_go()
}

// A second finger can change the room while the first is still down.
task end_on_leaving {
  restart on game.place

  end()
}

pub fn sweep_to(point: Point) {
  if edit @current is :sweeping(_, stroke) { stroke.push(point) }
}

pub fn pin_corner() {
  if edit @current is :pinning(corners, nib) { corners.push(nib) }
}

pub fn move_nib(to: Point) {
  if edit @current is :pinning(_, nib) { nib = to }
}
