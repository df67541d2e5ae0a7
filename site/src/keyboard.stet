// What the keys do while the room has the focus.
import ./game
import ./gesture
import ./rules/geometry { Point, xy }
import ./rules/room

const hand_stride = 40.0
const nib_stride = 20.0

table arrow(key: Str) -> Point? {
  "ArrowLeft"  => xy(-1, 0)
  "ArrowRight" => xy(1, 0)
  "ArrowUp"    => xy(0, -1)
  "ArrowDown"  => xy(0, 1)
  else         => none
}

pub fn press(event: KeyEvent) {
  if event.ctrl or event.alt or event.meta { return }
  if gesture.current is :pinning(_, nib) { return draw(event, nib) }
  match event.key {
    " " | "Enter" if event.repeat => {}
    " " | "Enter" if not game.is_holding => nudge(xy(0, -1))
    " " | "Enter" | "Escape" => gesture.end()
    "d" | "D" if game.place == :home => {
      game.let_go()
      gesture.begin(:pinning([], xy(580, 300)))
    }
    else => nudge(arrow(event.key) else return)
  }

  event.prevent_default()
}

fn nudge(direction: Point) {
  if not game.is_holding { game.pick_up(game.visit.cat.scruff()) }
  if game.visit.activity is :held(hold) { game.move_hand(hold.hand + direction * hand_stride) }
}

fn draw(event: KeyEvent, take nib: Point) {
  match event.key {
    " " => gesture.pin_corner()
    "Enter" => finish_drawing()
    "Escape" => gesture.end()
    else => {
      moved = nib + (arrow(event.key) else return) * nib_stride
      gesture.move_nib(moved.max(xy(0, 0)).min(xy(room.width, room.height)))
    }
  }

  event.prevent_default()
}

fn finish_drawing() {
  if gesture.current is :pinning(corners, nib) { game.add_pot(:pinned(corners + [nib])) }
  gesture.end()
}
