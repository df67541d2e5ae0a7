// The canvas, its frames, and the pointer and keys that act on it.
import browser
import ./game
import ./paint/shapes { fit_to_screen }
import ./paint/scene
import ./paint/scenery
import ./rules/geometry { Point, xy }
import ./rules/room

// A press that's within this many screen pixels of the cat picks her up.
const grab_pixels = 14.0
const key_stride = 40.0

// The one pointer that's doing something. Any other finger is ignored until this one lifts.
var active_pointer: Int? = none
var is_over_cat = false

fn position(event: PointerEvent) -> Point { xy(event.x, event.y) * (room.width / event.width) }

fn is_on_cat(event: PointerEvent) -> Bool {
  game.visit.is_on_cat(position(event), grab_pixels * room.width / event.width)
}

fn press(event: PointerEvent) {
  if event.button != 0 or @active_pointer is not none or not is_on_cat(event) { return }
  @active_pointer = event.id
  game.pick_up(position(event))
}

fn move(event: PointerEvent) {
  @is_over_cat = is_on_cat(event)
  if @active_pointer == event.id { game.move_hand(position(event)) }
}

fn release(event: PointerEvent) {
  if @active_pointer == event.id { interrupt() }
}

fn interrupt() {
  @active_pointer = none
  game.let_go()
}

fn press_key(event: KeyEvent) {
  if event.ctrl or event.alt or event.meta { return }
  match event.key {
    "ArrowLeft" => nudge(xy(-1, 0))
    "ArrowRight" => nudge(xy(1, 0))
    "ArrowUp" => nudge(xy(0, -1))
    "ArrowDown" => nudge(xy(0, 1))
    " " | "Enter" if not game.is_holding => nudge(xy(0, -1))
    " " | "Enter" | "Escape" => interrupt()
    else => return
  }

  event.prevent_default()
}

fn nudge(direction: Point) {
  if not game.is_holding { game.pick_up(game.visit.cat.scruff()) }
  if game.visit.activity is :held(hold) { game.move_hand(hold.hand + direction * key_stride) }
}

fn animate(canvas: HTMLCanvasElement) {
  pen = canvas.get_context("2d") else return
  var last_frame = await Window.next_frame()
  loop {
    now = await Window.next_frame()

    // A hidden tab gets no frames, so a long gap counts as a short one.
    game.advance(min(now - last_frame, 100.0) / 1000.0)
    last_frame = now
    fit_to_screen(pen, room.width, room.height)
    scene.paint(pen, game.place, game.visit, game.figure, game.seconds_since_dinner)
  }
}

// The scenery never moves, so it's painted just once, at twice the size, on a canvas of its own.
fn decorate(canvas: HTMLCanvasElement) {
  pen = canvas.get_context("2d") else return
  pen.scale(2, 2)
  scenery.paint(pen, game.place)
}

pub view Stage() {
  <div class="stage">
    <canvas
      id="scenery"
      key={game.place}
      width="2000"
      height="1240"
      aria-hidden="true"
      on.mount={decorate(element)}
    ></canvas>
    <Room/>
  </div>
}

view Room() {
  <canvas
    id="room"
    tabindex="0"
    role="application"
    aria-label="The room. The arrow keys carry the cat, and Space lets go."
    class.can-grab={@is_over_cat}
    class.is-holding={game.is_holding}
    on.pointerdown={press(event)}
    on.pointermove={move(event)}
    on.pointerup={release(event)}
    on.pointercancel={if @active_pointer == event.id { interrupt() }}
    on.keydown={press_key(event)}
    on.blur={interrupt()}
    on.mount={await animate(element)}
  ></canvas>
}
