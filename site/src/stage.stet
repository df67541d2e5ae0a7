// The canvas, its frames, and the pointer and keys that act on it.
import browser
import icons { Icon }
import ./game
import ./paint/easel
import ./paint/guides
import ./paint/keepsakes
import ./paint/scene
import ./paint/scenery
import ./paint/shapes { Pen, fit_to_screen }
import ./paint/x_ray
import ./rules/geometry { Point, distance, xy }
import ./rules/pots { Color, Pot }
import ./rules/room
import ./settings

// A press that's within this many screen pixels of the cat picks her up.
const grab_pixels = 14.0
const key_stride = 40.0
const nib_stride = 20.0

// The one pointer that's doing something. Any other finger is ignored until this one lifts.
var active_pointer: Int? = none
var stroke: List<Point> = []
var is_over_cat = false

// While the keys are drawing, this is where the pen is, and the stroke has the corners so far.
var nib: Point? = none

// While a handle is dragged, this is its pot, and how far right of its middle it was taken.
var tug: (Color, F64)? = none

fn position(event: PointerEvent) -> Point { xy(event.x, event.y) * (room.width / event.width) }

fn is_on_cat(event: PointerEvent) -> Bool {
  game.visit.is_on_cat(position(event), grab_pixels * room.width / event.width)
}

fn press(event: PointerEvent) {
  if event.button != 0 or @active_pointer is not none { return }
  if @nib is not none { end_gesture() }
  if is_on_cat(event) {
    game.pick_up(position(event))
  } else if game.place == :home {
    @stroke = [position(event)]
  } else {
    return
  }

  @active_pointer = event.id
}

fn move(event: PointerEvent) {
  @is_over_cat = is_on_cat(event)
  if @active_pointer != event.id { return }
  if @stroke.is_empty() { game.move_hand(position(event)) } else { @stroke.push(position(event)) }
}

fn middle(pot: Pot) -> F64 { pot.vessel().bounds().center().x }

// On a small screen two handles can overlap, and then the nearer one is meant.
fn take_handle(event: PointerEvent) {
  if event.button != 0 or @active_pointer is not none { return }
  x = position(event).x
  pot = game.pots.min_by(drawn => (middle(drawn) - x).abs()) else return
  end_gesture()
  @tug = (pot.color, x - middle(pot))
  @active_pointer = event.id
}

fn drag_handle(event: PointerEvent) {
  if @active_pointer != event.id { return }
  (color, offset) = @tug else return
  pot = game.pot_named(color) else return
  game.move_pot(pot, (position(event).x - offset - middle(pot)).round().to_int_clamped())
}

fn release(event: PointerEvent) {
  if @active_pointer != event.id { return }

  // A mere click isn't an attempt at a pot.
  if @stroke.any(point => distance(point, @stroke[0]) > 12.0) {
    game.add_pot(:swept(@stroke + [position(event)]))
  }

  end_gesture()
}

fn end_gesture() {
  @active_pointer = none
  @stroke = []
  @nib = none
  @tug = none
  game.let_go()
}

// A second finger can change the room while the first is still down.
task end_gesture_on_leaving {
  restart on game.place

  end_gesture()
}

table arrow(key: Str) -> Point? {
  "ArrowLeft"  => xy(-1, 0)
  "ArrowRight" => xy(1, 0)
  "ArrowUp"    => xy(0, -1)
  "ArrowDown"  => xy(0, 1)
  else         => none
}

fn press_key(event: KeyEvent) {
  if event.ctrl or event.alt or event.meta { return }
  if @nib is some(nib) { return draw_by_key(event, nib) }
  match event.key {
    " " | "Enter" if event.repeat => {}
    " " | "Enter" if not game.is_holding => nudge(xy(0, -1))
    " " | "Enter" | "Escape" => end_gesture()
    "d" | "D" if game.place == :home => {
      end_gesture()
      @nib = xy(580, 300)
    }
    else => nudge(arrow(event.key) else return)
  }

  event.prevent_default()
}

fn draw_by_key(event: KeyEvent, take nib: Point) {
  match event.key {
    " " => @stroke.push(nib)
    "Enter" => {
      game.add_pot(:pinned(@stroke + [nib]))
      end_gesture()
    }
    "Escape" => end_gesture()
    else => {
      moved = nib + (arrow(event.key) else return) * nib_stride
      @nib = moved.max(xy(0, 0)).min(xy(room.width, room.height))
    }
  }

  event.prevent_default()
}

fn nudge(direction: Point) {
  if not game.is_holding { game.pick_up(game.visit.cat.scruff()) }
  if game.visit.activity is :held(hold) { game.move_hand(hold.hand + direction * key_stride) }
}

fn animate(canvas: HTMLCanvasElement) {
  pen = canvas.get_context("2d") else return
  var last_frame = await Window.next_frame()
  loop {
    now = await Window.next_frame()

    // A hidden tab gets no frames, so a long gap counts as a short one.
    game.advance(min(now - last_frame, 100.0) / 1000.0)
    last_frame = now
    paint(pen)
  }
}

fn paint(pen: Pen) {
  fit_to_screen(pen, room.width, room.height)
  scene.paint(pen, game.furnishings, game.visit, game.figure, game.seconds_since_dinner)
  if settings.shows_x_ray { x_ray.paint(pen, game.visit) }
  if game.place == :home {
    // The example would only break the order's limits.
    has_guides = game.ledger.chosen is some(order) and guides.paint(pen, order.conditions())
    if game.pots.is_empty() and not has_guides { easel.paint_example(pen) }
  }

  if game.place == :kitchen and not game.has_been_lifted { easel.paint_invitation(pen) }
  easel.paint_stroke(pen, @stroke)
  if @nib is some(nib) { easel.paint_nib(pen, @stroke.last() else nib, nib) }
}

// The scenery never moves, so it's painted just once, at twice the size, on a canvas of its own.
fn decorate(canvas: HTMLCanvasElement) {
  pen = canvas.get_context("2d") else return
  pen.scale(2, 2)
  scenery.paint(pen, game.place)
  keepsakes.paint(pen, game.place, game.deliveries.map(held => held.pot))
}

pub view Stage() {
  // A pot on the shelf only changes when its score rises.
  live total_score = game.deliveries.sum(held => Int(held.photo.support))

  <div class="stage">
    <canvas
      id="scenery"
      key={(game.place, @total_score)}
      width="2000"
      height="1240"
      aria-hidden="true"
      on.mount={decorate(element)}
    ></canvas>
    <Room/>
    if game.place == :home { <Handles/> }
  </div>
}

// The whole row follows the pointer, since another tab could put a pot away in the middle of a
// drag. The room keeps the focus, as losing it would end the drag.
view Handles() {
  <div
    class="handles"
    class.is-dragged={@tug is not none}
    aria-hidden="true"
    on.pointerdown={take_handle(event)}
    on.pointermove={drag_handle(event)}
    on.pointerup={release(event)}
    on.pointercancel={if @active_pointer == event.id { end_gesture() }}
    on.mousedown={event.prevent_default()}
  >
    for pot in game.pots key pot.color {
      <span id="handle-{pot.color.name}" style.left="{100.0 * middle(pot) / room.width}%">
        <Icon name={icons.move_horizontal}/>
      </span>
    }
  </div>
}

view Room() {
  <canvas
    id="room"
    tabindex="0"
    role="application"
    aria-label={
      if @nib is none {
        "The room. The arrow keys carry the cat, and Space lets go."
      } else {
        "Drawing a pot. The arrow keys move the pen, Space pins a corner, and Enter finishes."
      }
    }
    class.can-draw={game.place == :home}
    class.can-grab={@is_over_cat}
    class.is-holding={game.is_holding}
    on.pointerdown={press(event)}
    on.pointermove={move(event)}
    on.pointerup={release(event)}
    on.pointercancel={if @active_pointer == event.id { end_gesture() }}
    on.keydown={press_key(event)}
    on.blur={if @nib is none { end_gesture() }}
    on.mount={await animate(element)}
  ></canvas>
}
