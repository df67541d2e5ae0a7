// The views of the room: its scenery, the canvas that she's on, and the pots' handles.
import browser
import icons { Icon }
import ./canvases
import ./game
import ./gesture
import ./keyboard
import ./pointer
import ./rules/room

pub view Stage() {
  // A pot on the shelf only changes when its score rises.
  live total_score = game.deliveries.sum(held => Int(held.photo.support))

  <div class="stage">
    <canvas
      id="scenery"
      key={(game.place, @total_score)}
      width="2000"
      height="1240"
      aria-hidden="true"
      on.mount={canvases.decorate(element)}
    ></canvas>
    <Room/>
    if game.place == :home { <Handles/> }
  </div>
}

// The whole row follows the pointer, since another tab could put a pot away in the middle of a
// drag. The room keeps the focus, as losing it would end the drag.
view Handles() {
  <div
    class="handles"
    class.is-dragged={gesture.is_tugging}
    aria-hidden="true"
    on.pointerdown={pointer.press_handle(event)}
    on.pointermove={pointer.drag_handle(event)}
    on.pointerup={pointer.release(event)}
    on.pointercancel={pointer.cancel(event)}
    on.mousedown={event.prevent_default()}
  >
    for pot in game.pots key pot.color {
      <span id="handle-{pot.color.name}" style.left="{100.0 * pot.middle() / room.width}%">
        <Icon name={icons.move_horizontal}/>
      </span>
    }
  </div>
}

view Room() {
  <canvas
    id="room"
    tabindex="0"
    role="application"
    aria-label={
      if gesture.is_pinning {
        "Drawing a pot. The arrow keys move the pen, Space pins a corner, and Enter finishes."
      } else {
        "The room. The arrow keys carry the cat, and Space lets go."
      }
    }
    class.can-draw={game.place == :home}
    class.can-grab={pointer.is_over_cat}
    class.is-holding={game.is_holding}
    on.pointerdown={pointer.press_room(event)}
    on.pointermove={pointer.move_in_room(event)}
    on.pointerup={pointer.release(event)}
    on.pointercancel={pointer.cancel(event)}
    on.keydown={keyboard.press(event)}
    on.blur={if not gesture.is_pinning { gesture.end() }}
    on.mount={await canvases.animate(element)}
  ></canvas>
}
