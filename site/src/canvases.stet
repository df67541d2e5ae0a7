// What's painted on the stage's two canvases.
import browser
import ./game
import ./gesture
import ./paint/easel
import ./paint/guides
import ./paint/keepsakes
import ./paint/scene
import ./paint/scenery
import ./paint/shapes { Pen, fit_to_screen }
import ./paint/x_ray
import ./rules/room
import ./settings

// Moves the game on, and paints it, in each frame.
pub fn animate(canvas: HTMLCanvasElement) {
  pen = canvas.get_context("2d") else return
  var last_frame = await Window.next_frame()
  loop {
    now = await Window.next_frame()

    // A hidden tab gets no frames, so a long gap counts as a short one.
    game.advance(min(now - last_frame, 100.0) / 1000.0)
    last_frame = now
    paint(pen)
  }
}

fn paint(pen: Pen) {
  fit_to_screen(pen, room.width, room.height)
  scene.paint(pen, game.furnishings, game.visit, game.figure, game.seconds_since_dinner)
  if settings.shows_x_ray { x_ray.paint(pen, game.visit) }
  if game.place == :home {
    // The example would only break the order's limits.
    has_guides = game.ledger.chosen is some(order) and guides.paint(pen, order.conditions())
    if game.pots.is_empty() and not has_guides { easel.paint_example(pen) }
  }

  if game.place == :kitchen and not game.has_been_lifted { easel.paint_invitation(pen) }
  match gesture.current {
    :sweeping(_, stroke) => easel.paint_stroke(pen, stroke)
    :pinning(corners, nib) => {
      easel.paint_stroke(pen, corners)
      easel.paint_nib(pen, corners.last() else nib, nib)
    }
    :idle | :carrying(_) | :tugging(_, _, _) => {}
  }
}

// The scenery never moves, so it's painted just once, at twice the size, on a canvas of its own.
pub fn decorate(canvas: HTMLCanvasElement) {
  pen = canvas.get_context("2d") else return
  pen.scale(2, 2)
  scenery.paint(pen, game.place)
  keepsakes.paint(pen, game.place, game.deliveries.map(held => held.pot))
}
