// The frames beside the album, one for each of the neighbors' orders.
import browser
import ./frame { Frame }
import ./game
import ./paint/easel
import ./paint/scene
import ./rules/orders { Order }

pub view OrderFrames() {
  live count = game.ledger.filled.size

  <section class="gallery orders">
    <header>
      <h2>"Orders"</h2>
      <p id="orders-tally">
        if @count == Order.all.size {
          "All {@count} filled! Can you make any of them snugger?"
        } else {
          "{@count} of {Order.all.size} filled. Choose one, and draw its pot."
        }
      </p>
    </header>
    <ul>
      for order in Order.all { <OrderFrame order={order}/> }
    </ul>
  </section>
}

view OrderFrame(order: Order) {
  <Frame
    id="order-{order.name}"
    label={order.label}
    place={order.place}
    score={game.ledger.score(order)}
    is_chosen={game.ledger.chosen == order}
    on.choose={take_on(order)}
    on.develop={develop(value, order)}
  >
    if game.ledger.filled.get(order) is some(held) {
      <button
        class="link"
        aria-label="Bring it home: {order.title()}"
        on.click={if game.bring_home(held.pot) { show_room() }}
      >
        "Bring it home"
      </button>
    }
  </Frame>
}

fn take_on(order: Order) {
  game.choose(order)
  show_room()
}

// The keys can draw at once. The conditions are in view too, and so is the story if there's space.
fn show_room() {
  Window.focus("room")
  Window.scroll_into_view("story")
  Window.scroll_into_view("bench")
}

fn develop(canvas: HTMLCanvasElement, order: Order) {
  pen = canvas.get_context("2d") else return
  held = game.ledger.filled.get(order) else return easel.paint_unknown_pot(pen)
  scene.paint_portrait(pen, :pot(held.pot), held.photo.figure)
}
