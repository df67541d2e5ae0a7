// The frames beside the album, one for each of the neighbors' orders.
import browser
import ./game
import ./paint/easel
import ./rules/orders { Order }

pub view OrderFrames() {
  <section class="gallery orders">
    <header>
      <h2>"Orders"</h2>
      <p id="orders-tally">"Choose one, and draw its pot."</p>
    </header>
    <ul>
      for order in Order.all { <Frame order={order}/> }
    </ul>
  </section>
}

view Frame(order: Order) {
  live is_chosen = game.ledger.chosen == order

  <li id="order-{order.name}" class.is-chosen={@is_chosen}>
    <button class="plain" aria-current={@is_chosen} on.click={choose(order)}>
      <canvas width="320" height="320" aria-hidden="true" on.mount={develop(element)}></canvas>
      <strong>{order.label}</strong>
      <small>{order.place.label}</small>
    </button>
  </li>
}

fn choose(order: Order) {
  game.choose(order)
  show_room()
}

// The keys can draw at once, and the conditions are in view too.
fn show_room() {
  Window.focus("room")
  Window.scroll_into_view("bench")
}

fn develop(canvas: HTMLCanvasElement) {
  pen = canvas.get_context("2d") else return
  easel.paint_unknown_pot(pen)
}
