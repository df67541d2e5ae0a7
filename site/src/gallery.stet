// The album below the room, which has a frame for each dish.
import browser
import ./game
import ./paint/scene
import ./rules/dishes { Dish }

pub view Gallery() {
  live count = game.album.photos.size

  <section class="gallery">
    <header>
      <h2>"Nap album"</h2>
      <p id="tally">
        if @count == Dish.all.size {
          "All {@count} dishes! It's official: Custard is a liquid."
        } else {
          "{@count} of {Dish.all.size} dishes. Some only suit a smaller cat, and some a larger one."
        }
      </p>
    </header>
    <ul>
      for dish in Dish.all { <Frame dish={dish}/> }
    </ul>
  </section>
}

view Frame(dish: Dish) {
  live record = game.album.record(dish)

  <li class.is-filled={@record is not none}>
    <button class="plain" on.click={call_on(dish)}>
      <canvas
        id="photo-{dish.name}"
        key={@record}
        width="320"
        height="320"
        aria-hidden="true"
        on.mount={develop(element, dish)}
      ></canvas>
      <strong>{dish.label}</strong>
      <small>
        if @record is some(support) { "{support}% snug" } else { {dish.place.label} }
      </small>
    </button>
  </li>
}

fn call_on(dish: Dish) {
  game.go_to(dish.place)
  Window.scroll_into_view("room")
}

fn develop(canvas: HTMLCanvasElement, dish: Dish) {
  pen = canvas.get_context("2d") else return
  scene.paint_portrait(pen, :dish(dish), game.album.photos.get(dish)?.figure)
}
