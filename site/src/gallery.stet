// The album below the room, which has a frame for each dish.
import browser
import ./frame { Frame }
import ./game
import ./paint/scene
import ./rules/dishes { Dish }

pub view Gallery() {
  live count = game.album.photos.size

  <section class="gallery">
    <header>
      <h2>"Nap album"</h2>
      <p id="tally">
        if @count == Dish.all.size {
          "All {@count} dishes! It's official: Custard is a liquid."
        } else {
          "{@count} of {Dish.all.size} dishes. Some only suit a smaller cat, and some a larger one."
        }
      </p>
    </header>
    <ul>
      for dish in Dish.all { <DishFrame dish={dish}/> }
    </ul>
  </section>
}

view DishFrame(dish: Dish) {
  <Frame
    id="photo-{dish.name}"
    label={dish.label}
    place={dish.place}
    score={game.album.record(dish)}
    on.choose={call_on(dish)}
    on.develop={develop(value, dish)}
  />
}

fn call_on(dish: Dish) {
  game.go_to(dish.place)
  Window.scroll_into_view("room")
}

fn develop(canvas: HTMLCanvasElement, dish: Dish) {
  pen = canvas.get_context("2d") else return
  scene.paint_portrait(pen, :dish(dish), game.album.photos.get(dish)?.figure)
}
