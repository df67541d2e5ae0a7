import browser
import ./paint/pen { Pen, box, fill, fit_to_screen, ink, stroke, trace_blob }
import ./paint/pottery
import ./rules/dishes { Place }
import ./rules/cat { Cat }
import ./rules/geometry { xy }
import ./rules/room

fn animate(canvas: HTMLCanvasElement) {
  pen = canvas.get_context("2d") else return
  var cat = Cat.at(xy(420, 200), 4, room.walls(Place.kitchen.vessels())) else return
  loop {
    _ = await Window.next_frame()
    for _ in 0..3 { cat.rest(Place.kitchen.vessels()[0]) }
    paint(pen, cat)
  }
}

fn paint(pen: Pen, cat: Cat) {
  fit_to_screen(pen, room.width, room.height)
  box(pen, 0, 0, room.width, room.height, "#fbeed5")
  for dish in Place.kitchen.dishes() {
    pottery.paint_back(pen, dish.vessel(), pottery.glaze_of(dish))
  }

  trace_blob(pen, cat.outline())
  fill(pen, "#f4a24c")
  stroke(pen, ink, 3)
  for dish in Place.kitchen.dishes() {
    pottery.paint_front(pen, dish.vessel(), pottery.glaze_of(dish))
  }
}

view Page() {
  <main>
    <h1>"The Cat Fits"</h1>
    <canvas id="room" role="img" aria-label="The room" on.mount={await animate(element)}></canvas>
  </main>
}
