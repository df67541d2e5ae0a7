// A page on which to pour a cat into things.
import widgets/tabs
import widgets/toasts
import ./docket { Docket }
import ./gallery { Gallery }
import ./game
import ./order_frames { OrderFrames }
import ./panel { Panel }
import ./rules/body { Body }
import ./rules/dishes { Place }
import ./stage { Stage }

// A new body skips the check that no point has crossed a wall, so one is only made when the page
// opens, or when the room or its pots change.
claim never uses Body.of except [game.first_arrival, game.go_to, game.refurnish]

view Page() {
  <main>
    <header class="masthead">
      <h1>"The Cat Fits"</h1>
      <p>"Custard has no bones to speak of, and the neighbors have left their dishes out."</p>
    </header>
    <div class="play">
      <div class="house">
        <tabs.Tabs
          id="places"
          aria-label="Households"
          items={Place.all}
          selected={game.place}
          on.select={game.go_to(value)}
        >
          view label(place) { {place.label} }
        </tabs.Tabs>
        <tabs.Panel id="places">
          <div id="bench">
            <Stage/>
            if game.ledger.chosen is some(order) { <Docket order={order}/> }
          </div>
        </tabs.Panel>
      </div>
      <Panel/>
    </div>
    <div class="frames">
      <Gallery/>
      <OrderFrames/>
    </div>
    <toasts.ToastList/>
  </main>
}
