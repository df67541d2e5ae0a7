// The panel beside the room, which says how the cat is getting on.
import icons { Icon }
import ./game
import ./rules/body { most_dinners, size_after }
import ./rules/measures { Measures, units_per_cm }
import ./rules/pots { Color }
import ./rules/verdict { enough }
import ./settings { Settings }

const area_per_kilogram = 3750.0
const move_units = (4.0 * units_per_cm).to_int_clamped()

pub view Panel() {
  <aside class="panel">
    <p id="story" class="story" role="status">{game.story}</p>
    <Snugness/>
    <Dinners/>
    if game.place == :home {
      <Pots/>
    } else {
      <p class="muted wide-only">
        "No mouse? Tab to the room, carry her with the arrow keys, and let go with Space."
      </p>
    }
    <Settings/>
  </aside>
}

view Snugness() {
  live support = game.visit.support

  // While she slides, the number is still that of the container that she left.
  <section class.is-dimmed={game.visit.activity is :leaving(_)}>
    <h2>"Snugness" <span id="snugness" class="figure">"{@support}%"</span></h2>
    <div class="gauge" class.is-enough={@support >= enough} aria-hidden="true">
      <div class="level" style.width="{@support}%"></div>
      <div class="mark" style.left="{enough}%"></div>
    </div>
    <p class="muted">"She stays if a container supports at least {enough}% of her outline."</p>
  </section>
}

view Dinners() {
  live kilograms = F64(size_after(game.visit.cat.dinners())) / area_per_kilogram

  <section>
    <h2>"Dinners" <span id="weight" class="figure">"{@kilograms.to_fixed(1)} kg of cat"</span></h2>
    <div class="dinners" role="img" aria-label="{game.dinners} of {most_dinners} dinners">
      for dinner in 0..most_dinners {
        <span class.is-eaten={dinner < game.dinners}><Icon name={icons.fish_symbol}/></span>
      }
    </div>
    <div class="buttons">
      <button
        class="primary"
        disabled={game.dinners == most_dinners}
        on.click={game.serve_dinner()}
      >
        "Serve dinner"
      </button>
      <button disabled={game.dinners == 0} on.click={game.walk_off_dinner()}>"Walk one off"</button>
    </div>
  </section>
}

view Pots() {
  <section>
    <h2>"Your pots"</h2>
    <p class="muted">
      "Draw down one side, along the bottom and up the other. Slide a pot by its handle. "
      <span class="wide-only">
        "By keys, press D in the room. The arrows move the pen, Space pins a corner, and Enter ends."
      </span>
    </p>
    // Each color keeps its own place, or a double click would also put away the pot that moved up.
    <div class="pots" tabindex="-1">
      for color in Color.all {
        if game.pot_named(color) is some(pot) {
          size = Measures.of(pot.vessel())
          <div>
            <button
              class="small"
              aria-label="Put away the {color.name} pot"
              on.click={game.put_away(pot)}
            >
              "{color.name} pot" <Icon name={icons.x}/>
            </button>
            <small>"{size.width} cm wide, {size.height} high, mouth {size.mouth}"</small>
            <span class="moves">
              for (words, distance) in [("Move left", -move_units), ("Move right", move_units)]
                  key words {
                <button
                  class="small"
                  aria-label="{words}: {color.name} pot"
                  on.click={game.move_pot(pot, distance)}
                >
                  {words}
                </button>
              }
            </span>
          </div>
        } else {
          <span></span>
        }
      }
    </div>
  </section>
}
