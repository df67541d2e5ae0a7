// The panel beside the room, which says how the cat is getting on.
import ./game
import ./rules/verdict { enough }

pub view Panel() {
  <aside class="panel">
    <p class="story" role="status">{game.story}</p>
    <Snugness/>
  </aside>
}

view Snugness() {
  live support = game.visit.support

  <section>
    <h2>"Snugness" <span id="snugness" class="figure">"{@support}%"</span></h2>
    <div class="gauge" class.is-enough={@support >= enough} aria-hidden="true">
      <div class="level" style.width="{@support}%"></div>
      <div class="mark" style.left="{enough}%"></div>
    </div>
    <p class="muted">"She stays if a container supports at least {enough}% of her outline."</p>
  </section>
}
