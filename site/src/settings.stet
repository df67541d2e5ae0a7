// The switches for the X-ray and the sound.
import ./game
import ./purr

pub var shows_x_ray = false
var has_sound = false

live is_purring = @has_sound and game.visit.activity is :napping(_)

task follow_naps {
  restart on @is_purring

  purr.set_purring(@is_purring)
}

pub view Settings() {
  <div class="settings">
    <label><input type="checkbox" role="switch" checked={edit @shows_x_ray}/>"X-ray"</label>
    <label>
      <input type="checkbox" role="switch" checked={edit @has_sound} on.click={purr.prepare()}/>
      "Purr in naps"
    </label>
  </div>
}
