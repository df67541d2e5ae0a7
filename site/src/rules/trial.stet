// The cat's trial of one vessel, which goes on until its support there can be judged.
import ./cat { Cat }
import ./flesh { step_seconds }
import ./geometry { average }
import ./stillness { Stillness }
import ./support { Percent }
import ./verdict { enough }

// The longest trial leaves time to fall in and to set off again, all within 20 seconds.
const shortest = 2.4
const longest = 17.0

// A cat that's still toppling over a rim can lose several points, so it takes this many for a nap
// to begin before it's at rest.
const plain_fit = 62
const sloshing_speed = 10.0

// The cat can creep in more slowly than its skin shivers. It's only at rest once its middle has
// stayed this near one spot for this long.
const leeway = 1.0
const time_to_rest = 1.5

// Even at rest, the cat's support drifts, so a fit that's within this many points of the mark is
// watched for longer.
const close_margin = 2
const time_for_a_close_fit = 3.0

pub type Trial {
  seconds: F64 = 0.0,
  speed: F64 = 0.0,
  stillness: Stillness = Stillness(),
  // How long the cat has had enough support without a break.
  seconds_supported: F64 = 0.0,
}

pub fn Trial.new() -> Trial { Trial {} }

// Call this after each step of the physics.
pub fn Trial.observe(edit self, cat: Cat, support: Percent) {
  @seconds += step_seconds
  @seconds_supported = if support >= enough { @seconds_supported + step_seconds } else { 0.0 }
  @speed = cat.flesh.speed()
  @stillness.observe(average(cat.outline()), leeway)
}

// The cat is about to move, so the time that it has lain still no longer counts.
pub fn Trial.stir(edit self) { @stillness.restart() }

pub fn Trial.has_stopped_sloshing(self) -> Bool {
  @seconds >= shortest and (@speed < sloshing_speed or @stillness.seconds >= time_to_rest)
}

pub fn Trial.is_over(self, support: Percent) -> Bool {
  claim if @seconds >= 17.0 { result }

  // Until then, only a plain fit is judged before the cat is at rest.
  claim if result and support < 62 { @seconds >= 17.0 or @stillness.seconds >= 1.5 }

  if @seconds >= longest { return true }
  if enough - close_margin <= support < enough + close_margin {
    return @stillness.seconds >= time_for_a_close_fit
      and (support < enough or @seconds_supported >= time_for_a_close_fit)
  }

  @has_stopped_sloshing() and (support >= plain_fit or @stillness.seconds >= time_to_rest)
}
