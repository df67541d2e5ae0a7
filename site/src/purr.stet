// A purr is a low, muffled buzz that swells with each breath.
import browser

var speaker: (AudioContext, GainNode)? = none

// A browser only allows sound after a click or a key press, so call this from a handler.
pub fn prepare() {
  if @speaker is not none or not window.supports("AudioContext") { return }
  audio = AudioContext()
  buzz = OscillatorNode(audio, frequency: 25, type: :sawtooth)
  muffle = BiquadFilterNode(audio, frequency: 260)
  breath = OscillatorNode(audio, frequency: 0.45)
  breath_depth = GainNode(audio, gain: 150)
  volume = GainNode(audio, gain: 0)
  buzz.connect(muffle)
  muffle.connect(volume)
  volume.connect(audio.destination)
  breath.connect(breath_depth)
  breath_depth.connect(muffle.frequency)
  buzz.start()
  breath.start()
  @speaker = (audio, volume)
}

pub fn set_purring(is_purring: Bool) {
  (audio, volume) = @speaker else return
  volume.gain.set_target_at_time(if is_purring { 0.22 } else { 0.0 }, audio.current_time, 0.3)
}
