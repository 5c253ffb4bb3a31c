// The click that's played on each beat.
import browser

// A test puts its own provider here, to hear the clicks.
pub port Metronome {
  click(is_downbeat: Bool)
}

pub data WebAudio {}

pub WebAudio is Metronome {
  fn click(self, is_downbeat: Bool) { sound(is_downbeat) }
}

// A browser allows sound only after a press, so this is made for the first click.
var audio: AudioContext? = none

fn sound(is_downbeat: Bool) {
  if @audio is none and window.supports("AudioContext") { @audio = AudioContext() }
  context = @audio else return
  now = context.current_time
  tone = OscillatorNode(context, frequency: if is_downbeat { 1320.0 } else { 880.0 })
  volume = GainNode(context)
  volume.gain.set_value_at_time(0.3, now)
  volume.gain.exponential_ramp_to_value_at_time(0.001, now + 0.08)
  tone.connect(volume)
  volume.connect(context.destination)
  tone.start(now)
  tone.stop(now + 0.08)
}
