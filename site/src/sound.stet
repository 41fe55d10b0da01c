// Sound effects, each of which is one sliding tone.
import browser

import ./saved

pub data Tone { from_hertz: F64, to_hertz: F64, seconds: F64, is_buzzy: Bool = false }

pub const plop = Tone { from_hertz: 420.0, to_hertz: 180.0, seconds: 0.1 }
pub const footstep = Tone { from_hertz: 130.0, to_hertz: 70.0, seconds: 0.07 }

// A browser allows sound only after a click or a key press, so this is made for the first tone.
var audio: AudioContext? = none

pub fn play(tone: Tone, delay: F64 = 0.0) {
  if saved.is_muted { return }
  if @audio is none and window.supports("AudioContext") { @audio = AudioContext() }
  context = @audio else return
  start = context.current_time + delay
  end = start + tone.seconds

  wave = OscillatorNode(context, type: if tone.is_buzzy { :sawtooth } else { :triangle })
  wave.frequency.set_value_at_time(tone.from_hertz, start)
  wave.frequency.exponential_ramp_to_value_at_time(tone.to_hertz, end)
  volume = GainNode(context)
  volume.gain.set_value_at_time(0.16, start)
  volume.gain.exponential_ramp_to_value_at_time(0.004, end)
  wave.connect(volume)
  volume.connect(context.destination)
  wave.start(start)
  wave.stop(end)
}

pub fn play_ending(is_happy: Bool) {
  notes = if is_happy { [523.0, 659.0, 784.0, 1047.0] } else { [311.0, 294.0, 277.0, 262.0] }
  beat = if is_happy { 0.12 } else { 0.3 }
  for index, hertz in notes {
    play(Tone { from_hertz: hertz, to_hertz: hertz, seconds: 0.5 }, delay: F64(index) * beat)
  }
}
