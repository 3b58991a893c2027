// The game's sounds, which are all made from a few plain tones.
import browser
import storage

live muting = storage.slot("ice-on-the-lines-muted", false)
pub live is_muted = @muting.value

// A browser allows sound only after a click or a key press, so this is made for the first note.
var audio: AudioContext? = none

pub fn toggle() { @muting.set(not @is_muted) }

// Each layer rings higher than the last.
pub fn fit(layers: Int) {
  play(chime(layers * 2), :sine, seconds: 0.7)
  play(chime(layers * 2 + 5), :sine, seconds: 0.3, delay: 0.04)
}

pub fn misfit() { play(150, :triangle, seconds: 0.25, bend: 0.5) }

// A longer row gives a longer cascade.
pub fn shed(words: Int) {
  for note in 0..4 + words * 3 {
    play(chime(12 - note * 2 % 9), :sine, seconds: 0.5, delay: F64(note) * 0.06)
  }
}

pub fn crew() {
  for delay in [0.0, 0.2] {
    for frequency in [330.0, 415.0] { play(frequency, :triangle, seconds: 0.3, delay: delay) }
  }
}

// Tones that are close together howl as they rise and fall. A stronger gust has more of them.
pub fn gust(force: Int) {
  for voice in 0..2 + force / 8 {
    pitch = 190.0 + F64(voice) * 17.0
    play(pitch, :triangle, seconds: 0.9, delay: 0.1 + F64(voice) * 0.04, bend: 3.0)
    play(pitch * 2.2, :sine, seconds: 1.4, delay: 0.45 + F64(voice) * 0.06, bend: 0.4)
  }
}

pub fn blackout() {
  play(1400, :sawtooth, seconds: 0.3, bend: 0.1)
  play(120, :sawtooth, seconds: 2, bend: 0.3)
}

pub fn dawn() {
  for i, step in [0, 2, 3, 5, 7] {
    play(chime(step), :triangle, seconds: 2, delay: 0.6 + F64(i) * 0.18)
  }
}

// The notes of a pentatonic scale, any of which sound well together.
fn chime(step: Int) -> F64 {
  semitones = [0, 2, 4, 7, 9][step % 5] + step / 5 * 12
  523.25 * F64(2).pow(F64(semitones) / 12.0)
}

// The pitch slides to `bend` times what it starts at.
fn play(
  frequency: F64,
  shape: OscillatorType,
  seconds: F64 = 1.0,
  delay: F64 = 0.0,
  bend: F64 = 1.0,
) {
  if @is_muted { return }
  if @audio is none and window.supports("AudioContext") { @audio = AudioContext() }
  context = @audio else return
  start = context.current_time + delay
  tone = OscillatorNode(context, type: shape)
  tone.frequency.set_value_at_time(frequency, start)
  tone.frequency.exponential_ramp_to_value_at_time(frequency * bend, start + seconds)
  volume = GainNode(context, gain: 0.0)
  volume.gain.set_value_at_time(0.1, start)
  volume.gain.exponential_ramp_to_value_at_time(0.001, start + seconds)
  tone.connect(volume)
  volume.connect(context.destination)
  tone.start(start)
  tone.stop(start + seconds)
}
