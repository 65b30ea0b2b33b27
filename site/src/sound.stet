// The game's few sounds, which are all synthesized.
import browser
import ./saved

// Each delivery plays the next note of the Bridal Chorus, given here in semitones above its first.
const tune: List<Int> = [0, 5, 5, 5, 0, 7, 4, 5, 0, 5, 10, 10, 9, 7, 5, 4, 5, 7, 0, 5, 9, 7, 4, 5]
const first_note_hertz = 392.0

// A browser allows sound only after a click or a key press, so this is made for the first note.
var audio: AudioContext? = none

pub fn clack(is_held: Bool) {
  play(:triangle, from: if is_held { 240.0 } else { 160.0 }, to: 60.0, seconds: 0.07)
}

pub fn chime(delivered: Int) {
  hertz = first_note_hertz * (F64(tune[(delivered - 1) % tune.size]) / 12.0).exp2()
  play(:sine, from: hertz, to: hertz, seconds: 1.8)
}

pub fn honk() { play(:sawtooth, from: 260.0, to: 130.0, seconds: 0.35) }

fn play(wave: OscillatorType, from: F64, to: F64, seconds: F64) {
  if not saved.has_sound { return }
  if @audio is none and window.supports("AudioContext") { @audio = AudioContext() }
  context = @audio else return
  if context.state != :running { wake() }
  now = context.current_time

  tone = OscillatorNode(context, type: wave)
  tone.frequency.set_value_at_time(from, now)
  tone.frequency.exponential_ramp_to_value_at_time(to, now + seconds)
  volume = GainNode(context)
  volume.gain.set_value_at_time(0.14, now)
  volume.gain.exponential_ramp_to_value_at_time(0.001, now + seconds)

  tone.connect(volume)
  volume.connect(context.destination)
  tone.start(now)
  tone.stop(now + seconds)
}

// A phone suspends sound that wasn't started by a tap, or that a call has interrupted.
action wake() {
  restart if running

  if @audio is some(context) { await context.resume() }
}
