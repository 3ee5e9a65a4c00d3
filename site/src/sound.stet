// Small noises, made on the spot.
import browser
import ./rules/round { Landing }
import ./rules/trail { Foot }
import ./settings

// A browser allows sound only after a press, so this is made for the first one.
var audio: AudioContext? = none

// The pitches are in hertz, and the times in seconds.
fn glide(from: F64, to: F64, length: F64, delay: F64 = 0.0, loudness: F64 = 0.2) {
  if not settings.has_sound { return }
  if @audio is none and window.supports("AudioContext") { @audio = AudioContext() }
  context = @audio else return

  start = context.current_time + delay
  tone = OscillatorNode(context, type: :triangle)
  tone.frequency.set_value_at_time(from, start)
  tone.frequency.exponential_ramp_to_value_at_time(to, start + length)
  volume = GainNode(context)
  volume.gain.set_value_at_time(loudness, start)
  volume.gain.exponential_ramp_to_value_at_time(0.001, start + length)
  tone.connect(volume)
  volume.connect(context.destination)
  tone.start(start)
  tone.stop(start + length)
}

// Each delivery rings one step higher up a pentatonic scale, so a whole round is a rising tune.
const bells = [392.0, 440.0, 523.3, 587.3, 659.3, 784.0, 880.0, 1046.5, 1174.7]

pub fn play_landing(landing: Landing, foot: Foot, delivered: Int) {
  match landing {
    :splash => for i, pitch in [300.0, 480.0, 380.0] {
      glide(pitch, 2.5 * pitch, 0.1, delay: 0.06 * F64(i), loudness: 0.12)
    }
    :stood(:marsh) => glide(90.0, 220.0, 0.25)
    :stood(_) => glide(if foot == :left { 170.0 } else { 140.0 }, 55.0, 0.16, loudness: 0.35)
    :delivered(_) => for i, pitch in bells[delivered - 1..=delivered] {
      glide(pitch, pitch, 0.7, delay: 0.11 * F64(i))
    }
  }
}

pub fn play_sinking() { glide(260.0, 50.0, 0.6) }
