// The noises that things make when they're frozen, and a music box for the end.
import browser
import ./rules/thing { Thing }
import ./saved

// A browser allows sound only after a press, so this is made for the first note.
var audio: AudioContext? = none

// A touch counts as a press only once the finger lifts, so a first note has to wait for this.
pub action resume() {
  restart if running

  context = @audio else return
  await context.resume() catch _ {}  // The game goes on without sound.
}

pub fn freeze(frozen: Thing) {
  match frozen {
    // A longer spoon rings lower.
    :teaspoon | :soup_spoon | :ladle => {
      note(200_000.0 / frozen.length, seconds: 0.8)
      note(550_000.0 / frozen.length, seconds: 0.2)
    }
    :wooden_spoon => note(520.0, seconds: 0.1)
    :comb => for tooth in 0..10 {
      note(1900.0 - 90.0 * F64(tooth), seconds: 0.03, delay: 0.02 * F64(tooth))
    }
    :baby_sock | :striped_sock | :woolly_sock | :long_sock =>
      note(36_000.0 / frozen.length, seconds: 0.25)
  }
}

// The tune climbs one note higher for each star.
pub fn finish(stars: Int) {
  for i, pitch in [523.25, 659.25, 783.99, 1046.5] {
    if i <= stars { note(pitch, seconds: 1.2, delay: 0.5 + 0.17 * F64(i)) }
  }
}

fn note(pitch: F64, seconds: F64 = 1.0, delay: F64 = 0.0) {
  if not saved.settings.has_sound { return }
  if @audio is none and window.supports("AudioContext") { @audio = AudioContext() }
  context = @audio else return
  start = context.current_time + delay
  tone = OscillatorNode(context, frequency: pitch, type: :triangle)
  volume = GainNode(context)
  volume.gain.set_value_at_time(0.14, start)
  volume.gain.exponential_ramp_to_value_at_time(0.001, start + seconds)
  tone.connect(volume)
  volume.connect(context.destination)
  tone.start(start)
  tone.stop(start + seconds)
}
