// A few soft notes, and their switch.
import browser
import icons { Icon }
import storage

// Someone else may be asleep nearby, so the page is silent until it's asked.
live is_on = storage.slot("worries-at-the-bedside.sound", false)

// A browser allows sound only after a click or a key press, so this is made for the first note.
var audio: AudioContext? = none

pub fn murmur() { play_tune([-5, -8], 0.12) }

pub fn farewell() { play_tune([12, 16, 19], 0.14) }

// The opening of Brahms's lullaby.
pub fn lullaby() {
  for (pitch, beat) in [(16, 0), (16, 1), (19, 2), (16, 5), (16, 6), (19, 8)] {
    play_note(pitch, F64(beat) * 0.32)
  }
}

fn play_tune(pitches: [Int], gap_seconds: F64) {
  for i, pitch in pitches { play_note(pitch, F64(i) * gap_seconds) }
}

// A pitch is in semitones above middle C.
fn play_note(pitch: Int, delay_seconds: F64) {
  if not @is_on.value { return }
  if @audio is none and window.supports("AudioContext") { @audio = AudioContext() }
  context = @audio else return

  start = context.current_time + delay_seconds
  tone = OscillatorNode(context, frequency: 261.63 * (F64(pitch) / 12.0).exp2(), type: :sine)
  volume = GainNode(context, gain: 0.0)
  volume.gain.set_value_at_time(0.0, start)
  volume.gain.linear_ramp_to_value_at_time(0.07, start + 0.02)
  volume.gain.exponential_ramp_to_value_at_time(0.0005, start + 1.4)
  tone.connect(volume)
  volume.connect(context.destination)
  tone.start(start)
  tone.stop(start + 1.4)
}

pub view SoundSwitch() {
  <button
    class="quiet"
    aria-label={if @is_on.value { "Turn sound off" } else { "Turn sound on" }}
    on.click={@is_on.set(not @is_on.value)}
  >
    <Icon name={if @is_on.value { icons.volume_2 } else { icons.volume_x }}/>
  </button>
}
