// A few quiet notes, so that a warden who's watching one visitor hears what happens elsewhere.
import browser
import storage

pub type Cue =
  | arrival
  | lift
  | right_name
  | wrong_name
  | rope_laid
  | rope_reclaimed
  | whistle
  | dusk

// In semitones from middle C.
table notes(cue: Cue) -> List<Int> {
  :arrival        => [-5, -12]
  :lift           => [17, 23]
  :right_name     => [7, 12, 16]
  :wrong_name     => [-9, -10]
  :rope_laid      => [0]
  :rope_reclaimed => [5]
  :whistle        => [28, 31, 31]
  :dusk           => [0, 4, 7, 11, 14, 19]
}

const seconds_between_notes = 0.11

live muting = storage.slot("muted", false)
pub live is_muted = @muting.value

// A browser allows sound only after a click or a key press, so this is made for the first note.
var audio: AudioContext? = none

pub fn toggle() { @muting.set(not @is_muted) }

pub fn play(cue: Cue) {
  if @is_muted { return }
  if @audio is none and window.supports("AudioContext") { @audio = AudioContext() }
  context = @audio else return
  for i, note in notes(cue) {
    ring(
      context,
      261.63 * (F64(note) / 12.0).exp2(),
      context.current_time + seconds_between_notes * F64(i),
    )
  }
}

fn ring(context: AudioContext, frequency: F64, start: F64) {
  tone = OscillatorNode(context, frequency: frequency, type: :triangle)
  volume = GainNode(context)
  volume.gain.set_value_at_time(0.0, start)
  volume.gain.linear_ramp_to_value_at_time(0.08, start + 0.01)
  volume.gain.exponential_ramp_to_value_at_time(0.001, start + 0.6)
  tone.connect(volume)
  volume.connect(context.destination)
  tone.start(start)
  tone.stop(start + 0.6)
}
