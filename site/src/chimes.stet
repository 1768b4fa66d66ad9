// A few soft notes for each thing that happens on the board.
import browser
import storage
import ./scene { Cue }

live muted = storage.slot("muted", false)
pub live is_muted = @muted.value

// A browser allows sound only after a click or a key press, so this is made for the first note.
var audio: AudioContext? = none

pub fn toggle() { @muted.set(not @is_muted) }

// The notes are in hertz, and all from D major, so that they sound well in any order.
fn notes_of(cue: Cue) -> List<F64> {
  match cue {
    :stroke => [220.0, 293.7]
    :trade => [880.0, 740.0, 1174.7]
    :crossing => [293.7, 370.0, 440.0]
    :arrival => [587.3, 740.0, 880.0, 1174.7, 1480.0]
  }
}

pub fn play(cue: Cue) {
  if @is_muted { return }
  if @audio is none and window.supports("AudioContext") { @audio = AudioContext() }
  context = @audio else return
  for at, frequency in notes_of(cue) {
    pluck(context, frequency, context.current_time + 0.08 * F64(at))
  }
}

fn pluck(context: AudioContext, frequency: F64, start: F64) {
  tone = OscillatorNode(context, frequency: frequency, type: :triangle)
  volume = GainNode(context)
  volume.gain.set_value_at_time(0.07, start)
  volume.gain.exponential_ramp_to_value_at_time(0.001, start + 0.6)
  tone.connect(volume)
  volume.connect(context.destination)
  tone.start(start)
  tone.stop(start + 0.6)
}
