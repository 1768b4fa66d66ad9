// The browser's sound. It's behind a port, so that a test can hear what's played.
import browser

pub port Speaker {
  // A browser allows sound only after a click or a key press in the tab.
  is_allowed() -> Bool

  // Plays these frequencies, one just after another.
  sound(notes: List<F64>)
}

pub data BrowserSpeaker {}

pub BrowserSpeaker is Speaker {
  fn is_allowed(self) -> Bool {
    not navigator.supports("userActivation") or navigator.user_activation.has_been_active
  }

  fn sound(self, notes: List<F64>) {
    context = audio_context() else return
    for at, frequency in notes {
      pluck(context, frequency, context.current_time + 0.08 * F64(at))
    }
  }
}

// This is made for the first note.
var audio: AudioContext? = none

fn audio_context() -> AudioContext? {
  if @audio is none and window.supports("AudioContext") { @audio = AudioContext() }
  @audio
}

fn pluck(context: AudioContext, frequency: F64, start: F64) {
  tone = OscillatorNode(context, frequency: frequency, type: :triangle)
  volume = GainNode(context)
  volume.gain.set_value_at_time(0.07, start)
  volume.gain.exponential_ramp_to_value_at_time(0.001, start + 0.6)
  tone.connect(volume)
  volume.connect(context.destination)
  tone.start(start)
  tone.stop(start + 0.6)
}
