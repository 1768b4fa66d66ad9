// A few soft notes for each thing that happens on the board.
import storage
import ./scene { Cue }
import ./speaker { Speaker }

live muted = storage.slot("muted", false)
pub live is_muted = @muted.value

pub fn toggle() { @muted.set(not @is_muted) }

// The notes are in hertz, and all from D major, so that they sound well in any order.
fn notes_of(cue: Cue) -> List<F64> {
  match cue {
    :stroke => [220.0, 293.7]
    :trade => [880.0, 740.0, 1174.7]
    :crossing => [293.7, 370.0, 440.0]
    :arrival => [587.3, 740.0, 880.0, 1174.7, 1480.0]
  }
}

pub fn play(cue: Cue) {
  // A browser holds back the notes that it won't play yet, and later lets them all out at once.
  claim before Speaker.sound(_) { last Speaker.is_allowed returned true }

  if not @is_muted and Speaker.is_allowed() { Speaker.sound(notes_of(cue)) }
}
