// Which turn the page is showing. It's the present, unless someone is looking back.
import widgets/dialog
import ./game
import ./record { Record }

// How many turns of this record are shown. It's kept in the tab alone, so a reload forgets it.
data Look { record: Record, turn_count: Int }

var look: Look? = none

live kept: Look? = if @look is some(look) and game.latest.is_or_answers(look.record) {
  Look { ..look, record: game.latest }
} else {
  none
}

// A look that has ended mustn't come back if the match returns to how it was.
task keep_up {
  restart on game.latest

  @look = @kept

  // Nor may a question about it stay open, since the answer would fall on another match.
  if @look is none { play_on.stop() }
}

live shown_count = if @kept is some(look) {
  min(look.turn_count, game.turns.size)
} else {
  game.turns.size
}

pub live is_active = @shown_count < game.turns.size

// The position that's shown, and the turns that led to it.
pub live position = game.turns.get(@shown_count)?.before else game.position
pub live turns = game.turns[..@shown_count].list()

// Shows the board as it was after this many turns. The latest turn is the present.
pub fn show(turn_count: Size) {
  claim never uses Storage

  @look = if turn_count < game.turns.size { Look { record: game.latest, turn_count } } else { none }
}

pub fn back() {
  if @shown_count > 0 { show(@shown_count - 1) }
}

pub fn forward() { show(@shown_count + 1) }
pub fn leave() { show(game.turns.size) }

// Makes the position that's shown the match.
pub action play_on() {
  skip if running

  if not game.is_over
      and not await dialog.confirm(
        "Play on from here?",
        detail: "This match is unfinished, and its later turns will be dropped for good.",
        accept: "Drop the later turns",
        is_destructive: true,
      ) {
    return
  }

  if @is_active { game.play_on(@shown_count) }
}
