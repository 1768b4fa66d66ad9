// The buttons that step through a match, and the card that's shown while looking back.
import icons { Icon }
import ./game
import ./lookback
import ./position { Move }
import ./record { Turn }
import ./slip_marks
import ./story

// On a small screen, the button that was pressed may be far below the board.
pub fn jump_to(turn_count: Size) {
  lookback.show(turn_count)
  Window.scroll_into_view("headline")
  Window.scroll_into_view("board")
}

pub view Steps() {
  <div class="steps" role="group" aria-label="Look back">
    <button class="small" disabled={lookback.turns.is_empty()} on.click={lookback.back()}>
      <Icon name={icons.chevron_left}/>"Back"
    </button>
    <button class="small" disabled={not lookback.is_active} on.click={lookback.forward()}>
      "Forward"<Icon name={icons.chevron_right}/>
    </button>
  </div>
}

// The way back is at the top, so that a double click on it can't land on the finale's "Play again".
pub view LookCard() {
  <div class="look-card">
    <div class="row">
      <h3>"Looking back"</h3>
      <button class="primary small" on.click={lookback.leave()}>"Return to the present"</button>
    </div>
    <p>
      if lookback.turns.last() is some(turn) {
        {story.tell(turn.before, turn.move)}
      } else {
        "Nobody has moved yet."
      }
    </p>
    if slip_marks.slip_ahead is some((slip, better)) { <SlipNote slip={slip} better={better}/> }
    if game.record.puzzle() is none {
      <button class="small" on.click={lookback.play_on()}>"Play on from here"</button>
    }
  </div>
}

view SlipNote(slip: Turn, better: Move) {
  rival = slip.before.turn.rival()
  result = if slip.before.after(slip.move).winner() is none {
    "That left {rival.title} with a sure win."
  } else {
    "That made {rival.title} the winner."
  }

  <ul class="slip-note">
    <li class="slip"><b>"The slip:"</b> " {story.headline(slip.before, slip.move)} {result}"</li>
    <li class="better"><b>"Instead:"</b> " {story.headline(slip.before, better)}"</li>
  </ul>
}
