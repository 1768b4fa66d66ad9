// What's shown once a match or a puzzle is over: a card beside the board, and confetti over it.
import icons { Icon }
import ./cast { Guest, House }
import ./game
import ./lookback
import ./lookback_views { jump_to }
import ./puzzles { Puzzle }
import ./slip_marks
import ./status

pub view Finale() {
  var is_put_away = false

  // On a phone the card is below the board, and may be out of sight.
  task bring_into_view { Window.scroll_into_view("finale") }

  if lookback.is_active { return }
  <div id="finale" tabindex="-1">
    if @is_put_away {
      <button class="small" on.click={@is_put_away = false}>"Show the result"</button>
    } else {
      <Card on.close={@is_put_away = true}/>
    }
  </div>
}

view Card(on.close) {
  winner = game.position.winner()

  <div class="finale {(winner else :moon).name}">
    <h2>{status.announcement}</h2>
    <button class="icon small put-away" aria-label="Put away" on.click={on.close()}>
      <Icon name={icons.x}/>
    </button>
    if winner is some(house) {
      <p>"{honored(house)} open the ball for {house.title}."</p>
    } else {
      <p>"Moon held out. There's a quicker way."</p>
    }
    <div class="row">
      if game.record.puzzle() is some(puzzle) {
        <AfterPuzzle puzzle={puzzle} is_solved={winner == House.sun}/>
      } else {
        <button class="primary" on.click={game.start(game.record.rival)}>"Play again"</button>
        if winner is some(house) { <TurningPoint loser={house.rival()}/> }
      }
    </div>
  </div>
}

view TurningPoint(loser: House) {
  if slip_marks.slips is not some(slips) {
    <p role="status">"Looking for slips…"</p>
  } else if slips.last_slip_by(loser) is some(turn_count) {
    <button on.click={jump_to(turn_count)}>"See where it turned"</button>
  } else {
    <p role="status">"{loser.title} made no slip."</p>
  }
}

view AfterPuzzle(puzzle: Puzzle, is_solved: Bool) {
  if not is_solved {
    <button class="primary" on.click={game.start_puzzle(puzzle)}>"Try again"</button>
  } else if puzzle.next() is some(next) {
    <button class="primary" on.click={game.start_puzzle(next)}>"Next puzzle"</button>
  } else {
    <button class="primary" on.click={game.leave_puzzle()}>"Play a match"</button>
  }
}

// It's hidden in the past, and not removed, or it would fall again at each return.
pub view Confetti(house: House) {
  <div class="confetti {house.name}" class.unseen={lookback.is_active} aria-hidden="true">
    for piece in 0..36 {
      <i style.left="{piece * 37 % 100}%" style.animation-delay="{piece * 53 % 17 * 110}ms"></i>
    }
  </div>
}

fn honored(winner: House) -> Text {
  landed =
    Guest.all.filter(guest => guest.house == winner and game.position.fleet.has_landed(guest))
  landed.map(guest => guest.title).join(" and ")
}
