// What's shown over the board once a match or a puzzle is over.
import ./cast { Guest, House }
import ./game
import ./puzzles { Puzzle }
import ./status

pub view Finale() {
  winner = game.position.winner()

  if winner is some(house) and game.record.is_human(house) { <Confetti house={house}/> }
  <div class="finale {(winner else :moon).name}">
    <h2>{status.announcement}</h2>
    if winner is some(house) {
      <p>"{honored(house)} open the ball for {house.title}."</p>
    } else {
      <p>"Moon held out. There's a quicker way."</p>
    }
    if game.record.puzzle() is some(puzzle) {
      <AfterPuzzle puzzle={puzzle} is_solved={winner == House.sun}/>
    } else {
      <button class="primary" on.click={game.start(game.record.rival)}>"Play again"</button>
    }
  </div>
}

view AfterPuzzle(puzzle: Puzzle, is_solved: Bool) {
  if not is_solved {
    <button class="primary" on.click={game.start_puzzle(puzzle)}>"Try again"</button>
  } else if puzzle.next() is some(next) {
    <button class="primary" on.click={game.start_puzzle(next)}>"Next puzzle"</button>
  } else {
    <button class="primary" on.click={game.leave_puzzle()}>"Play a match"</button>
  }
}

view Confetti(house: House) {
  <div class="confetti {house.name}" aria-hidden="true">
    for piece in 0..36 {
      <i style.left="{piece * 37 % 100}%" style.animation-delay="{piece * 53 % 17 * 110}ms"></i>
    }
  </div>
}

fn honored(winner: House) -> Text {
  landed =
    Guest.all.filter(guest => guest.house == winner and game.position.fleet.has_landed(guest))
  landed.map(guest => guest.title).join(" and ")
}
