// The list of puzzles, and the card that describes the one on the board.
import icons { Icon }
import widgets/dialog
import ./game
import ./lookback
import ./puzzles { Puzzle, clue }

pub view PuzzleList(on.close) {
  <dialog.Dialog aria-label="Puzzles" on.close={on.close()}>
    <h2>"Puzzles"</h2>
    <p class="muted">
      "Each one teaches a trick. You've solved {game.solved.size} of {Puzzle.all.size}, and your match will wait."
    </p>
    <div class="puzzles">
      for puzzle in Puzzle.all {
        <button
          class="plain"
          aria-label={puzzle.title}
          on.click={
            game.start_puzzle(puzzle)
            on.close()
          }
        >
          <strong>"{Int(puzzle) + 1}. {puzzle.title}"</strong>
          if game.solved.has(puzzle) {
            <span class="solved"><Icon name={icons.check}/>"Solved"</span>
          } else {
            <span>{goal(puzzle)}</span>
          }
        </button>
      }
    </div>
    <footer><button on.click={on.close()}>"Close"</button></footer>
  </dialog.Dialog>
}

fn goal(puzzle: Puzzle) -> Text { "Win in {puzzle.turns.with_noun("turn", "turns")}" }

pub view PuzzleCard(puzzle: Puzzle) {
  left = puzzle.turns - lookback.turns.count(turn => turn.before.turn == :sun)

  <div class="puzzle-card">
    <h3>"{Int(puzzle) + 1}. {puzzle.title}"</h3>
    <p>{clue(puzzle)}</p>
    <div class="row">
      <span class="turns-left">"{goal(puzzle)} · {left} left"</span>
      <button class="link end" on.click={game.leave_puzzle()}>"Back to the match"</button>
    </div>
  </div>
}
