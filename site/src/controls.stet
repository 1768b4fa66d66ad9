// The buttons that aren't moves, and the dialogs that they open.
import icons { Icon }
import ./game
import ./hand
import ./new_match { NewMatch }
import ./puzzle_views { PuzzleList }

type Dialog = new_match | puzzles

var open: Dialog? = none

pub view MainMenu() {
  <nav aria-label="Game">
    <button on.click={@open = :new_match}><Icon name={icons.venetian_mask}/>"New match"</button>
    <button on.click={@open = :puzzles}><Icon name={icons.puzzle}/>"Puzzles"</button>
  </nav>
}

pub view TurnTools() {
  <div class="tools">
    <button class="small" disabled={not game.can_take_back} on.click={game.take_back()}>
      <Icon name={icons.undo_2}/>"Undo"
    </button>
    <button
      class="small"
      disabled={not game.is_human_turn}
      aria-busy={hand.ask_for_hint.running}
      on.click={hand.ask_for_hint()}
    >
      <Icon name={icons.lightbulb}/>"Hint"
    </button>
  </div>
}

pub view Dialogs() {
  if @open == :new_match { <NewMatch on.close={@open = none}/> }
  if @open == :puzzles { <PuzzleList on.close={@open = none}/> }
}
