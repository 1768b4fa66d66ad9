// The buttons and keys that aren't moves, and the dialogs that they open.
import icons { Icon }
import widgets/dialog { ConfirmDialog }
import widgets/shortcuts { Command }
import ./chimes
import ./game
import ./hand
import ./hinting
import ./lookback
import ./new_match { NewMatch }
import ./puzzle_views { PuzzleList }
import ./rules_sheet { RulesSheet }

type Dialog = new_match | puzzles | rules
type Action = open(Dialog) | undo | hint | let_go | back | forward

const commands: List<Command<Action>> = [
  Command { id: :let_go, label: "Let go of a guest or a plan", keys: "escape" },
  Command { id: :undo, label: "Undo", keys: "u" },
  Command { id: :hint, label: "Hint", keys: "h" },
  Command { id: :back, label: "Look back a turn", keys: "left" },
  Command { id: :forward, label: "Look forward a turn", keys: "right" },
  Command { id: :open(:new_match), label: "New match", keys: "n" },
  Command { id: :open(:puzzles), label: "Puzzles", keys: "p" },
  Command { id: :open(:rules), label: "How to play", keys: "?" },
]

var open: Dialog? = none
var listener = shortcuts.Listener()

pub fn press(event: KeyEvent) {
  chosen = @listener.press(event, commands) else return

  // There's no Redo, so a key that's held down counts once.
  if event.repeat { return }
  match chosen {
    :open(dialog) => @open = dialog
    :undo => game.take_back()
    :hint => hinting.ask()
    :let_go => hand.clear()
    :back => lookback.back()
    :forward => lookback.forward()
  }
}

pub view MainMenu() {
  <nav aria-label="Game">
    <button on.click={@open = :new_match}><Icon name={icons.venetian_mask}/>"New match"</button>
    <button on.click={@open = :puzzles}><Icon name={icons.puzzle}/>"Puzzles"</button>
    <button on.click={@open = :rules}><Icon name={icons.scroll_text}/>"How to play"</button>
    <button on.click={chimes.toggle()}>
      if chimes.is_muted {
        <Icon name={icons.volume_x}/>"Sound off"
      } else {
        <Icon name={icons.volume_2}/>"Sound on"
      }
    </button>
  </nav>
}

pub view TurnTools() {
  <div class="tools">
    <button class="small" disabled={not game.can_take_back} on.click={game.take_back()}>
      <Icon name={icons.undo_2}/>"Undo"
    </button>
    <button
      class="small"
      disabled={not hand.may_move}
      aria-busy={hinting.ask.running}
      on.click={hinting.ask()}
    >
      <Icon name={icons.lightbulb}/>"Hint"
    </button>
  </div>
}

pub view Dialogs() {
  <ConfirmDialog/>
  if @open == :new_match { <NewMatch on.close={@open = none}/> }
  if @open == :puzzles { <PuzzleList on.close={@open = none}/> }
  if @open == :rules {
    <RulesSheet on.close={@open = none}>
      <details class="wide-only">
        <summary>"Keys"</summary><shortcuts.Sheet commands={commands}/>
      </details>
    </RulesSheet>
  }
}
