// Whose turn it is, the score, and what has happened so far.
import browser
import ./cast { House }
import ./figures { Emblem }
import ./game
import ./lookback
import ./lookback_views { jump_to }
import ./position { guests_to_win }
import ./slip_marks { better_at }
import ./story

pub view Scoreboard() {
  <div class="scoreboard">
    for house in House.all {
      is_to_move = (lookback.is_active or not game.is_over) and lookback.position.turn == house
      <div class="player {house.name}" class.to-move={is_to_move}>
        <svg viewBox="-12 -12 24 24" aria-hidden="true"><Emblem house={house}/></svg>
        <strong>{house.title}</strong>
        <span class="score">"{lookback.position.fleet.score(house)} of {guests_to_win}"</span>
        <small>{player_of(house)}</small>
      </div>
    }
  </div>
}

fn player_of(house: House) -> Text {
  match game.record.rival {
    :computer(level, played) => if played == house { "The {level.title}" } else { "You" }
    :friend => if house == :sun { "First player" } else { "Second player" }
  }
}

pub live announcement = announce()

fn announce() -> Text {
  if lookback.is_active {
    if lookback.turns.is_empty() { return "The opening" }
    return "After turn {lookback.turns.size} of {game.turns.size}"
  }

  if game.position.winner() is some(winner) { return outcome(winner) }
  if game.is_over { return "Out of turns" }
  house = game.position.turn
  if game.record.rival == :friend { return "{house.title} to move" }
  if game.record.is_human(house) { "Your move" } else { "{player_of(house)} is thinking…" }
}

fn outcome(winner: House) -> Text {
  if game.record.rival == :friend { return "{winner.title} wins!" }
  if not game.record.is_human(winner) { return "{player_of(winner)} wins" }
  if game.record.puzzle() is none { "You win!" } else { "Solved!" }
}

// This stands in for the chronicle in a window where that's out of sight.
pub view LatestTurn() {
  turn = game.turns.last() else return

  <p class="latest">{story.tell(turn.before, turn.move)}</p>
}

pub view Chronicle() {
  var list: HTMLElement? = none

  // The computer's reply adds a row, which may push the shown one out of view.
  task follow_shown_turn {
    run while lookback.is_active
    restart on lookback.turns.size, game.turns.size

    await next_draw()
    if @list is some(list) { reveal_shown_turn(list) }
  }

  task return_to_latest_turn {
    run while not lookback.is_active

    Window.scroll("turns", 0, 0)
  }

  <section class="chronicle" aria-label="The night so far">
    <h2>"The night so far"</h2>
    if game.turns.is_empty() { <p>"The lanterns are lit, and nobody has moved."</p> }

    // The newest turn is at the top, where it's seen without scrolling.
    <ol id="turns" reversed aria-live="polite" on.mount={@list = element}>
      for at, turn in reverse game.turns key at {
        <li class={turn.before.turn.name}>
          <button
            class="plain"
            aria-current={at + 1 == lookback.turns.size}
            on.click={jump_to(at + 1)}
          >
            if better_at(at) is not none { <b class="slip-mark">"Slip"</b> " " }
            {story.tell(turn.before, turn.move)}
          </button>
        </li>
      }
    </ol>
  </section>
}

// Only the list is scrolled. On a phone, scroll_into_view would also take the board out of sight.
fn reveal_shown_turn(list: HTMLElement) {
  shown = list.query_selector("[aria-current=true]") else return
  (frame, row) = (list.get_bounding_client_rect(), shown.get_bounding_client_rect())
  if row.top < frame.top {
    list.scroll_by(top: (row.top - frame.top).floor())
  } else if row.bottom > frame.bottom {
    list.scroll_by(top: (row.bottom - frame.bottom).ceil())
  }
}
