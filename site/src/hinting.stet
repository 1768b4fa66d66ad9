// Asking for a hint on the page: how it's found, shown and called off.
import ./game
import ./hand
import ./hints { Hint }
import ./lookback
import ./opponent { Choice, Level }
import ./page_worker
import ./solver_runner { run_solver }

// Long enough for the page to hear a press that was made while it was frozen.
const catching_up_time = 20ms

pub var hint: Hint? = none

// A hint belongs to one turn of one match.
task forget {
  restart on game.record, game.is_settled, lookback.is_active

  ask.stop()
  @hint = none
}

// Any choice calls off a hint that's on its way, which would replace it.
task give_way {
  restart on hand.choices_made

  ask.stop()
}

// A hint is picked up and pointed out, but it's left to the person to make the move.
pub action ask() {
  skip if running

  if not hand.may_move { return }
  answer = if game.record.puzzle() is none { await match_hint() } else { await puzzle_hint() }
  found = answer else return

  // Without a worker the page was frozen until now, and the person may have chosen meanwhile.
  await sleep(catching_up_time)
  @hint = found
  hand.pick(match found.move {
    :pole(guest, _) => [guest]
    :trade(chain) => chain
    :wait => []
  })
}

// The Doge proposes a move, and the solver has the last word. So with no worker, where the Doge
// would freeze the page, the much quicker Courtier can propose it instead.
fn match_hint() -> Hint? {
  choice = try await doge_choice(without_worker: :courtier)
  await run_solver((edit solver) => hints.advise(edit solver, choice.position, copy choice.move))
}

// Puzzles aren't judged, so the hint has to be the Doge's own move.
fn puzzle_hint() -> Hint? {
  choice = try await doge_choice(without_worker: :doge)
  Hint { move: choice.move }
}

fn doge_choice(without_worker: Level) -> Choice? {
  (asked, seed) = (copy game.position, game.turn_seed)
  answer = await page_worker.run(() => opponent.choose(asked, :doge, seed))
  answer else opponent.choose(asked, without_worker, seed)
}
