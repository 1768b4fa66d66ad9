// The slips that the page marks, once its match has been won.
import ./game
import ./lookback
import ./position { Move }
import ./record { Turn }
import ./slips { Slips, find_slips }
import ./solver_runner { run_solver }

var found: Slips? = none

pub live is_due = game.position.winner() is not none and game.record.puzzle() is none

// It's none until it's certain, and what was found for another match is never shown.
pub live slips: Slips? = if @is_due and @found?.turns == game.turns { @found } else { none }

task find_when_won {
  run while @is_due
  restart on game.turns

  turns = copy game.turns
  judged = await run_solver((edit solver) => find_slips(edit solver, turns))
  @found = judged
}

// The move to make in place of this turn's, if that was a slip. The first turn is 0.
pub fn better_at(at: Int) -> Move? { try (try @slips).better.get(at) }

// The slip that was made from the position that's shown, and a move that wasn't one.
pub live slip_ahead: (Turn, Move)? = if better_at(lookback.turns.size) is some(better) {
  (game.turns[lookback.turns.size], better)
} else {
  none
}
