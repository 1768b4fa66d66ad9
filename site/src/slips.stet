// Finds the slips in a match.
import ./cast { House }
import ./hints
import ./position { Move }
import ./record { Turn }
import ./solver { Solver }
import ./sure_win { horizon, is_losing, is_slip }

// `better` has an entry for each turn. For a slip that's a move to make instead, and otherwise
// none.
pub type Slips { pub readonly turns: List<Turn>, pub readonly better: List<Move?> }
  claim @better.size == @turns.size
    and every at, turn in @turns { is_judged_rightly(turn, @better[at]) }

spec fn is_judged_rightly(turn: Turn, better: Move?) -> Bool {
  (better is not none) == is_slip(turn.before, turn.move)
    and if better is some(move) {
      turn.before.is_legal(move) and not is_losing(turn.before, move)
    }
}

pub fn find_slips(edit solver: Solver, turns: [Turn]) -> Slips {
  require turns.all(turn => turn.before.allows(turn.move))
  claim if succeeds { result.turns == turns }

  var better = List<Move?>()
  for turn in turns { better.push(better_than(edit solver, turn)) }
  Slips { turns, better }
}

// The move that's offered instead of a slip is a hint's, so it's a sure win if there was one.
fn better_than(edit solver: Solver, turn: Turn) -> Move? {
  proved require turn.before.is_legal(turn.move)
  claim if succeeds { is_judged_rightly(turn, result) }

  position = turn.before
  if not solver.wins(position.after(turn.move), position.turn.rival(), horizon) { return none }
  hint = hints.advise(edit solver, position, none)
  if hint.outlook is some(:lost) { none } else { hint.move }
}

// How many turns came before this house's last slip.
pub fn Slips.last_slip_by(self, house: House) -> Size? {
  claim if result is some(at) {
    at < @turns.size
      and @turns[at].before.turn == house
      and is_slip(@turns[at].before, @turns[at].move)
  }

  claim every at, turn in @turns {
    turn.before.turn != house
      or not is_slip(turn.before, turn.move)
      or (result is some(last) and at <= last)
  }

  for at, turn in reverse @turns {
    if turn.before.turn == house and @better[at] is not none { return at }
  }

  none
}
