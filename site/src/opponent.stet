// The computer's choice of move. The Gondolier has a habit, and the other levels search.
import json { Json }
import ./gondolier
import ./handover { is_sound, safeguard }
import ./position { Move, Position }
import ./search { Blur, Depth }

pub table Level | title: Str {
  gondolier     | "Gondolier"
  novice        | "Novice"
  courtier      | "Courtier"
  doge          | "Doge"
}

pub Level is Json

// The search stops after this many positions, so that nobody waits long for a move.
const budget = 150_000

// A move that keeps the rule in handover.stet, and the position that it's for. Only this file can
// make one, and nothing else is saved as the computer's move.
pub type Choice { pub readonly position: Position, pub readonly move: Move }
  claim is_sound(@position, @move)

// Returns none once the match is over.
pub fn choose(position: Position, level: Level, seed: Int) -> Choice? {
  claim (result is none) == (position.winner() is not none)
  claim if result is some(choice) { identical(choice.position, position) }
  claim if level == :gondolier and result is some(choice) {
    gondolier.is_habit(position, choice.move)
  }

  // A panic would leave the computer thinking forever. The search recurs only to a level's depth.
  claim never panics except ["deep recursion"]

  move = match level {
    :gondolier => gondolier.habitual_move(position)
    :novice => searched_move(position, seed, depth: 2, blur: 70)
    :courtier => searched_move(position, seed, depth: 4, blur: 20)
    :doge => searched_move(position, seed, depth: 8, blur: 6)
  }

  Choice { position, move: try move }
}

// The search proposes a move, and a small proved check decides.
fn searched_move(position: Position, seed: Int, depth: Depth, blur: Blur) -> Move? {
  safeguard(position, search.best_move(position, depth, blur, budget, seed))
}

// In the same position, the Gondolier always makes the same move.
pub proof fn gondolier_is_foreseeable(position: Position, seed: Int, other_seed: Int) {
  claim if choose(position, :gondolier, seed) returns one
      and choose(position, :gondolier, other_seed) returns other {
    one?.move == other?.move
  }
}
