// The computer's choice of move. The search proposes one, and a small proved check decides. The
// Gondolier doesn't search, and its habit is proved to pass that check.
import json { Json }
import ./gondolier
import ./handover { is_sound, safeguard }
import ./position { Move, Position }
import ./search

pub table Level | title: Str  | depth: Int | blur: Int {
  gondolier     | "Gondolier" | 0          | 0
  novice        | "Novice"    | 2          | 70
  courtier      | "Courtier"  | 4          | 20
  doge          | "Doge"      | 8          | 6
}

pub Level is Json

// The search stops after this many positions, so that nobody waits long for a move.
const budget = 150_000

// A move that has passed the check, and the position that it's for. Only this file can make one,
// and nothing else is saved as the computer's move.
pub type Choice { pub readonly position: Position, pub readonly move: Move }
  claim is_sound(@position, @move)

// Returns none once the match is over.
pub fn choose(position: Position, level: Level, seed: Int) -> Choice? {
  claim (result is none) == (position.winner() is not none)
  claim if result is some(choice) { identical(choice.position, position) }
  claim if level == :gondolier and result is some(choice) {
    gondolier.is_habit(position, choice.move)
  }

  // A panic would leave the computer thinking forever. The search recurs only to a level's depth.
  claim never panics except ["deep recursion"]

  if level == :gondolier {
    return Choice { position, move: try gondolier.habitual_move(position) }
  }

  proposed = search.best_move(position, level.depth, level.blur, budget, seed)
  Choice { position, move: try safeguard(position, proposed) }
}

// In the same position, the Gondolier always makes the same move.
pub proof fn gondolier_is_foreseeable(position: Position, seed: Int, other_seed: Int) {
  claim if choose(position, :gondolier, seed) returns one
      and choose(position, :gondolier, other_seed) returns other {
    one?.move == other?.move
  }
}
