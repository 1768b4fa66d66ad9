// What the tests of several files share.
import random
import ./cast { House }
import ./moves { legal_moves }
import ./position { Position }
import ./setup { deals, opening }

// Each position of a match that's played at random, from the deal to the end.
pub fn random_match(seed: Int) -> List<Position> {
  var rng = random.new(seed)
  var positions: List<Position> = [opening(rng.below(deals))]
  loop {
    position = positions[positions.size - 1]
    move = rng.choice(legal_moves(position)) else return positions
    positions.push(position.after(move))
  }
}

// Whether the house wins within this many turns, however its rival plays. It tries every line, and
// shares nothing with the solver.
pub fn wins_plainly(position: Position, house: House, turns: Int) -> Bool {
  if position.winner() is some(winner) { return winner == house }
  if turns == 0 { return false }
  moves = legal_moves(position)
  if position.turn == house {
    moves.any(move => wins_plainly(position.after(move), house, turns - 1))
  } else {
    moves.all(move => wins_plainly(position.after(move), house, turns - 1))
  }
}
