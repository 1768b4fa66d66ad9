// What the tests of several files share.
import random
import ./moves { legal_moves }
import ./position { Position }
import ./setup { deals, opening }

// Each position of a match that's played at random, from the deal to the end.
pub fn random_match(seed: Int) -> List<Position> {
  var rng = random.new(seed)
  var positions: List<Position> = [opening(rng.below(deals))]
  loop {
    position = positions[positions.size - 1]
    move = rng.choice(legal_moves(position)) else return positions
    positions.push(position.after(move))
  }
}
