// What the tests of several files share.
import random
import ./cast { Guest, House }
import ./moves { legal_moves }
import ./position { Move, Position }
import ./setup { deals, opening, square_named }

// Reads a pole such as "Orso b3", a chain such as "Nives → Dario", or "wait".
pub fn written_move(text: Str) -> Move {
  if text.trim() == "wait" { return :wait }
  if text.words().list() is [guest, square] {
    return :pole(guest_named(guest), square_named(square))
  }

  :trade(text.split_text("→").list().map(guest_named))
}

fn guest_named(name: Str) -> Guest {
  Guest.from_name(name.trim().lower_ascii()) else panic("there's no such guest")
}

// Reads moves that have commas between them.
pub fn written_moves(text: Str) -> List<Move> { text.split(',').list().map(written_move) }

// Each position of a match that's played at random, from the deal to the end.
pub fn random_match(seed: Int) -> List<Position> {
  var rng = random.new(seed)
  var positions: List<Position> = [opening(rng.below(deals))]
  loop {
    position = positions[positions.size - 1]
    move = rng.choice(legal_moves(position)) else return positions
    positions.push(position.after(move))
  }
}

// Whether the house wins within this many turns, however its rival plays. It tries every line, and
// shares nothing with the solver.
pub fn wins_plainly(position: Position, house: House, turns: Int) -> Bool {
  if position.winner() is some(winner) { return winner == house }
  if turns == 0 { return false }
  moves = legal_moves(position)
  if position.turn == house {
    moves.any(move => wins_plainly(position.after(move), house, turns - 1))
  } else {
    moves.all(move => wins_plainly(position.after(move), house, turns - 1))
  }
}
