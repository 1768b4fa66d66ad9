import ./cast { House }
import ./moves { legal_moves }
import ./opponent

// Whether Sun wins within this many moves, however Moon plays. It tries everything, and shares
// nothing with the opponent's search.
fn is_won(position: Position, moves_left: Int) -> Bool {
  if position.winner() is some(winner) { return winner == :sun }
  if moves_left == 0 { return false }
  moves = legal_moves(position)
  if position.turn == :sun {
    moves.any(move => is_won(position.after(move), moves_left - 1))
  } else {
    moves.all(move => is_won(position.after(move), moves_left - 1))
  }
}

test "each puzzle has just one first move that wins in time, and can't be won sooner" {
  set_time_limit(120s)
  for puzzle in Puzzle.all {
    (start, moves) = (puzzle.position(), 2 * puzzle.turns)
    expect legal_moves(start).count(move => is_won(start.after(move), moves - 1)) == 1
    expect not is_won(start, moves - 2)
  }
}

test "following the hints solves each puzzle in time" {
  set_time_limit(120s)
  for puzzle in Puzzle.all {
    var position = puzzle.position()
    for seed in 0..2 * puzzle.turns {
      position = position.after(opponent.choose(position, :doge, seed)?.move else break)
    }

    expect position.winner() == House.sun
  }
}
