import ./cast { House }
import ./helpers { wins_plainly }
import ./moves { legal_moves }
import ./opponent

test "each puzzle has just one first move that wins in time, and can't be won sooner" {
  set_time_limit(120s)
  for puzzle in Puzzle.all {
    (start, moves) = (puzzle.position(), 2 * puzzle.turns)
    expect legal_moves(start).count(move => wins_plainly(start.after(move), :sun, moves - 1)) == 1
    expect not wins_plainly(start, :sun, moves - 2)
  }
}

test "following the hints solves each puzzle in time" {
  set_time_limit(120s)
  for puzzle in Puzzle.all {
    var position = puzzle.position()
    for seed in 0..2 * puzzle.turns {
      position = position.after(opponent.choose(position, :doge, seed)?.move else break)
    }

    expect position.winner() == House.sun
  }
}
