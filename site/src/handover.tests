import ./helpers { random_match, written_move }
import ./opponent { choose }
import ./setup { written }

// Alba is at the ball, and Bruno is a stroke from it in a Moon mask. Moon has one other gondola.
fn lion_could_land_bruno(livia_square: Str) -> Position {
  written(
    "a7 moon_heron, a6 moon_lion, a1 sun_jester, c1 sun_heron, {livia_square} moon_jester, f4 moon_fox, e1 sun_fox, a4 sun_lion",
    turn: :moon,
  )
}

test "a fatal proposal is replaced by a safe move" {
  position = lion_could_land_bruno("f3")
  fatal = written_move("Bruno a7")
  expect hands_over(position, fatal)
  expect safeguard(position, fatal) is some(move) and not hands_over(position, move)
  expect choose(position, each(:gondolier, :novice, :courtier, :doge), 1) is some(choice)
    and choice.move != fatal
}

test "a safe trade is preferred to a safe pole, in place of a fatal proposal" {
  position = written(
    "a7 moon_heron, c6 moon_fox, a1 moon_lion, b1 sun_heron, f1 moon_jester, f4 sun_fox, d1 sun_jester, a4 sun_lion",
    turn: :moon,
  )
  expect position.allows(written_move("Chiara a3"))
  expect safeguard(position, written_move("Bruno b7")) == written_move("Chiara → Dario")
}

test "the check works for Sun too, and lets a first guest land" {
  landing = written_move("Marco a7")
  livia_square = each("a7", "f1")
  position = written(
    "a1 moon_jester, c1 moon_heron, e1 moon_fox, c3 sun_jester, {livia_square} moon_lion, a6 sun_lion, a4 sun_fox, c4 sun_heron"
  )
  is_second_guest = livia_square == "a7"
  expect hands_over(position, landing) == is_second_guest
  expect (safeguard(position, landing) != landing) == is_second_guest
}

test "with no safe move, it lands the winning guest" {
  position = lion_could_land_bruno("d4")
  expect choose(position, :doge, 1)?.move == written_move("Bruno a7")
}

test "whatever is proposed, the match is only handed over when every move would" (seed: Int) {
  for position in random_match(seed) {
    moves = legal_moves(position)
    has_safe_move = moves.any(move => position.after(move).winner() != position.turn.rival())
    for proposed in moves {
      chosen = safeguard(position, proposed) else panic("there's a legal move")
      expect (position.after(chosen).winner() != position.turn.rival()) == has_safe_move
    }
  }
}
