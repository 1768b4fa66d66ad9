import ./cast { House }
import ./helpers { random_match, written_moves }
import ./moves { legal_moves }
import ./setup { opening }

test "even the weaker levels take a win that's there" (seed: u8) {
  for position in random_match(seed) {
    wins = legal_moves(position).filter(move => position.after(move).winner() == position.turn)
    if wins.is_empty() { continue }
    for level in [Level.gondolier, :novice, :courtier] {
      expect choose(position, level, seed) is some(choice) and wins.has(choice.move)
    }
  }
}

// Whether the rival has won after this move, or can win with its reply.
fn lets_rival_win(position: Position, move: Move) -> Bool {
  (next, rival) = (position.after(move), position.turn.rival())
  next.winner() == rival or legal_moves(next).any(reply => next.after(reply).winner() == rival)
}

test "no level that plans lets you win with your next move, if it could stop that" {
  set_time_limit(120s)
  level = each(Level.novice, :courtier, :doge)
  var tried = 0
  for seed in 0..if level == :doge { 4 } else { 60 } {
    for position in random_match(seed) {
      moves = legal_moves(position)
      if not (0 < moves.count(move => lets_rival_win(position, move)) < moves.size) { continue }
      tried += 1
      expect choose(position, level, seed) is some(choice)
        and not lets_rival_win(position, choice.move)
    }
  }

  expect tried > 0
}

fn winner_between(sun: Level, moon: Level, seed: Int) -> House? {
  var position = opening(seed % 24)
  while choose(position, if position.turn == :sun { sun } else { moon }, seed) is some(choice) {
    position = position.after(choice.move)
  }

  position.winner()
}

test "the Courtier usually beats the Novice, from either side" {
  set_time_limit(120s)
  var wins = 0
  for seed in 0..6 {
    if winner_between(:courtier, :novice, seed) == House.sun { wins += 1 }
    if winner_between(:novice, :courtier, seed) == House.moon { wins += 1 }
  }

  expect wins >= 9
}

// These were recorded before there was a Gondolier.
test "the Novice, the Courtier and the Doge play as they always have" {
  set_time_limit(120s)
  (level, moves) = each(
    (
      Level.novice,
      "Bruno → Chiara → Nives → Orso, Marco d3, Dario e3, Chiara → Orso → Dario → Marco, Bruno → Alba, Livia e2, Bruno d4, Nives → Orso → Livia, Bruno b7, Orso b4, Nives → Livia → Dario → Marco, Orso d7, Marco b4, Dario → Livia, Chiara d2, Dario d4",
    ),
    (
      Level.courtier,
      "Dario → Bruno → Alba, Orso b3, Bruno d4, Marco d3, Dario c3, Marco c4, Bruno b7, Marco b6, Dario d4, Nives d3, Dario d6, Marco c7, Dario c7",
    ),
    (
      Level.doge,
      "Dario → Bruno → Alba, Marco d3, Bruno d4, Marco c4, Dario d3, Nives → Orso → Dario",
    ),
  )

  var position = opening(5)
  for at, move in written_moves(moves) {
    expect choose(position, level, 7 + at)?.move == move
    position = position.after(move)
  }
}
