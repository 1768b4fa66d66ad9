import ./cases { match_a, match_c }
import ./helpers { after_turn, random_match, wins_plainly }

test "a sure win can take all seven turns" {
  var solver = Solver()
  position = after_turn(match_a, 7)
  expect solver.wins(position, :moon, 7) and not solver.wins(position, :moon, 6)
  expect not solver.wins(position, :sun, 7)
}

test "turns are counted for both houses" {
  var solver = Solver()
  position = after_turn(match_c, 7)
  expect solver.wins(position, :moon, 5) and not solver.wins(position, :moon, 4)
}

test "the solver agrees with trying every line, at the end of a match" (seed: u8) {
  set_time_limit(120s)
  var solver = Solver()
  for from_end, position in random_match(seed).reversed()[..6] {
    for house in House.all {
      for turns in 0..=if from_end < 3 { 5 } else { 4 } {
        expect solver.wins(position, house, turns) == wins_plainly(position, house, turns)
      }
    }
  }
}

test "a solver that's paused again and again gets to the same answer" {
  (house, is_won) = each((House.moon, true), (House.sun, false))
  var solver = Solver(), pauses = 0
  loop {
    solver.allow(5)
    answer = solver.wins(after_turn(match_a, 7), house, 7) catch Paused {} {
      pauses += 1
      continue
    }

    expect answer == is_won and pauses > 0
    return
  }
}
