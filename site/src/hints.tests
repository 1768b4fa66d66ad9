import ./cases { match_a, match_b, match_c }
import ./cast { House }
import ./helpers { after_turn, random_match, wins_plainly, written_move }
import ./setup { opening, written }

fn hint_at(position: Position, proposed: Move? = none) -> Hint {
  var solver = Solver()
  advise(edit solver, position, proposed) catch _ { panic("a new solver has no limit") }
}

test "whatever is proposed, the hint is one of the two moves that aren't slips" {
  position = after_turn(match_a, 6)
  safe = ["Nives → Dario → Orso", "Nives → Chiara → Dario → Orso"].map(text => written_move(text))
  expect legal_moves(position).size == 12
  for proposed in legal_moves(position) {
    hint = hint_at(position, proposed)
    expect hint.move == (if safe.has(proposed) { proposed } else { safe[0] })
    expect hint.outlook == Outlook.open
  }
}

test "a sure win is announced, with its length" {
  position = after_turn(match_b, 8)
  expect hint_at(position).move == written_move("Dario e4")
  expect hint_at(position).reason(position)
    == "Sun has a sure win within 5 turns, and this starts the quickest."
  expect hint_at(after_turn(match_c, 7)).outlook == Outlook.sure_win(5)
}

test "a lost match is called lost" {
  position = after_turn(match_a, 8)
  expect hint_at(position).reason(position)
    == "Moon has a sure win whatever Sun does. This holds out longest."
}

// How soon the house wins, by trying every line, or none if it takes over four turns.
fn quickest(position: Position, house: House) -> Int? {
  [0, 1, 2, 3, 4].first_where(turns => wins_plainly(position, house, turns))
}

test "at the end of a match, no move wins sooner than the hint, or loses later" (seed: u8) {
  set_time_limit(120s)
  for position in random_match(seed).reversed()[1..5] {
    (hint, house) = (hint_at(position), position.turn)
    if quickest(position, house) is some(turns) {
      expect hint.outlook == Outlook.sure_win(turns)
      expect quickest(position.after(hint.move), house) == turns - 1
    } else if quickest(position.after(hint.move), house.rival()) is some(turns) {
      expect hint.outlook == Outlook.lost
      expect legal_moves(position)
        .all(move => wins_plainly(position.after(move), house.rival(), turns))
    }
  }
}

fn reason_for(position: Position, move: Str) -> Text? {
  Hint { move: written_move(move), outlook: Outlook.open }.reason(position)
}

test "any other hint says what it does for the player, and not what it does for the rival" {
  start = opening(0)
  expect reason_for(start, "Alba a3")
    == "This brings Alba nearer the ball, and leaves Moon no sure win."
  expect reason_for(start, "Bruno d4")
    == "This gets Bruno past the guard, and leaves Moon no sure win."
  expect reason_for(start, "Dario → Orso")
    == "This takes command of Orso, and leaves Moon no sure win."
  expect reason_for(start, "Alba → Bruno")
    == "This gives Bruno the Sun Lion, and leaves Moon no sure win."

  later = written(
    "a6 sun_lion, c3 sun_fox, d2 moon_fox, a1 moon_heron, e2 sun_heron, f6 sun_jester, f1 moon_lion, a2 moon_jester"
  )
  expect reason_for(later, "Alba a7") == "This lands Alba for Sun, and leaves Moon no sure win."
  expect reason_for(later, "Livia → Chiara")
    == "This wins back Chiara, and leaves Moon no sure win."
  expect reason_for(later, "Marco f7")
    == "This keeps Sun's own guests where they are, and leaves Moon no sure win."
}
