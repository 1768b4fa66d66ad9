import ./setup { square_named }

const sun_move = Move.pole(:alba, square_named("a3"))
const moon_move = Move.pole(:livia, square_named("f3"))

test "a replay stops at an illegal move, and the next move replaces it" {
  damaged = Record { moves: [sun_move, sun_move, moon_move] }
  expect damaged.replay().turns.size == 1 and damaged.replay().position.turn == :moon
  expect damaged.with_move(moon_move).moves == [sun_move, moon_move]
}

test "taking back a move against the computer takes back its reply too" {
  expect Record { moves: [sun_move, moon_move] }.taken_back() == Record {}
  expect Record { moves: [sun_move] }.taken_back() == Record {}
  expect Record {}.taken_back() is none
}

test "the computer's first move can't be taken back" {
  expect Record { rival: :computer(:doge, :sun), moves: [sun_move] }.taken_back() is none
}

test "friends take back one move at a time" {
  record = Record { rival: :friend, moves: [sun_move, moon_move] }
  expect record.taken_back() == Record { rival: :friend, moves: [sun_move] }
}
