import ./helpers { written_move, written_moves }

test "a replay stops at an illegal move, and the next move replaces it" {
  damaged = Record { moves: written_moves("Alba a3, Alba a3, Livia f3") }
  expect damaged.replay().turns.size == 1 and damaged.replay().position.turn == :moon
  expect damaged.with_move(written_move("Livia f3")).moves == written_moves("Alba a3, Livia f3")
}

test "taking back a move against the computer takes back its reply too" {
  expect Record { moves: written_moves("Alba a3, Livia f3") }.taken_back() == Record {}
  expect Record { moves: written_moves("Alba a3") }.taken_back() == Record {}
  expect Record {}.taken_back() is none
}

test "the computer's first move can't be taken back" {
  expect Record { rival: :computer(:doge, :sun), moves: written_moves("Alba a3") }.taken_back()
    is none
}

test "friends take back one move at a time" {
  record = Record { rival: :friend, moves: written_moves("Alba a3, Livia f3") }
  expect record.taken_back() == Record { rival: :friend, moves: written_moves("Alba a3") }
}
