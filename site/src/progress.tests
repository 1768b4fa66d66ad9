import ./helpers { written_move, written_moves }

test "the computer's turn takes only a choice that was made for that very position" {
  var progress = Progress()
  progress.add_move(progress.current(), written_move("Alba a3"))
  seen = progress.current()
  expect seen.moves == written_moves("Alba a3")

  progress.add_move(seen, written_move("Livia f3"))
  elsewhere = Record { moves: [:trade([:dario, :orso])] }.replay().position
  progress.add_reply(seen, opponent.choose(elsewhere, :novice, 0) else panic("there's a move"))
  expect progress.current() == seen

  choice = opponent.choose(seen.replay().position, :novice, 0) else panic("there's a move")
  progress.add_reply(seen, choice)
  expect progress.current().moves == [written_move("Alba a3"), choice.move]
}

test "playing on keeps the first turns of a match, but never cuts a puzzle" {
  var progress = Progress()
  progress.begin(progress.current(), :deal(0), :friend, 7)
  for move in written_moves("Alba a3, Livia f3") { progress.add_move(progress.current(), move) }
  progress.play_on(progress.current(), 1)
  expect progress.current() == Record { rival: :friend, seed: 7, moves: written_moves("Alba a3") }

  progress.begin(progress.current(), :puzzle(:loan), :friend, 0)
  progress.add_move(progress.current(), :trade([:alba, :bruno]))
  before = copy progress
  progress.play_on(progress.current(), 0)
  expect progress == before and progress.current().moves.size == 1
}
