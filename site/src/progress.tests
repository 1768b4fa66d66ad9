import ./setup { square_named }

const sun_move = Move.pole(:alba, square_named("a3"))
const moon_move = Move.pole(:livia, square_named("f3"))

test "the computer's turn takes only a choice that was made for that very position" {
  var progress = Progress()
  progress.add_move(progress.current(), sun_move)
  seen = progress.current()
  expect seen.moves == [sun_move]

  progress.add_move(seen, moon_move)
  elsewhere = Record { moves: [:trade([:dario, :orso])] }.replay().position
  progress.add_reply(seen, opponent.choose(elsewhere, :novice, 0) else panic("there's a move"))
  expect progress.current() == seen

  choice = opponent.choose(seen.replay().position, :novice, 0) else panic("there's a move")
  progress.add_reply(seen, choice)
  expect progress.current().moves == [sun_move, choice.move]
}

test "playing on keeps the first turns of a match, but never cuts a puzzle" {
  var progress = Progress()
  progress.begin(progress.current(), :deal(0), :friend, 7)
  for move in [sun_move, moon_move] { progress.add_move(progress.current(), move) }
  progress.play_on(progress.current(), 1)
  expect progress.current() == Record { rival: :friend, seed: 7, moves: [sun_move] }

  progress.begin(progress.current(), :puzzle(:loan), :friend, 0)
  progress.add_move(progress.current(), :trade([:alba, :bruno]))
  before = copy progress
  progress.play_on(progress.current(), 0)
  expect progress == before and progress.current().moves.size == 1
}
