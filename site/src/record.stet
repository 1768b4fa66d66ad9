// A match is kept as its start and its moves. Every position is worked out again from those by the
// rules, so nothing that's been saved can put an illegal position on the board.
import json { Json }
import ./cast { House }
import ./opponent { Level }
import ./position { Move, Position }
import ./puzzles { Puzzle }
import ./setup { Deal }

pub type Start is Json = deal(Deal) | puzzle(Puzzle)

// With a friend, both houses are played at this screen.
pub type Rival is Json = computer(level: Level, house: House) | friend

pub data Record is Json {
  start: Start = :deal(0),
  rival: Rival = :computer(:novice, :moon),
  seed: u32 = 0,
  moves: List<Move> = [],
}

// A move, and the position that it was made in.
pub data Turn { before: Position, move: Move }
pub data Replay { turns: List<Turn>, position: Position }

// Stops at a move that's illegal, as one in a damaged save may be.
pub fn Record.replay(self) -> Replay {
  claim result.turns.size <= @moves.size
    and follows(@opening(), @moves, result.turns, result.position)
  claim if @moves.get(result.turns.size) is some(next) { not result.position.is_legal(next) }

  var position = @opening(), turns = List<Turn>()
  for at, move in @moves {
    invariant turns.size == at and follows(@opening(), @moves, turns, position)

    before = copy position
    if not position.play(move) { break }
    turns.push(Turn { before, move })
  }

  Replay { turns, position }
}

// The turns make the first of these moves in order, each where the one before left off.
spec fn follows(opening: Position, moves: [Move], turns: [Turn], end: Position) -> Bool {
  (turns.first()?.before else end) == opening and every at in 0..turns.size {
    turn = turns[at]
    turn.move == moves[at]
      and turn.before.is_legal(turn.move)
      and turn.before.after(turn.move) == (turns.get(at + 1)?.before else end)
  }
}

fn Record.opening(self) -> Position {
  match @start {
    :deal(deal) => setup.opening(deal)
    :puzzle(puzzle) => puzzle.position()
  }
}

pub fn Record.puzzle(self) -> Puzzle? {
  :puzzle(puzzle) = @start else return none
  puzzle
}

// Somebody has moved, and nobody has won.
pub fn Record.is_unfinished(self) -> Bool {
  replayed = @replay()
  not replayed.turns.is_empty() and replayed.position.winner() is none
}

// A puzzle ends with Moon's reply to Sun's last turn, since that may be what lands the winner.
pub fn Record.is_out_of_turns(self) -> Bool {
  @puzzle() is some(puzzle) and @replay().turns.size >= 2 * puzzle.turns
}

// The record with one more move. Any illegal moves at its end are dropped.
pub fn Record.with_move(self, move: Move) -> Record {
  claim result == Record { ..self, moves: result.moves }
  claim result.moves == @moves[..@replay().turns.size] + [move]

  Record { ..self, moves: @replay().turns.map(turn => turn.move) + [move] }
}

// The record as it was before a person's latest move, or none if nobody has made one.
pub fn Record.taken_back(self) -> Record? {
  claim if result is some(earlier) {
    earlier == Record { ..self, moves: earlier.moves }
      and earlier.moves.size < @moves.size
      and earlier.moves == @moves[..earlier.moves.size]
  }

  // It drops one move of a person's, and nothing else but the computer's reply.
  spec turns = @replay().turns
  claim if result is some(earlier) {
    earlier.moves.size < turns.size and @is_human(turns[earlier.moves.size].before.turn)
  }

  claim every at in 0..turns.size {
    not @is_human(turns[at].before.turn) or (result is some(earlier) and at <= earlier.moves.size)
  }

  kept = try @replay().turns.find_last_where(turn => @is_human(turn.before.turn))
  Record { ..self, moves: @moves[..kept] }
}

// Keeping a record's first moves keeps exactly its first turns, and ends in the position that the
// next turn was played from.
pub proof fn cut_keeps_turns(whole: Record, cut: Record) {
  spec count = cut.moves.size

  require count <= whole.moves.size and cut == Record { ..whole, moves: whole.moves[..count] }

  claim if whole.replay() returns all and cut.replay() returns kept and count < all.turns.size {
    kept.turns == all.turns[..count] and kept.position == all.turns[count].before
  }

  if whole.replay() returns all and cut.replay() returns kept and count < all.turns.size {
    prove every at in 0..=kept.turns.size {
      (kept.turns.get(at)?.before else kept.position) == all.turns[at].before
    }
  }
}

// Whether this is the same record as `earlier`, but for perhaps the computer's reply.
pub fn Record.is_or_answers(self, earlier: Record) -> Bool {
  is_reply = @moves.last() is some(move) and self == earlier.with_move(move)
  self == earlier or (is_reply and not @is_human(earlier.replay().position.turn))
}

pub fn Record.is_human(self, house: House) -> Bool {
  claim result == match @rival {
    :computer(_, played) => house == played.rival()
    :friend => true
  }

  not (@rival is :computer(_, played) and played == house)
}
