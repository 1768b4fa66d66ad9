// A match is kept as its start and its moves. Every position is worked out again from those by the
// rules, so nothing that's been saved can put an illegal position on the board.
import json { Json }
import ./cast { House }
import ./opponent { Level }
import ./position { Move, Position }
import ./puzzles { Puzzle }
import ./setup { Deal }

pub type Start is Json = deal(Deal) | puzzle(Puzzle)

// With a friend, both houses are played at this screen.
pub type Rival is Json = computer(level: Level, house: House) | friend

pub data Record is Json {
  start: Start = :deal(0),
  rival: Rival = :computer(:novice, :moon),
  seed: u32 = 0,
  moves: List<Move> = [],
}

// A move, and the position that it was made in.
pub data Turn { before: Position, move: Move }
pub data Replay { turns: List<Turn>, position: Position }

// Stops at a move that's illegal, as one in a damaged save may be.
pub fn Record.replay(self) -> Replay {
  var position = @opening(), turns = List<Turn>()
  for move in @moves {
    before = copy position
    if not position.play(move) { break }
    turns.push(Turn { before, move })
  }

  Replay { turns, position }
}

fn Record.opening(self) -> Position {
  match @start {
    :deal(deal) => setup.opening(deal)
    :puzzle(puzzle) => puzzle.position()
  }
}

pub fn Record.puzzle(self) -> Puzzle? {
  :puzzle(puzzle) = @start else return none
  puzzle
}

// A puzzle ends with Moon's reply to Sun's last turn, since that may be what lands the winner.
pub fn Record.is_out_of_turns(self) -> Bool {
  @puzzle() is some(puzzle) and @replay().turns.size >= 2 * puzzle.turns
}

// The record with one more move. Any illegal moves at its end are dropped.
pub fn Record.with_move(self, move: Move) -> Record {
  Record { ..self, moves: @replay().turns.map(turn => turn.move) + [move] }
}

// The record as it was before a person's latest move, or none if nobody has made one.
pub fn Record.taken_back(self) -> Record? {
  kept = try @replay().turns.find_last_where(turn => @is_human(turn.before.turn))
  Record { ..self, moves: @moves[..kept] }
}

pub fn Record.is_human(self, house: House) -> Bool {
  not (@rival is :computer(_, played) and played == house)
}
