// What tests share, apart from the steps on a page, which are in visitor.tests.
import random { Rng }
import ./cast { Guest, House }
import ./moves { legal_moves }
import ./position { Move, Position }
import ./record { Record, Replay, Turn }
import ./setup { deals, opening, square_named }

// Reads a pole such as "Orso b3", a chain such as "Nives → Dario", or "wait".
pub fn written_move(text: Str) -> Move {
  if text.trim() == "wait" { return :wait }
  if text.words().list() is [guest, square] {
    return :pole(guest_named(guest), square_named(square))
  }

  :trade(text.split_text("→").list().map(guest_named))
}

fn guest_named(name: Str) -> Guest {
  Guest.from_name(name.trim().lower_ascii()) else panic("there's no such guest")
}

// Reads moves that have commas between them.
pub fn written_moves(text: Str) -> List<Move> { text.split(',').list().map(written_move) }

// The match with only its first turns played.
pub fn only(record: Record, turn_count: Int) -> Record {
  Record { ..record, moves: record.moves[..turn_count] }
}

pub fn after_turn(record: Record, turn: Int) -> Position { only(record, turn).replay().position }

// Plays at random until the match is won.
pub fn played_at_random(edit rng: Rng, start: Position) -> Replay {
  var position = copy start, turns = List<Turn>()
  while rng.choice(legal_moves(position)) is some(move) {
    next = position.after(move)
    turns.push(Turn { before: replace(edit position, next), move })
  }

  Replay { turns, position }
}

// Each position of a match that's played at random, from the deal to the end.
pub fn random_match(seed: Int) -> List<Position> {
  var rng = random.new(seed)
  start = opening(rng.below(deals))
  Replay { turns, position } = played_at_random(edit rng, start)
  turns.map(turn => turn.before) + [position]
}

// Plays one random match after another from `start`, and stops at the first record that's wanted.
pub fn played_at_random_until(start: Record, is_wanted: fn(Record) -> Bool) -> Record {
  var rng = random.new(1)
  loop {
    var record = copy start
    for turn in played_at_random(edit rng, start.replay().position).turns {
      record = record.with_move(turn.move)
      if is_wanted(record) { return record }
    }
  }
}

// Whether the house wins within this many turns, however its rival plays. It tries every line, and
// shares nothing with the solver or the search.
pub fn wins_plainly(position: Position, house: House, turns: Int) -> Bool {
  if position.winner() is some(winner) { return winner == house }
  if turns == 0 { return false }
  moves = legal_moves(position)
  if position.turn == house {
    moves.any(move => wins_plainly(position.after(move), house, turns - 1))
  } else {
    moves.all(move => wins_plainly(position.after(move), house, turns - 1))
  }
}
