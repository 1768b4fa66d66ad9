// The rule that every rival keeps: it never hands you the match while it has another move.
import ./canal { ball_row }
import ./cast { Guest }
import ./moves { legal_moves }
import ./position { Move, Position }

// Keeps the proposed move if it's legal and safe, and otherwise looks for one that is.
pub fn safeguard(position: Position, proposed: Move?) -> Move? {
  claim is_sound(position, result)

  // The check doesn't spoil the search's play.
  claim if proposed is some(move) and position.is_legal(move) and not is_fatal(position, move) {
    result == move
  }

  if proposed is some(move) and position.allows(move) and not hands_over(position, move) {
    return move
  }

  // The first trade is preferred, then the first safe move, and last of all a fatal one.
  moves = legal_moves(position)
  safe = moves.filter(move => not hands_over(position, move))
  safe.first_where(move => move is :trade(_)) else safe.first() else moves.first()
}

// Whether this move would make the rival the winner.
pub fn hands_over(position: Position, move: Move) -> Bool {
  claim result == (position.is_legal(move) and is_fatal(position, move))

  var next = copy position
  next.play(move) and next.winner() == position.turn.rival()
}

// A sound choice is a legal move, if there's any. It hands the rival the match only if every legal
// move would.
pub spec fn is_sound(position: Position, choice: Move?) -> Bool {
  move = choice else return every other: Move { not position.is_legal(other) }
  is_forced = every other: Move { not position.is_legal(other) or is_fatal(position, other) }
  position.is_legal(move) and (not is_fatal(position, move) or is_forced)
}

// The move lands one of the rival's guests, and another of them is at the ball already. This is
// kept apart from hands_over, so that one slip can't change both the rule and its check.
pub spec fn is_fatal(position: Position, move: Move) -> Bool {
  move is :pole(guest, to)
    and to.row == ball_row
    and guest.house != position.turn
    and any other: Guest {
      other != guest and other.house == guest.house and position.square_of(other).row == ball_row
    }
}

// The harm, told by what comes of the moves: if the rival has won after a sound choice, it would
// have won after any other move too.
pub proof fn never_loses_by_choice(position: Position, chosen: Move, other: Move) {
  require is_sound(position, chosen) and position.allows(other)
  claim if position.after(chosen).winner() is some(winner) and winner != position.turn {
    position.after(other).winner() == winner
  }
}
