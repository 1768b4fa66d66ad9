// The rule that every rival keeps: it never hands you the match while it has another move.
import ./canal { Square, ball_row }
import ./cast { Guest }
import ./position { Move, Position }

// Keeps the proposed move if it's legal and safe, and otherwise looks for one that is.
pub fn safeguard(position: Position, proposed: Move?) -> Move? {
  claim is_sound(position, result)

  // The check doesn't spoil the search's play.
  claim if proposed is some(move) and position.is_legal(move) and not is_fatal(position, move) {
    result == move
  }

  if proposed is some(move) and position.allows(move) and not hands_over(position, move) {
    return move
  }

  if position.winner() is not none { return none }
  if position.allows(:wait) { return Move.wait }
  if any_trade(position) is some((one, other)) { return Move.trade([one, other]) }

  // Only poles are left.
  prove every other: Move { not position.is_legal(other) or other is :pole(_, _) }
  any_pole(position, must_be_safe: true) else any_pole(position, must_be_safe: false)
}

// Every chain begins with a single trade, so it's enough to try those.
fn any_trade(position: Position) -> (Guest, Guest)? {
  claim if result is some((one, other)) { position.may_begin(one, other) }
  claim if result is none {
    every chain: List<Guest> { not position.may_trade(chain) }
  }

  for one in Guest.all {
    if Guest.all.first_where(other => position.may_begin(one, other)) is some(other) {
      return (one, other)
    }
  }

  none
}

fn any_pole(position: Position, must_be_safe: Bool) -> Move? {
  claim if result is some(move) { is_fit(position, move, must_be_safe) }
  claim if result is none {
    every guest: Guest {
      every to: Square {
        not position.is_legal(:pole(guest, to))
          or (must_be_safe and is_fatal(position, :pole(guest, to)))
      }
    }
  }

  for at, guest in Guest.all {
    invariant every earlier in Guest.all[..at] {
      every to: Square {
        not position.is_legal(:pole(earlier, to))
          or (must_be_safe and is_fatal(position, :pole(earlier, to)))
      }
    }

    for to in position.destinations(guest) {
      if is_fit(position, :pole(guest, to), must_be_safe) { return Move.pole(guest, to) }
    }
  }

  none
}

fn is_fit(position: Position, move: Move, must_be_safe: Bool) -> Bool {
  claim result == (position.is_legal(move) and not (must_be_safe and is_fatal(position, move)))

  position.allows(move) and not (must_be_safe and hands_over(position, move))
}

// Whether this move would make the rival the winner.
pub fn hands_over(position: Position, move: Move) -> Bool {
  claim result == (position.is_legal(move) and is_fatal(position, move))

  // Trading and waiting land nobody, so they're always safe.
  claim if result { move is :pole(_, _) }

  var next = copy position
  next.play(move) and next.winner() == position.turn.rival()
}

// A sound choice is a legal move, if there's any. It hands the rival the match only if every legal
// move would.
pub spec fn is_sound(position: Position, choice: Move?) -> Bool {
  move = choice else return every other: Move { not position.is_legal(other) }
  is_forced = every other: Move { not position.is_legal(other) or is_fatal(position, other) }
  position.is_legal(move) and (not is_fatal(position, move) or is_forced)
}

// The move lands one of the rival's guests, and another of them is at the ball already. This is
// kept apart from hands_over, so that one slip can't change both the rule and its check.
pub spec fn is_fatal(position: Position, move: Move) -> Bool {
  move is :pole(guest, to)
    and to.row == ball_row
    and guest.house != position.turn
    and any other: Guest {
      other != guest and other.house == guest.house and position.square_of(other).row == ball_row
    }
}

// The harm, told by what comes of the moves: if the rival has won after a sound choice, it would
// have won after any other move too.
pub proof fn never_loses_by_choice(position: Position, chosen: Move, other: Move) {
  require is_sound(position, chosen) and position.allows(other)
  claim if position.after(chosen).winner() is some(winner) and winner != position.turn {
    position.after(other).winner() == winner
  }
}
